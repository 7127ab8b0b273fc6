// Why the grid misses no pair. The search goes by segment, then by column, and then by row.
part of contacts

spec fn Cells.has(self, column: Int, row: Int) -> Bool {
  @left <= column <= @right and @top <= row <= @bottom
}

spec fn Cells.overlaps(self, other: Cells) -> Bool {
  max(@left, other.left) <= min(@right, other.right)
    and max(@top, other.top) <= min(@bottom, other.bottom)
}

spec fn is_first_shared(reaches: [Cells], first: Int, second: Int, column: Int, row: Int) -> Bool {
  reaches.get(first) is some(a)
    and reaches.get(second) is some(b)
    and column == max(a.left, b.left)
    and row == max(a.top, b.top)
}

spec fn comes_before(a: (Int, Int, Int), b: (Int, Int, Int)) -> Bool {
  a.0 < b.0 or (a.0 == b.0 and (a.1 < b.1 or (a.1 == b.1 and a.2 < b.2)))
}

// Each segment is listed in those of its cells that the search has been through.
spec fn is_filled_before(grid: Grid, reaches: [Cells], index: Int, column: Int, row: Int) -> Bool {
  every at, reach in reaches {
    every x: Int, y: Int {
      if reach.has(x, y) and comes_before((at, x, y), (index, column, row)) {
        grid.get((x, y)) is some(residents) and any resident in residents { resident == at }
      }
    }
  }
}

// Each pair has been compared, if the search has been through the first cell that they share.
spec fn is_found_before(
  found: [Contact],
  segments: [Segment],
  reaches: [Cells],
  index: Int,
  column: Int,
  row: Int,
) -> Bool {
  (every contact in found { contact.is_real(segments) }) and every second, b in reaches {
    every first, a in reaches {
      if first < second
          and a.overlaps(b)
          and comes_before((second, max(a.left, b.left), max(a.top, b.top)), (index, column, row)) {
        is_not_missed(segments, found, first, second)
      }
    }
  }
}

proof fn touching_segments_share_a_cell(segments: [Segment], reaches: [Cells]) {
  require reaches.size == segments.size
  require every at, segment in segments { reaches[at] == Cells.around(segment) }
  claim every first, a in segments {
    every second, b in segments {
      if rules.touch(a, b) { reaches[first].overlaps(reaches[second]) }
    }
  }

  prove every a: Segment, b: Segment {
    if rules.touch(a, b) { Cells.around(a).overlaps(Cells.around(b)) }
  } by {
    rules.touching_boxes_are_near(a, b)
  }
}
