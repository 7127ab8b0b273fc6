import random
import ./ruler
import ./sketch { point, stitch }

// Where a segment touches the one from 0,0 to 2000,0.
fn touches(from: (Int, Int), to: (Int, Int)) -> List<(Point, Point)> {
  find([stitch((0, 0), (2000, 0)), stitch(from, to, outline: 1)])
    .map(contact => (contact.first.point, contact.second.point))
}

expect touches((500, -900), (700, 900)) == [(point(600, 0), point(600, 0))]
expect touches((700, 0), (700, 900)) == [(point(700, 0), point(700, 0))]
expect touches((1500, 0), (3000, 0)) == [(point(2000, 0), point(2000, 0))]
expect touches((700, 300), (700, 900)) == [(point(700, 0), point(700, 300))]
expect touches((700, 301), (700, 900)).is_empty()
expect touches((2180, 240), (3000, 900)) == [(point(2000, 0), point(2180, 240))]
expect touches((2181, 240), (3000, 900)).is_empty()
expect find([stitch((0, 0), (900, 0)), stitch((900, 0), (900, 900))]).is_empty()

type Near = Int where -2500 <= it <= 2500

test "the grid finds just the pairs that a ruler says touch" (ends: [(Near, Near, Near, Near)]) {
  var segments = List<Segment>()
  for index, (a, b, c, d) in ends {
    if (a, b) != (c, d) { segments.push(stitch((a, b), (c, d), outline: index)) }
  }

  compare_with_a_ruler(segments)
}

test "the grid agrees with a ruler on long and short stitches, anywhere on the fabric" (seed: u32) {
  var rng = random.new(seed), segments = List<Segment>()
  step = [3, 400, 2000, 8500][rng.below(4)]
  edge = geometry.max_coordinate - 7 * step
  center = List.filled_by(2, _ => [-edge, edge, rng.below(2 * edge) - edge][rng.below(3)])
  for outline in 0..5 {
    var from = (center[0] + rng.below(step), center[1] + rng.below(step))
    for _ in 0..=rng.below(6) {
      to = (from.0 + rng.below(2 * step + 1) - step, from.1 + rng.below(2 * step + 1) - step)
      if from != to { segments.push(stitch(from, to, outline)) }
      from = to
    }
  }

  compare_with_a_ruler(segments)
}

test "the widest gap is found wherever it falls on the grid" {
  near = each(-10_000_000, -1000, 9_997_000)
  for at in near..=near + cell_size {
    for gap in [300, 301] {
      (far, count) = (at + gap, Int(gap == 300))
      expect find([stitch((at, 0), (at, 9)), stitch((far, 0), (far, 9), 1)]).size == count
      expect find([stitch((0, far), (9, far)), stitch((0, at), (9, at), 1)]).size == count
    }
  }
}

fn compare_with_a_ruler(segments: [Segment]) {
  found = find(segments)
  for second, b in segments {
    for first, a in segments[..second] {
      gap = ruler.gap((a.from, a.to), (b.from, b.to))
      here = found.filter(it => it.first.segment == first and it.second.segment == second)
      if second == first + 1 and a.outline == b.outline {
        expect here.is_empty()
        continue
      }

      // Rounding a point to a micrometre may settle a gap that's within one of the tolerance.
      expect here.size <= 1 and (gap > 299.0 or here.size == 1) and (gap < 301.0 or here.size == 0)
      for contact in here {
        expect a.holds(contact.first.point) and b.holds(contact.second.point)
        expect (ruler.distance(contact.first.point, contact.second.point) - gap).abs() <= 1.5
      }
    }
  }
}
