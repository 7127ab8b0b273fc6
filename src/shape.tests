import random
import ./machine_model { Hole }
import ./made_up
import ./sketch { places, points }

test "places are rounded before they're compared" {
  expect keep_places(points([(-50, -51), (250, -149)]), 3) == places([(0, -1), (3, -1)])
  expect keep_places(points([(-50, 0), (249, 0), (-250, 0)]), 3) == places([(0, 0)])
}

test "a place is measured from the last one kept, and not from the one before it" {
  creeping = List.filled_by(9, at => (at * 100, 0))
  expect keep_places(points(creeping), 3) == places([(0, 0), (3, 0), (6, 0)])
}

test "the distance between places is measured in a straight line" {
  expect keep_places(points([(0, 0), (200, 200), (100, 300)]), 3) == places([(0, 0), (1, 3)])
}

test "a place at exactly the setting is kept, and one that's just under it is left out" {
  shortest = each(3..=20)
  creeping = List.filled_by(2 * shortest + 1, at => (at * 100, 0))
  expect keep_places(points(creeping), shortest)
    == places([(0, 0), (shortest, 0), (2 * shortest, 0)])
}

test "a line may stop 0.5 mm short of its end, and no more" {
  expect keep_places(points([(0, 0), (5000, 0), (5500, 0)]), 20) == places([(0, 0), (50, 0)])
  expect keep_places(points([(0, 0), (5000, 0), (5501, 0)]), 20)
    == places([(0, 0), (50, 0), (55, 0)])
}

test "a corner is kept if it would be cut by over 0.5 mm, and the setting counts on from it" {
  bend = [(0, 0), (1000, 0), (2000, 0), (3000, 0), (3000, 1000), (3000, 2000), (3000, 3000)]
  expect keep_places(points(bend + [(3000, 4000)]), 20)
    == places([(0, 0), (20, 0), (30, 0), (30, 20), (30, 40)])
}

test "a stub that's sewn out and back is kept if it's over 0.5 mm" {
  height = each(500, 501)
  stub = [(0, 0), (3000, 0), (6000, 0), (6000, height), (6000, 0), (9000, 0), (12_000, 0)]
  tip = if height > 500 { places([(60, 5)]) } else { [] }
  expect keep_places(points(stub), 10)
    == places([(0, 0), (30, 0), (60, 0)]) + tip + places([(90, 0), (120, 0)])
}

test "nothing more is kept where another of the shape's stitches is near enough" {
  // The square is left open by 1 mm, so the middle of the gap is 0.5 mm from each side of it.
  gap = each(1000, 1100)
  square = [(0, 0), (5000, 0), (5000, 5000), (0, 5000), (0, gap), (0, 0)]
  expect keep_places(points(square), 20).size == if gap == 1000 { 5 } else { 6 }
}

test "a shape that the setting leaves with one place isn't given another" {
  expect keep_places(points([(0, 0), (1900, 0)]), 20) == places([(0, 0)])
}

test "a stitch is split only if it goes over 12.1 mm in x or in y" {
  longest = places([(0, 0), (121, -121), (0, 0)])
  expect split_long_stitches(longest) == longest
  expect split_long_stitches(places([(0, 0), (122, 0), (122, -122)]))
    == places([(0, 0), (61, 0), (122, 0), (122, -61), (122, -122)])
}

test "a long stitch's middle is the same whichever way it's sewn" {
  expect split_long_stitches(places([(0, 0), (-123, 5), (0, 0)]))
    == places([(0, 0), (-61, 3), (-123, 5), (-61, 3), (0, 0)])
}

test "each end is locked along its own stitch, or all of a short one" {
  expect lock_ends(places([(0, 0), (-30, 40), (-30, 47)]))
    == places([(0, 0), (-6, 8), (0, 0), (-6, 8), (0, 0), (-30, 40), (-30, 47)])
      + places([(-30, 40), (-30, 47), (-30, 40), (-30, 47)])
}

test "a lock turns at the nearest place to 1 mm, on every stitch that a machine can sew" {
  end = Place { x: -7, y: 40 }
  for x in -121..=121 {
    for y in -121..=121 {
      share = 10.0 / max(F64(x).hypot(F64(y)), 10.0)
      turn = turn_of_lock(end, Place { x: end.x + x, y: end.y + y })
      expect F64(turn.x - end.x) == (F64(x) * share + 0.5).floor()
      expect F64(turn.y - end.y) == (F64(y) * share + 0.5).floor()
    }
  }
}

// One row for each point, as the stitch list has for a single shape.
fn rows_of(path: [Point]) -> List<made_up.Row> {
  path.map(to => made_up.Row { action: "sew", line: (to, to), outline: 0, run: 0 })
}

test "a jagged shape never strays, and leaves out every crowded place unless it then would" {
  set_time_limit(120s)
  var rng = random.new(5), plain_count = 0, closer_count = 0
  for _ in 0..20_000 {
    (shortest, reach) = (4 + rng.below(17), [150, 400, 700, 1500][rng.below(4)])
    var path = points([(rng.below(100), rng.below(100))])
    for _ in 0..2 + rng.below(10) {
      // Some stitches are long enough to be split, once a place before them is left out.
      ahead = if rng.below(6) == 0 { 12_000 } else { 1 + rng.below(reach) }
      last = path[path.size - 1]
      path.push(
        sketch.point(
          last.x + ahead * [1, 1, -1][rng.below(3)],
          last.y + rng.below(2 * reach) - reach,
        )
      )
    }

    (kept, rows) = (keep_places(path, shortest), rows_of(path))
    model = machine_model.sew(rows, shortest) catch _ {
      expect kept.size == 1
      continue
    }

    stitches = lock_ends(split_long_stitches(kept))
    for at in 1..stitches.size { expect stitches[at - 1].reach_to(stitches[at]) <= 121 }
    expect machine_model.are_close([stitches.map(at => Hole { x: F64(at.x), y: F64(at.y) })], rows)
      == [true]
    if machine_model.are_close(model.shapes, rows) == [true] {
      expect kept == leave_out_crowded(path, shortest) and stitches.size == model.shapes[0].size
      plain_count += 1
    } else {
      closer_count += 1
    }
  }

  expect plain_count > 5000 and closer_count > 5000
}
