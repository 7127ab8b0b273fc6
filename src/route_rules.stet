// The rules that a route has to keep, as claims use them. They share no code with the checks.
import ./contacts { Contact, Spot }
import ./geometry { Point }
import ./moves { Move }
import ./sampling_rules
import ./segment { Segment }
import ./segment_rules { along, aside, is_on, length_squared }

pub type Rule = unbroken | on_the_lines | all_sewn_once | retraced_once | sewn_first | shapes_uncut

pub spec fn lies_on(point: Point, segments: [Segment], index: Int) -> Bool {
  segments.get(index) is some(segment) and is_on(segment, point)
}

// A stitch stays on one segment, or goes no more than 0.3 mm from one segment to another.
pub spec fn keeps_off_bare_fabric(move: Move, segments: [Segment]) -> Bool {
  match move.kind {
    :sew(on) | :retrace(on) => lies_on(move.from, segments, on) and lies_on(move.to, segments, on)
    :link(from, to) => lies_on(move.from, segments, from)
      and lies_on(move.to, segments, to)
      and length_squared(move.from, move.to) <= 300 * 300
    :jump => true
  }
}

// It's the thread that mustn't cross bare fabric, and not just the needle. If both ends of a stitch
// lie on a segment, then so does the place that's `part / whole` of the way between them.
pub proof fn the_thread_lies_on_the_line(
  from: Point,
  to: Point,
  segment: Segment,
  part: Int,
  whole: Int,
) {
  require lies_on(from, [segment], 0), lies_on(to, [segment], 0), 0 <= part <= whole

  spec end = length_squared(segment.from, segment.to)
  spec forward = (whole - part) * along(segment, from) + part * along(segment, to)
  spec sideways = (whole - part) * aside(segment, from) + part * aside(segment, to)
  claim 0 <= forward <= whole * end and sideways * sideways <= whole * whole * end

  a_mix_is_no_larger(aside(segment, from), aside(segment, to), part, whole, end)
}

proof fn a_mix_is_no_larger(a: Int, b: Int, part: Int, whole: Int, limit: Int) {
  require a * a <= limit, b * b <= limit, 0 <= part <= whole

  spec mix = (whole - part) * a + part * b
  claim mix * mix <= whole * whole * limit

  spec larger = max(a.abs(), b.abs())
  segment_rules.squares_keep_order(mix, whole * larger)
}

spec fn passes_over(move: Move, segments: [Segment], index: Int, place: Int) -> Bool {
  segment = segments.get(index) else return false
  (from, to) = (along(segment, move.from), along(segment, move.to))
  from <= place < to or to <= place < from
}

// The move is a first pass over this place on this segment.
pub spec fn sews(move: Move, segments: [Segment], index: Int, place: Int) -> Bool {
  move.kind is :sew(on) and on == index and passes_over(move, segments, index, place)
}

pub spec fn retraces(move: Move, segments: [Segment], index: Int, place: Int) -> Bool {
  move.kind is :retrace(on) and on == index and passes_over(move, segments, index, place)
}

pub spec fn sews_every_place_once(moves: [Move], segments: [Segment]) -> Bool {
  every index, segment in segments {
    every place in 0..length_squared(segment.from, segment.to) {
      moves.count(move => sews(move, segments, index, place)) == 1
    }
  }
}

pub spec fn retraces_no_place_twice(moves: [Move], segments: [Segment]) -> Bool {
  every index: Int, place: Int {
    moves.count(move => retraces(move, segments, index, place)) <= 1
  }
}

pub spec fn retraces_only_what_is_sewn(moves: [Move], segments: [Segment]) -> Bool {
  every at, move in moves {
    every index: Int, place: Int {
      if retraces(move, segments, index, place) {
        any earlier in 0..at { sews(moves[earlier], segments, index, place) }
      }
    }
  }
}

pub spec fn outline_of(move: Move, segments: [Segment]) -> Size? {
  match move.kind {
    :sew(on) | :retrace(on) => segments.get(on)?.outline
    :link(_, _) | :jump => none
  }
}

pub spec fn cuts_before(moves: [Move], at: Int) -> Int {
  moves.first_items(max(at, 0)).count(move => move.kind is :jump)
}

// The thread isn't cut between any stitch of one of these outlines and any stitch of the other.
pub spec fn are_one_run(moves: [Move], segments: [Segment], first: Size, second: Size) -> Bool {
  every i, a in moves {
    every j, b in moves {
      if outline_of(a, segments) == first and outline_of(b, segments) == second {
        cuts_before(moves, i) == cuts_before(moves, j)
      }
    }
  }
}

pub spec fn never_cuts_a_shape(moves: [Move], segments: [Segment], found: [Contact]) -> Bool {
  every segment in segments {
    are_one_run(moves, segments, segment.outline, segment.outline)
  }
    and every contact in found {
      segments.get(contact.first.segment) is some(first)
        and segments.get(contact.second.segment) is some(second)
        and are_one_run(moves, segments, first.outline, second.outline)
    }
}

// The same of all the segments that touch, whether or not any search found them.
pub spec fn never_cuts_touching_lines(moves: [Move], segments: [Segment]) -> Bool {
  every a in segments {
    every b in segments {
      if segment_rules.touch(a, b) { are_one_run(moves, segments, a.outline, b.outline) }
    }
  }
}

pub proof fn every_touch_is_covered(moves: [Move], segments: [Segment], found: [Contact]) {
  require never_cuts_a_shape(moves, segments, found), contacts.misses_none(segments, found)
  claim never_cuts_touching_lines(moves, segments)

  prove every first, a in segments {
    every second, b in segments {
      if segment_rules.touch(a, b) { are_one_run(moves, segments, a.outline, b.outline) }
    }
  } by {
    segment_rules.touching_is_mutual(a, b)

    // A pair's contact names the earlier segment first.
    if first < second { prove contacts.is_not_missed(segments, found, first, second) }
    if second < first { prove contacts.is_not_missed(segments, found, second, first) }
  }
}

// No stitch along a line is more than 0.002 mm longer than was asked for.
pub spec fn has_no_long_stitch(moves: [Move], stitch_length: Int) -> Bool {
  every move in moves {
    if move.kind is :sew(_) | :retrace(_) {
      length_squared(move.from, move.to) <= (stitch_length + 2) * (stitch_length + 2)
    }
  }
}

pub proof fn short_segments_make_short_stitches(
  moves: [Move],
  segments: [Segment],
  stitch_length: Int,
) {
  require 100 <= stitch_length, sampling_rules.are_short_enough(segments, stitch_length)
  require every move in moves { keeps_off_bare_fabric(move, segments) }
  claim has_no_long_stitch(moves, stitch_length)

  prove every move in moves {
    if move.kind is :sew(_) | :retrace(_) {
      length_squared(move.from, move.to) <= (stitch_length + 2) * (stitch_length + 2)
    }
  } by {
    if move.kind is :sew(on) | :retrace(on) {
      segment_rules.a_piece_is_barely_longer(segments[on], move.from, move.to)
    }
  }
}

// The spot is a join partway along a segment, and a first pass over that segment starts or ends
// there.
pub spec fn is_split_at_a_join(
  spot: Spot,
  moves: [Move],
  segments: [Segment],
  found: [Contact],
) -> Bool {
  is_split(spot, moves, segments)
    and any contact in found { contact.first == spot or contact.second == spot }
}

pub spec fn is_split(spot: Spot, moves: [Move], segments: [Segment]) -> Bool {
  segments.get(spot.segment) is some(segment)
    and spot.point != segment.from
    and spot.point != segment.to
    and any move in moves {
      move.kind == :sew(spot.segment) and (move.from == spot.point or move.to == spot.point)
    }
}
