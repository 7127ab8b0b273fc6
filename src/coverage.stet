// Checks how often, and in what order, a route passes over each place on each segment.
import ./moves { Move }
import ./route_rules as rules { Rule }
import ./segment { Segment }
import ./segment_rules { length_squared }

pub fn broken_rule(moves: [Move], segments: [Segment]) -> Rule? {
  claim if result is none {
    rules.sews_every_place_once(moves, segments)
      and rules.retraces_no_place_twice(moves, segments)
      and rules.retraces_only_what_is_sewn(moves, segments)
  }

  (sewn, retraced) = (spans_of(:first, moves, segments), spans_of(:again, moves, segments))
  if not are_end_to_end(sewn, segments) { return :all_sewn_once }
  if not are_apart(retraced) { return :retraced_once }
  if not come_after(retraced, sewn) { return :sewn_first }
  none
}

// The part of a segment that a move covers. `time` is the move's index.
data Span { segment: Size, start: Int, end: Int, time: Size }

spec fn Span.covers(self, segment: Int, place: Int) -> Bool {
  @segment == segment and @start <= place < @end
}

type Pass = first | again

spec fn makes(pass: Pass, move: Move, segments: [Segment], index: Int, place: Int) -> Bool {
  match pass {
    :first => rules.sews(move, segments, index, place)
    :again => rules.retraces(move, segments, index, place)
  }
}

// The spans cover just what the moves do on this pass, as often and at the same times.
spec fn stand_for(spans: [Span], pass: Pass, moves: [Move], segments: [Segment]) -> Bool {
  every index: Int, place: Int {
    spans.count(span => span.covers(index, place))
      == moves.count(move => makes(pass, move, segments, index, place))
  }
    and every span in spans {
      span.time < moves.size and every index: Int, place: Int {
        span.covers(index, place) == makes(pass, moves[span.time], segments, index, place)
      }
    }
    and every time, move in moves {
      every index: Int, place: Int {
        if makes(pass, move, segments, index, place) {
          any span in spans { span.time == time }
        }
      }
    }
}

// Returns them in order along each segment in turn.
fn spans_of(pass: Pass, moves: [Move], segments: [Segment]) -> List<Span> {
  claim stand_for(result, pass, moves, segments)

  var spans = List<Span>()
  for time, move in moves {
    invariant stand_for(spans, pass, moves[..time], segments)

    segment = move.segment() else continue
    if (move.kind is :sew(_)) != (pass is :first) { continue }
    (from, to) = (segments[segment].position(move.from), segments[segment].position(move.to))
    if from != to {
      spans.push(Span { segment, start: min(from, to), end: max(from, to), time })
    }
  }

  spans.sort_by(span => (span.segment, span.start))
  spans
}

// Whether the spans go through each segment in turn, with no gap and no overlap.
fn are_end_to_end(spans: [Span], segments: [segment.Segment]) -> Bool {
  claim if result {
    every index, segment in segments {
      every place in 0..segment_rules.length_squared(segment.from, segment.to) {
        spans.count(span => span.covers(index, place)) == 1
      }
    }
  }

  var current = 0, reached = 0
  for at, span in spans {
    invariant every index, segment in segments {
      every place in 0..segment_rules.length_squared(segment.from, segment.to) {
        spans[..at].count(done => done.covers(index, place))
          == if index < current or (index == current and place < reached) { 1 } else { 0 }
      }
    }

    if span.segment != current or span.start != reached or span.end < reached { return false }
    reached = span.end
    if reached == segments[current].end() {
      current += 1
      reached = 0
    }
  }

  current == segments.size
}

// Whether each span ends before the next one starts.
fn are_apart(spans: [Span]) -> Bool {
  claim if result {
    every index: Int, place: Int { spans.count(span => span.covers(index, place)) <= 1 }
  }

  var current = 0, reached = 0
  for at, span in spans {
    invariant every index: Int, place: Int {
      spans[..at].count(done => done.covers(index, place))
        <= if index < current or (index == current and place < reached) { 1 } else { 0 }
    }

    if (span.segment, span.start) < (current, reached) or span.end < span.start { return false }
    (current, reached) = (span.segment, span.end)
  }

  true
}

spec fn is_sewn_by(time: Int, sewn: [Span], index: Int, place: Int) -> Bool {
  any span in sewn { span.covers(index, place) and span.time < time }
}

// Whether all that's under each retraced span was sewn earlier. Both lists are in order.
fn come_after(retraced: [Span], sewn: [Span]) -> Bool {
  claim if result {
    every span in retraced {
      every index: Int, place: Int {
        if span.covers(index, place) { is_sewn_by(span.time, sewn, index, place) }
      }
    }
  }

  var next: Size = 0
  for span in retraced {
    var reached = span.start
    while reached < span.end {
      invariant every place in span.start..reached {
        is_sewn_by(span.time, sewn, span.segment, place)
      }

      under = sewn.get(next) else return false
      if under.segment == span.segment and under.start <= reached < under.end {
        if under.time >= span.time { return false }
        reached = under.end
      } else {
        next += 1
      }
    }
  }

  true
}
