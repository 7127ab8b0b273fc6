// A route that keeps the rules. The graph, the retracing and the tour only propose one. It's
// checked here, and the claims say that no Route can skip the checks.
import ./contacts { Contact, Spot }
import ./coverage
import ./moves { Move }
import ./retracing
import ./route_rules as rules { Rule }
import ./segment { Segment }
import ./stitch_graph { StitchGraph }
import ./tour

pub type Route {
  pub readonly segments: List<Segment>,
  pub readonly moves: List<Move>,
  found: List<Contact>,
}
  // The needle goes nowhere except by these moves.
  claim every at in 1..@moves.size { @moves[at].from == @moves[at - 1].to }
  claim every move in @moves { rules.keeps_off_bare_fabric(move, @segments) }
  claim rules.sews_every_place_once(@moves, @segments)
  claim rules.retraces_no_place_twice(@moves, @segments)
  claim rules.retraces_only_what_is_sewn(@moves, @segments)
  claim rules.never_cuts_a_shape(@moves, @segments, @found)
  claim rules.never_cuts_touching_lines(@moves, @segments)
  claim every contact in @found { contact.is_real(@segments) }

pub fn Route.plan(take segments: List<Segment>) -> Route {
  claim result.segments == old segments and result.found == contacts.find(old segments)

  found = contacts.find(segments)
  joined = StitchGraph(segments, found)
  proposed = tour.walk(joined, retracing.count_passes(joined))
  if broken_rule(proposed, segments, found) is some(rule) {
    panic("the route broke a rule: {rule}")
  }

  proof rules.every_touch_is_covered(proposed, segments, found)
  Route { segments, moves: proposed, found }
}

// How many times each outline's stitches are split at a join.
pub fn Route.count_splits(self, outline_count: Size) -> List<Int> {
  claim result.size == outline_count
  claim every outline, count in result {
    count == @splits().count(spot => @segments.get(spot.segment)?.outline == outline)
  }

  splits = @splits()
  var counts = List.filled(outline_count, 0)
  for spot in splits { counts[@segments[spot.segment].outline] += 1 }

  counts
}

fn Route.splits(self) -> List<Spot> {
  claim every spot: Spot {
    result.count_of(spot) == Int(rules.is_split_at_a_join(spot, @moves, @segments, @found))
  }

  splits_at_joins(@moves, @segments, @found).keys()
}

fn splits_at_joins(moves: [Move], segments: [Segment], found: [Contact]) -> Set<Spot> {
  claim every spot: Spot {
    result.has(spot) == rules.is_split_at_a_join(spot, moves, segments, found)
  }

  var splits = Set<Spot>(), at_joins = Set<Spot>()
  for at, move in moves {
    invariant every spot: Spot {
      splits.has(spot) == rules.is_split(spot, moves[..at], segments)
    }

    :sew(segment) = move.kind else continue
    for point in [move.from, move.to] {
      if point != segments[segment].from and point != segments[segment].to {
        splits.add(Spot { segment, point })
      }
    }
  }

  for contact in found {
    for join in [contact.first, contact.second] {
      if splits.has(join) { at_joins.add(join) }
    }
  }

  at_joins
}

fn broken_rule(moves: [Move], segments: [Segment], found: [Contact]) -> Rule? {
  claim if result is none {
    every at in 1..moves.size { moves[at].from == moves[at - 1].to }
      and every move in moves { rules.keeps_off_bare_fabric(move, segments) }
      and rules.sews_every_place_once(moves, segments)
      and rules.retraces_no_place_twice(moves, segments)
      and rules.retraces_only_what_is_sewn(moves, segments)
      and rules.never_cuts_a_shape(moves, segments, found)
  }

  for at in 1..moves.size {
    if moves[at].from != moves[at - 1].to { return :unbroken }
  }

  if not moves.all(move => is_on_the_lines(move, segments)) { return :on_the_lines }
  if coverage.broken_rule(moves, segments) is some(rule) { return rule }
  if not are_shapes_uncut(moves, segments, found) { return :shapes_uncut }
  none
}

fn is_on_the_lines(move: Move, segments: [Segment]) -> Bool {
  claim result == rules.keeps_off_bare_fabric(move, segments)

  match move.kind {
    :sew(on) | :retrace(on) => segments[on].holds(move.from) and segments[on].holds(move.to)
    :link(from, to) => segments[from].holds(move.from)
      and segments[to].holds(move.to)
      and contacts.is_touching(move.from, move.to)
    :jump => true
  }
}

fn are_shapes_uncut(moves: [Move], segments: [Segment], found: [Contact]) -> Bool {
  claim if result { rules.never_cuts_a_shape(moves, segments, found) }

  run_of = runs_by_outline(moves, segments) else return false
  found.all(contact => {
    (first, second) = (segments[contact.first.segment], segments[contact.second.segment])
    run_of.get(first.outline) == run_of.get(second.outline)
  })
}

// How many cuts come before each outline, or none if one is cut partway through.
fn runs_by_outline(moves: [Move], segments: [Segment]) -> Map<Size, Int>? {
  claim if result is some(run_of) {
    every at, move in moves {
      if rules.outline_of(move, segments) is some(outline) {
        run_of.get(outline) == rules.cuts_before(moves, at)
      }
    }
  }

  var run_of = Map<Size, Int>(), cuts = 0
  for at, move in moves {
    invariant cuts == rules.cuts_before(moves, at)
    invariant every done in 0..at {
      if rules.outline_of(moves[done], segments) is some(outline) {
        run_of.get(outline) == rules.cuts_before(moves, done)
      }
    }

    if move.kind is :jump { cuts += 1 }
    segment = move.segment() else continue
    if run_of.get_or_insert(segments[segment].outline, cuts) != cuts { return none }
  }

  run_of
}
