// Searches for a trail whose stretches save the most in all. A saving may be negative. Finding the
// very best trail would be slow, so these keep only the promising ones, and always go on from the
// one that has saved the most, which follows a long retraced line to its end. No trail visits a
// node twice.
import ./junctions { Junctions }

// Returns the stretches of a loop that saves something, if one is found before the effort runs out.
pub fn find_loop(map: Junctions, savings: [Int], start: Size, effort: Int) -> List<Size>? {
  var guide = LoopGuide { nearby: NearbyGuide { effort_left: effort } }
  _ = explore(map, savings, start, edit guide)
  guide.found
}

pub data OpenTrail { stretches: List<Size>, start: Size, end: Size, saving: Int }

// Returns the trail from `start` that saves the most, if one is found before the effort runs out.
pub fn find_open(map: Junctions, savings: [Int], start: Size, effort: Int) -> OpenTrail? {
  var guide = NearbyGuide { effort_left: effort }
  best_of(explore(map, savings, start, edit guide))
}

// Like `find_open`, but it reaches every node of the shape, however large or crowded that is. It
// goes on from each just once, so it needs no limit on its effort, but may miss a better way there.
pub fn find_far(map: Junctions, savings: [Int], start: Size) -> OpenTrail? {
  var guide = FarGuide {}
  best_of(explore(map, savings, start, edit guide))
}

// A trail ends at `node`, and `saving` is its total. Unless it's only the start, it's one stretch
// longer than another, which is at the index `previous` among those that the search has kept.
data Trail { node: Size, saving: Int, came_by: Arrival? }
data Arrival { stretch: Size, previous: Size }

// What one search does differently from another.
trait Guide {
  // Whether to go on from this trail, along each of the stretches that meet at its end.
  goes_on_from(edit self, trail: Trail, stretch_count: Size) -> Answer

  // Whether to keep a new trail. `has_just_saved` says whether its last stretch saved something.
  keeps_trail(edit self, trail: Trail, has_just_saved: Bool, kept: [Trail]) -> Answer
}

type Answer = yes | no | stop_searching

// Returns the trails that the guide kept, in the order found. The first is only the start.
fn explore<G: Guide>(map: Junctions, savings: [Int], start: Size, edit guide: G) -> List<Trail> {
  var kept: List<Trail> = [Trail { node: start, saving: 0, came_by: none }]
  var waiting = Heap<(Int, Size)>()  // the trails still to go on from, by saving and index
  waiting.push((0, 0), goes_first)
  while waiting.pop(goes_first) is some((_, at)) {
    last = kept[at]
    ways_on = map.network.out_edges(last.node)
    match guide.goes_on_from(last, ways_on.size) {
      :yes => {}
      :no => continue
      :stop_searching => return kept
    }

    for index in ways_on {
      if last.came_by?.stretch == index { continue }
      trail = Trail {
        node: map.stretches[index].other_end(last.node),
        saving: last.saving + savings[index],
        came_by: Arrival { stretch: index, previous: at },
      }

      match guide.keeps_trail(trail, savings[index] > 0, kept) {
        :yes => {
          waiting.push((trail.saving, kept.size), goes_first)
          kept.push(trail)
        }
        :no => {}
        :stop_searching => return kept
      }
    }
  }

  kept
}

// Of trails that save the same, the one that was found first goes first.
fn goes_first(a: (Int, Size), b: (Int, Size)) -> Bool { a.0 > b.0 or (a.0 == b.0 and a.1 < b.1) }

// The trail that saves the most, if any saves something.
fn best_of(kept: [Trail]) -> OpenTrail? {
  best = try kept.find_max_by(trail => trail.saving)
  (start, end, saving) = (kept[0].node, kept[best].node, kept[best].saving)
  if saving <= 0 { return none }
  OpenTrail { stretches: between(kept, 0, best), start, end, saving }
}

// The stretches by which the trail at `first` grew into the one at `last`, latest first.
fn between(kept: [Trail], first: Size, last: Size) -> List<Size> {
  var stretches = List<Size>(), at = last
  while at != first {
    arrival = kept[at].came_by else panic("the last trail grew from the first")
    stretches.push(arrival.stretch)
    at = arrival.previous
  }

  stretches
}

// Keeps the best trails to each node, until its effort runs out.
type NearbyGuide {
  effort_left: Int,  // each stretch that's tried or traced back takes one

  // A trail can't turn straight back, so the best one to a node may block the best way on from it.
  // So each node has two savings to beat, by whether the trail's last stretch saved something.
  to_beat: Map<(Size, Bool), Int> = Map(),
}

NearbyGuide is Guide {
  fn goes_on_from(edit self, _trail: Trail, stretch_count: Size) -> Answer {
    if @effort_left <= 0 { return :stop_searching }
    @effort_left -= stretch_count
    :yes
  }

  fn keeps_trail(edit self, trail: Trail, has_just_saved: Bool, kept: [Trail]) -> Answer {
    if @rank(trail, has_just_saved, kept) is :best_so_far { :yes } else { :no }
  }
}

type Rank =
  | best_so_far
  | beaten
  | came_back(Size)  // to the node where it was at this index

// A trail that's the best so far becomes the one to beat.
fn NearbyGuide.rank(edit self, trail: Trail, has_just_saved: Bool, kept: [Trail]) -> Rank {
  if trail.node == kept[0].node { return :came_back(0) }

  rival = @to_beat.get((trail.node, has_just_saved))
  if rival is some(saving) and saving >= trail.saving { return :beaten }
  if rival is not none or @to_beat.has((trail.node, not has_just_saved)) {
    var arrival = trail.came_by
    while arrival?.previous is some(at) {
      @effort_left -= 1
      if kept[at].node == trail.node { return :came_back(at) }
      arrival = kept[at].came_by
    }
  }

  @to_beat[(trail.node, has_just_saved)] = trail.saving
  :best_so_far
}

// Stops at the first trail that comes back to a node with more saved than when it left.
type LoopGuide { nearby: NearbyGuide, found: List<Size>? = none }

LoopGuide is Guide {
  fn goes_on_from(edit self, trail: Trail, stretch_count: Size) -> Answer {
    @nearby.goes_on_from(trail, stretch_count)
  }

  fn keeps_trail(edit self, trail: Trail, has_just_saved: Bool, kept: [Trail]) -> Answer {
    // A loop that saves has a start from which it's ahead all the way round.
    if trail.saving <= 0 { return :no }

    match @nearby.rank(trail, has_just_saved, kept) {
      :best_so_far => :yes
      :came_back(earlier) if trail.saving > kept[earlier].saving => {
        // The next searches start from these stretches in this order, so it can change a route.
        closing = trail.came_by else panic("only the start has no stretch")
        @found = between(kept, earlier, closing.previous) + [closing.stretch]
        :stop_searching
      }
      :came_back(_) | :beaten => :no
    }
  }
}

// Goes on from each node once, by the best trail that has reached it by then.
type FarGuide { nodes: Map<Size, Progress> = Map() }

type Progress =
  | unreached
  | reached(Int)  // by a trail with this saving, which is still waiting
  | finished

FarGuide is Guide {
  fn goes_on_from(edit self, trail: Trail, _stretch_count: Size) -> Answer {
    edit progress = @nodes.get_or_insert(trail.node, :unreached)
    if progress is :finished { return :no }
    progress = :finished
    :yes
  }

  fn keeps_trail(edit self, trail: Trail, _has_just_saved: Bool, _kept: [Trail]) -> Answer {
    edit progress = @nodes.get_or_insert(trail.node, :unreached)
    match progress {
      :finished => :no
      :reached(saving) if saving >= trail.saving => :no
      :reached(_) | :unreached => {
        progress = :reached(trail.saving)
        :yes
      }
    }
  }
}
