// Searches for a trail whose stretches save the most in all. A saving may be negative. Finding the
// very best trail would be slow, so these keep only the promising ones, and always go on from the
// one that has saved the most, which follows a long retraced line to its end. No trail visits a
// node twice.
import ./junctions { Junctions }

// Returns the stretches of a loop that saves something. Such a loop has a start from which it's
// ahead all the way round, so a trail is dropped as soon as it falls behind.
pub fn find_loop(map: Junctions, savings: [Int], start: Size, effort: Int) -> List<Size>? {
  var search = Search(start, effort)
  while search.next() is some(at) {
    for index in map.network.out_edges(search.steps[at].node) {
      step = search.step_from(at, index, map, savings) else continue
      if step.saving <= 0 { continue }
      earlier = search.add_or_meet(step, savings[index] > 0) else continue
      if step.saving > search.steps[earlier].saving { return search.between(earlier, at) + [index] }
    }
  }

  none
}

pub data OpenTrail { stretches: List<Size>, start: Size, end: Size, saving: Int }

// Returns the trail from `start` that saves the most, if one is found before the effort runs out.
pub fn find_open(map: Junctions, savings: [Int], start: Size, effort: Int) -> OpenTrail? {
  var search = Search(start, effort)
  while search.next() is some(at) {
    for index in map.network.out_edges(search.steps[at].node) {
      step = search.step_from(at, index, map, savings) else continue
      _ = search.add_or_meet(step, savings[index] > 0)
    }
  }

  search.best_trail()
}

// Like `find_open`, but it reaches every node of the shape, however large or crowded that is. It
// goes on from each just once, so it needs no limit on its effort, but may miss a better way there.
pub fn find_far(map: Junctions, savings: [Int], start: Size) -> OpenTrail? {
  var search = Search(start, Int.max_value()), to_beat = Map.of_pairs([(start, 0)])
  while search.next() is some(at) {
    last = search.steps[at]
    if last.saving < to_beat[last.node] { continue }
    to_beat[last.node] = Int.max_value()  // No other trail may come here now.

    for index in map.network.out_edges(last.node) {
      step = search.step_from(at, index, map, savings) else continue
      edit rival = to_beat.get_or_insert(step.node, Int.min_value())
      if step.saving <= rival { continue }

      rival = step.saving
      search.add(step)
    }
  }

  search.best_trail()
}

// The last step of a trail. `saving` is the whole trail's.
data Step { node: Size, saving: Int, came_by: Arrival? }
data Arrival { stretch: Size, previous: Size }

type Search {
  steps: List<Step>,
  waiting: Heap<(Int, Size)> = Heap(),  // the steps still to go on from, by saving and index
  effort_left: Int,

  // A trail can't turn straight back, so the best one to a node may block the best way on from it.
  // So each node keeps two: one whose last stretch saved something, and one whose last didn't.
  best: Map<(Size, Bool), Int> = Map(),
}

fn Search.new(start: Size, effort: Int) -> Search {
  var search = Search { steps: [], effort_left: effort }
  search.add(Step { node: start, saving: 0, came_by: none })
  search
}

fn Search.add(edit self, step: Step) {
  @waiting.push((step.saving, @steps.size), goes_first)
  @steps.push(step)
}

// Of trails that save the same, the one that was found first goes first.
fn goes_first(a: (Int, Size), b: (Int, Size)) -> Bool { a.0 > b.0 or (a.0 == b.0 and a.1 < b.1) }

// The next step to go on from.
fn Search.next(edit self) -> Size? {
  if @effort_left <= 0 { return none }
  (_, at) = try @waiting.pop(goes_first)
  at
}

fn Search.step_from(edit self, at: Size, index: Size, map: Junctions, savings: [Int]) -> Step? {
  @effort_left -= 1
  last = @steps[at]
  if last.came_by?.stretch == index { return none }
  Step {
    node: map.stretches[index].other_end(last.node),
    saving: last.saving + savings[index],
    came_by: Arrival { stretch: index, previous: at },
  }
}

// Keeps the step if it's the best so far. But if its trail has been at this node before, it returns
// that earlier step.
fn Search.add_or_meet(edit self, step: Step, has_just_saved: Bool) -> Size? {
  if step.node == @steps[0].node { return 0 }

  rival = @best.get((step.node, has_just_saved))
  if rival is some(saving) and saving >= step.saving { return none }
  if rival is not none or @best.has((step.node, not has_just_saved)) {
    var arrival = step.came_by
    while arrival?.previous is some(at) {
      @effort_left -= 1
      if @steps[at].node == step.node { return at }
      arrival = @steps[at].came_by
    }
  }

  @best[(step.node, has_just_saved)] = step.saving
  @add(step)
  none
}

// The trail that saves the most, if any saves something.
fn Search.best_trail(self) -> OpenTrail? {
  best = try @steps.find_max_by(step => step.saving)
  (first, last) = (@steps[0], @steps[best])
  if last.saving <= 0 { return none }
  OpenTrail { stretches: @between(0, best), start: first.node, end: last.node, saving: last.saving }
}

// The stretches from one step of a trail to a later one.
fn Search.between(self, first: Size, last: Size) -> List<Size> {
  var stretches = List<Size>(), at = last
  while at != first {
    arrival = @steps[at].came_by else panic("the first step comes before the last")
    stretches.push(arrival.stretch)
    at = arrival.previous
  }

  stretches
}
