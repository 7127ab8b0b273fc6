// Chooses where to double back. A shape can be sewn in one run once every node but the run's two
// ends has an even number of stitches, so some stretches get an extra pass.
//
// To *flip* a trail is to give an extra pass to each of its stretches that has none, and to take it
// from the others. Flipping a loop leaves every node as even as it was, and flipping a trail from
// one of the run's ends moves that end. So a greedy first choice can be shortened by flips.
import graph { Search }
import ./junctions { Junctions }
import ./stitch_graph { StitchGraph }
import ./trails

// These trade time for thread. With any values, every shape is still sewn in one run.
const nearby_effort = 3000
const max_starts = 100
const max_end_moves = 10

// Returns how many times to stitch each edge, which is at most one more than it needs.
pub fn count_passes(joined: StitchGraph) -> List<Int> {
  var passes = joined.edges.map(edge => Int(edge.is_needed)), planner = Planner(joined)
  for shape in joined.shapes { planner.plan(shape) }
  for index, stretch in planner.map.stretches {
    if planner.savings[index] < 0 { continue }
    for edge in stretch.edges { passes[edge] += 1 }
  }

  passes
}

type Planner {
  map: Junctions,
  search: Search,
  is_odd: List<Bool>,  // by node, counting the needed and the extra passes
  savings: List<Int>,  // by stretch, what a flip would save: above 0 just if it has an extra pass
  changed: Set<Size> = Set(),  // the nodes that a loop worth flipping may now start from
}

fn Planner.new(joined: StitchGraph) -> Planner {
  var is_odd = List.filled(joined.points.size, false)
  for edge in joined.edges {
    if not edge.is_needed { continue }
    for node in [edge.from, edge.to] { is_odd[node] = not is_odd[node] }
  }

  map = Junctions(joined)
  savings = map.stretches.map(stretch => -stretch.cost)
  Planner { map, search: Search.new(joined.points.size), is_odd, savings }
}

fn Planner.plan(edit self, shape: [Int]) {
  odd = shape.filter(node => @is_odd[node])
  if odd.size <= 2 { return }

  costs = @close_the_run(odd)
  ends = @open_the_run(likely_ends(odd, costs))
  @move_the_ends(ends)
}

// Makes every node even. Returns the thread that each odd one first added, by node.
fn Planner.close_the_run(edit self, odd: [Int]) -> Map<Int, Int> {
  var costs = Map<Int, Int>()
  for node in odd { costs[node] = @pair_up(node) }

  @flip_loops()
  costs
}

// If the node is odd, makes it and the nearest other one even. Returns the thread that this added.
fn Planner.pair_up(edit self, node: Size) -> Int {
  if not @is_odd[node] { return 0 }

  trail = @trail_to_nearest_odd(node)
  @flip(trail)
  trail.sum(index => @savings[index])
}

// An end is likely to save the most at the nodes that cost the most to pair up.
fn likely_ends(odd: [Int], costs: Map<Int, Int>) -> List<Int> {
  costliest = odd.sorted_by(node => -costs[node])

  // Cost only chooses which to try. They go back in the order drawn, since the first wins a tie.
  costliest.first_items(max_starts).sorted()
}

// Flips the best trail from any of these starts, in a run that's closed so far. Returns its ends.
fn Planner.open_the_run(edit self, starts: [Int]) -> [Size; 2] {
  best = starts
      .filter_map(start => trails.find_open(@map, @savings, start, nearby_effort))
      .max_by(trail => trail.saving)
    else return [starts[0], starts[0]]

  @flip(best.stretches)
  [best.start, best.end]
}

// Moves each end in turn, while that saves thread. In a shape with no loops, one move of each finds
// the longest trail, which is best.
fn Planner.move_the_ends(edit self, first_ends: [Size; 2]) {
  var ends = first_ends
  for _ in 0..max_end_moves {
    @flip_loops()
    before = ends
    for edit end in ends {
      trail = trails.find_far(@map, @savings, end) else continue
      @flip(trail.stretches)
      end = trail.end
    }

    if ends == before { return }
  }
}

fn Planner.flip(edit self, trail: [Size]) {
  for index in trail {
    @savings[index] = -@savings[index]
    for node in [@map.stretches[index].from, @map.stretches[index].to] {
      @is_odd[node] = not @is_odd[node]
      @changed.add(node)
    }
  }
}

// Every flip saves thread, so this ends.
fn Planner.flip_loops(edit self) {
  while not @changed.is_empty() {
    for node in replace(edit @changed, Set()) {
      if trails.find_loop(@map, @savings, node, nearby_effort) is some(trail) { @flip(trail) }
    }
  }
}

fn Planner.trail_to_nearest_odd(edit self, from: Size) -> List<Size> {
  // allow(slow-guard): The list that it checks has one item.
  @search.start([graph.Step { to: from, cost: 0 }])
  loop {
    (node, _) = @search.next() else panic("a shape has an even number of odd nodes")
    if node != from and @is_odd[node] {
      path = @search.paths.path(node) else panic("the search has reached this node")
      return path.edges.map(index => Size(index))
    }

    for index in @map.network.out_edges(node) {
      // A step's cost can't pass 4 km. Understating a longer one only affects this first guess.
      stretch = @map.stretches[index]
      cost = u32(min(stretch.cost, Int(u32.max_value())))
      _ = @search.relax(graph.Step { to: stretch.other_end(node), cost, edge: index })
    }
  }
}
