// Chooses where to double back. A shape can be sewn in one run once every node but the run's two
// ends has an even number of stitches. So the other odd nodes are paired up, and the shortest path
// between each pair is sewn once more. Pairs are chosen greedily, and then swapped while that
// helps.
import graph { Search, Step }
import ./stitch_graph { Edge, StitchGraph }

// Staying on the lines is neater than crossing a gap, so a link has to save this much thread.
const link_penalty = 500

// Returns how many times to stitch each edge.
pub fn count_passes(joined: StitchGraph) -> List<Int> {
  var finder = PathFinder(joined), is_extra = List.filled(joined.edges.size, false)
  for shape in joined.shapes {
    odd = shape.filter(node => finder.is_odd[node])
    if odd.size <= 2 { continue }

    var pairing = Pairing.greedy(odd, edit finder)
    pairing.improve(edit finder)

    // Where two paths share an edge they cancel out, so no edge is sewn more than twice.
    for pair in pairing.pairs {
      for edge in finder.path(pair) { is_extra[edge] = not is_extra[edge] }
    }
  }

  List.filled_by(joined.edges.size, edge => Int(joined.edges[edge].is_needed) + Int(is_extra[edge]))
}

// Two odd nodes, and the cost of the shortest path between them.
data Pair { first: Size, second: Size, cost: Int }

type Pairing { ends: [Size; 2], pairs: List<Pair> }

fn Pairing.greedy(odd: [Int], edit finder: PathFinder) -> Pairing {
  // In a shape with no loops, these are the two nodes that are farthest apart, which is best.
  start = finder.farthest(odd[0])
  ends = [start, finder.farthest(start)]

  var pairs = List<Pair>(), is_taken = Set.of(ends)
  for node in odd {
    if is_taken.has(node) { continue }
    is_taken.add(node)
    pair = finder.pair_with_nearest(node, is_taken)
    is_taken.add(pair.second)
    pairs.push(pair)
  }

  Pairing { ends, pairs }
}

// Every change lowers the total cost, so this ends.
fn Pairing.improve(edit self, edit finder: PathFinder) {
  loop {
    while @swap_partners(edit finder) {}
    if not @move_an_end(edit finder) { return }
    while @move_an_end(edit finder) {}
  }
}

// Lets each pair trade partners with a nearby one, and returns whether any did.
fn Pairing.swap_partners(edit self, edit finder: PathFinder) -> Bool {
  var index_of = Map<Size, Size>(), has_changed = false
  for index, pair in @pairs {
    index_of[pair.first] = index
    index_of[pair.second] = index
  }

  for index in 0..@pairs.size {
    // A trade is found from its longer pair, and neither new path can be twice as long as that.
    pair = @pairs[index]
    from_first = finder.odd_within(pair.first, 2 * pair.cost)
    from_second = finder.odd_within(pair.second, 2 * pair.cost)
    for node, cost in from_first {
      other_index = index_of.get(node) else continue
      other = @pairs[other_index]
      partner = if node == other.first { other.second } else { other.first }
      partner_cost = from_second.get(partner) else continue
      if other_index == index or cost + partner_cost >= pair.cost + other.cost { continue }

      @pairs[index] = Pair { first: pair.first, second: node, cost }
      @pairs[other_index] = Pair { first: pair.second, second: partner, cost: partner_cost }
      index_of[node] = index
      index_of[pair.second] = other_index
      has_changed = true
      break
    }
  }

  has_changed
}

// Makes the trade between the run's ends and a pair that saves the most, if there is one.
fn Pairing.move_an_end(edit self, edit finder: PathFinder) -> Bool {
  longest = @pairs.max_by(pair => pair.cost)?.cost else return false
  var best: Trade? = none
  for (end, other_end) in [(@ends[0], @ends[1]), (@ends[1], @ends[0])] {
    costs = finder.odd_within(end, longest)
    for index, pair in @pairs {
      for (partner, ends) in [
        (pair.first, [pair.second, other_end]),
        (pair.second, [pair.first, other_end]),
        (other_end, [pair.first, pair.second]),
      ] {
        cost = costs.get(partner) else continue
        saving = pair.cost - cost
        if saving > (best?.saving else 0) {
          best = Trade { index, pair: Pair { first: end, second: partner, cost }, ends, saving }
        }
      }
    }
  }

  trade = best else return false
  @pairs[trade.index] = trade.pair
  @ends = trade.ends
  true
}

data Trade { index: Size, pair: Pair, ends: [Size; 2], saving: Int }

// Searches outward from one node at a time. A search only costs as much as it visits.
type PathFinder { joined: read StitchGraph, costs: List<u32>, is_odd: List<Bool>, search: Search }

fn PathFinder.new(joined: StitchGraph) -> PathFinder {
  var is_odd = List.filled(joined.points.size, false)
  for edge in joined.edges {
    if not edge.is_needed { continue }
    for node in [edge.from, edge.to] { is_odd[node] = not is_odd[node] }
  }

  costs = joined.edges.map(edge => cost_of(edge, joined))
  PathFinder { joined, costs, is_odd, search: Search.new(joined.points.size) }
}

fn cost_of(edge: Edge, joined: StitchGraph) -> u32 {
  length = joined.points[edge.from].distance_squared(joined.points[edge.to]).isqrt()
  u32(if edge.kind is :link(_, _) { length + link_penalty } else { length })
}

fn PathFinder.start(edit self, from: Size) {
  // allow(slow-guard): The list that it checks has one item.
  @search.start([Step { to: from, cost: 0 }])
}

// The next nearest odd node and the cost of reaching it, unless that's over the limit.
fn PathFinder.next_odd(edit self, limit: Int = Int.max_value()) -> (Size, Int)? {
  while @search.next() is some((node, cost)) and cost <= limit {
    @search.relax_out_edges(@joined.network, @costs, _ => 0)
    if @is_odd[node] { return (node, cost) }
  }

  none
}

fn PathFinder.farthest(edit self, from: Size) -> Size {
  var farthest = from
  @start(from)
  while @next_odd() is some((node, _)) { farthest = node }
  farthest
}

fn PathFinder.pair_with_nearest(edit self, from: Size, is_taken: Set<Size>) -> Pair {
  @start(from)
  loop {
    (node, cost) = @next_odd() else panic("a shape has an even number of odd nodes")
    if not is_taken.has(node) { return Pair { first: from, second: node, cost } }
  }
}

// The cost of reaching each odd node that's within the limit, nearest first.
fn PathFinder.odd_within(edit self, from: Size, limit: Int) -> Map<Size, Int> {
  var costs = Map<Size, Int>()
  @start(from)
  while @next_odd(limit) is some((node, cost)) { costs[node] = cost }
  costs
}

fn PathFinder.path(edit self, pair: Pair) -> List<u32> {
  _ = @odd_within(pair.first, pair.cost)
  path = @search.paths.path(pair.second) else panic("a pair's nodes are connected")
  path.edges
}
