// The stitch graph as a map of paths between junctions. A route can only turn or end at a junction,
// so a path is retraced whole or not at all, and searches needn't visit the stitches along it.
import graph { Network, Search }
import ./stitch_graph { Edge, StitchGraph }

// Staying on the lines is neater than crossing a gap, so a link has to save this much thread.
const link_penalty = 500

// How many nodes to visit in looking for a way round a link. This only trades time for thread.
const way_round_effort = 200

// Nodes keep their numbers from the stitch graph, and `edges` are its edges.
pub data Stretch { from: Size, to: Size, cost: Int, edges: List<Size> }

pub type Junctions { pub readonly stretches: List<Stretch>, pub readonly network: Network }

pub fn Junctions.new(joined: StitchGraph) -> Junctions {
  is_useful = find_useful_edges(joined)
  var stretches = List<Stretch>(), is_used = List.filled(joined.edges.size, false)
  for node in 0..joined.points.size {
    if not is_junction(joined, is_useful, node) { continue }
    for edge in joined.network.out_edges(node) {
      if is_used[edge] or not is_useful[edge] { continue }
      stretch = follow(joined, is_useful, node, edge)
      for inner in stretch.edges { is_used[inner] = true }

      // A loop leads nowhere, so it's never worth retracing.
      if stretch.to != node { stretches.push(stretch) }
    }
  }

  network = Network.undirected(joined.points.size, stretches.map(it => (it.from, it.to)))
    else panic("this graph is no larger than the stitch graph")
  Junctions { stretches, network }
}

// Says of each edge whether it's needed or may be a short cut. Where stitches are short, each has
// links to others just along the same line. Those save nothing, but would make every point a
// junction, and the search for retracing would spend its effort without getting anywhere.
fn find_useful_edges(joined: StitchGraph) -> List<Bool> {
  needed = joined.edges.filter(edge => edge.is_needed)
  costs = needed.map(edge => u32(cost_of(edge, joined)))
  network = Network.undirected(joined.points.size, needed.map(edge => (edge.from, edge.to)))
    else panic("this graph is no larger than the stitch graph")

  var is_useful = List.filled(joined.edges.size, true), search = Search.new(joined.points.size)
  for node in 0..joined.points.size {
    spares = joined.network.out_edges(node)
      .filter(edge => not joined.edges[edge].is_needed and joined.edges[edge].from == node)
    reach = spares.map(edge => cost_of(joined.edges[edge], joined)).max() else continue

    // allow(slow-guard): The list that it checks has one item.
    search.start([graph.Step { to: node, cost: 0 }])
    for _ in 0..way_round_effort {
      (_, cost) = search.next() else break
      if cost >= reach { break }
      search.relax_out_edges(network, costs, _ => 0)
    }

    for edge in spares {
      link = joined.edges[edge]
      way_round = search.paths.cost(link.to) else continue
      is_useful[edge] = cost_of(link, joined) < way_round
    }
  }

  is_useful
}

fn is_junction(joined: StitchGraph, is_useful: [Bool], node: Size) -> Bool {
  edges = joined.network.out_edges(node)
  edges.count(edge => is_useful[edge]) != 2
    or edges.any(edge => is_useful[edge] and not joined.edges[edge].is_needed)
}

fn follow(joined: StitchGraph, is_useful: [Bool], from: Size, first_edge: Size) -> Stretch {
  var stretch = Stretch { from, to: from, cost: 0, edges: [] }, edge = first_edge
  loop {
    stretch.to = joined.edges[edge].other_end(stretch.to)
    stretch.cost += cost_of(joined.edges[edge], joined)
    stretch.edges.push(edge)
    if is_junction(joined, is_useful, stretch.to) { return stretch }

    edge = joined.network.out_edges(stretch.to)
        .first_where(next => is_useful[next] and next != edge)
      else panic("a node that isn't a junction has two edges")
  }
}

fn cost_of(edge: Edge, joined: StitchGraph) -> Int {
  length = joined.points[edge.from].distance_squared(joined.points[edge.to]).isqrt()
  if edge.kind is :link(_, _) { length + link_penalty } else { length }
}

pub fn Stretch.other_end(self, node: Size) -> Size {
  if node == @from { @to } else { @from }
}
