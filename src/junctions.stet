// The stitch graph as a map of paths between junctions. A route can only turn or end at a junction,
// so a path is retraced whole or not at all, and searches needn't visit the stitches along it.
import graph { Network }
import ./stitch_graph { Edge, StitchGraph }

// Staying on the lines is neater than crossing a gap, so a link has to save this much thread.
const link_penalty = 500

// Nodes keep their numbers from the stitch graph, and `edges` are its edges.
pub data Stretch { from: Size, to: Size, cost: Int, edges: List<Size> }

pub type Junctions { pub readonly stretches: List<Stretch>, pub readonly network: Network }

pub fn Junctions.new(joined: StitchGraph) -> Junctions {
  var stretches = List<Stretch>(), is_used = List.filled(joined.edges.size, false)
  for node in 0..joined.points.size {
    if not is_junction(joined, node) { continue }
    for edge in joined.network.out_edges(node) {
      if is_used[edge] { continue }
      stretch = follow(joined, node, edge)
      for inner in stretch.edges { is_used[inner] = true }

      // A loop leads nowhere, so it's never worth retracing.
      if stretch.to != node { stretches.push(stretch) }
    }
  }

  network = Network.undirected(joined.points.size, stretches.map(it => (it.from, it.to)))
    else panic("this graph is no larger than the stitch graph")
  Junctions { stretches, network }
}

fn is_junction(joined: StitchGraph, node: Size) -> Bool {
  edges = joined.network.out_edges(node)
  edges.size != 2 or edges.any(edge => not joined.edges[edge].is_needed)
}

fn follow(joined: StitchGraph, from: Size, first_edge: Size) -> Stretch {
  var stretch = Stretch { from, to: from, cost: 0, edges: [] }, edge = first_edge
  loop {
    stretch.to = joined.edges[edge].other_end(stretch.to)
    stretch.cost += cost_of(joined.edges[edge], joined)
    stretch.edges.push(edge)
    if is_junction(joined, stretch.to) { return stretch }

    both = joined.network.out_edges(stretch.to)
    edge = if both[0] == edge { both[1] } else { both[0] }
  }
}

fn cost_of(edge: Edge, joined: StitchGraph) -> Int {
  length = joined.points[edge.from].distance_squared(joined.points[edge.to]).isqrt()
  if edge.kind is :link(_, _) { length + link_penalty } else { length }
}

pub fn Stretch.other_end(self, node: Size) -> Size {
  if node == @from { @to } else { @from }
}
