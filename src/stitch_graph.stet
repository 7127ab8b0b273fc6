// Joins touching outlines into a graph, whose nodes are the points where the needle may go down.
import graph { Network, UnionFind }
import ./contacts { Contact }
import ./geometry { Point }
import ./route_rules { lies_on }
import ./segment { Segment }
import ./segment_rules { length_squared }

pub type EdgeKind =
  | piece(Size)       // all or part of this segment
  | link(Size, Size)  // across the gap from the first of these segments to the second

// Every piece is needed, and so are just enough links to hold each shape together. The other links
// are there to save retracing.
pub data Edge { from: Size, to: Size, kind: EdgeKind, is_needed: Bool }

pub type StitchGraph {
  pub readonly points: List<Point>,      // by node
  pub readonly edges: List<Edge>,        // the pieces in the order drawn, and then the links
  pub readonly network: Network,         // the same edges, by node
  pub readonly shapes: List<List<Int>>,  // the nodes of each connected shape, in the order drawn
}

// A stitch along any of these edges would pass the route's check for bare fabric.
spec fn keep_to_the_lines(edges: [Edge], points: [Point], segments: [Segment]) -> Bool {
  every edge in edges {
    points.get(edge.from) is some(from) and points.get(edge.to) is some(to) and match edge.kind {
      :piece(on) => lies_on(from, segments, on) and lies_on(to, segments, on)
      :link(first, second) => lies_on(from, segments, first)
        and lies_on(to, segments, second)
        and length_squared(from, to) <= 300 * 300
    }
  }
}

pub fn StitchGraph.new(segments: [Segment], found: [Contact]) -> StitchGraph {
  proved require every contact in found { contact.is_real(segments) }
  claim keep_to_the_lines(result.edges, result.points, segments)

  var builder = Builder {}
  builder.add_pieces(segments, found)
  builder.add_links(proof_only(segments), found)

  network = Network.undirected(builder.nodes.size, builder.edges.map(edge => (edge.from, edge.to)))
    else panic("the graph has more than 2^30 nodes or edges")
  shapes = network.graph.connected_components().to_lists()
  StitchGraph { points: builder.nodes.keys(), edges: take builder.edges, network, shapes }
}

pub fn Edge.other_end(self, node: Size) -> Size {
  if node == @from { @to } else { @from }
}

type Builder {
  nodes: Map<Point, Size> = Map(),
  edges: List<Edge> = [],
  joined: UnionFind = UnionFind.new(),
}
  claim every node, entry in @nodes.entry_list() { entry.value == node }

spec fn Builder.points(self) -> [Point] { @nodes.entry_list().map(entry => entry.key) }

spec fn Builder.is_sound(self, segments: [Segment]) -> Bool {
  keep_to_the_lines(@edges, @points(), segments)
}

fn Builder.node(edit self, point: Point) -> Size {
  claim @points().get(result) == point and (old self).points().is_prefix_of(@points())

  next = @nodes.size
  @nodes.get_or_insert(point, next)
}

spec fn are_on_their_segments(splits: [List<Point>], segments: [Segment]) -> Bool {
  every index, stops in splits {
    every point in stops { lies_on(point, segments, index) }
  }
}

fn Builder.add_pieces(edit self, segments: [Segment], found: [Contact]) {
  proved require @is_sound(segments), every contact in found { contact.is_real(segments) }
  claim @is_sound(segments)

  var splits = List.filled(segments.size, List<Point>())
  for contact in found {
    for spot in [contact.first, contact.second] {
      segment = segments[spot.segment]
      if spot.point != segment.from and spot.point != segment.to {
        splits[spot.segment].push(spot.point)
      }
    }
  }

  for index, segment in segments {
    invariant @is_sound(segments) and are_on_their_segments(splits, segments)

    edit stops = splits[index]
    stops.sort_by(point => (segment.position(point), point.x, point.y))
    stops.dedup()
    stops.push(segment.to)

    var from = @node(segment.from)
    for point in stops {
      invariant @is_sound(segments)
      invariant @points().get(from) is some(start) and lies_on(start, segments, index)

      to = @node(point)
      @edges.push(Edge { from, to, kind: :piece(index), is_needed: true })
      _ = @joined.union(from, to)
      from = to
    }
  }
}

// The narrowest gaps come first, so those are the ones that a shape is held together by.
fn Builder.add_links(edit self, segments: ProofOnly<List<Segment>>, found: [Contact]) {
  proved require @is_sound(segments), every contact in found { contact.is_real(segments) }
  claim @is_sound(segments)

  var gaps = found.filter(contact => contact.first.point != contact.second.point)
  gaps.sort_by_int(gap => gap.first.point.distance_squared(gap.second.point))
  for gap in gaps {
    (from, to) = (@node(gap.first.point), @node(gap.second.point))
    is_needed = @joined.union(from, to)
    @edges.push(Edge { from, to, kind: :link(gap.first.segment, gap.second.segment), is_needed })
  }
}
