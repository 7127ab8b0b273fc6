// Walks each shape in one run, by Hierholzer's algorithm, and jumps between shapes.
import ./moves { Kind, Move }
import ./stitch_graph { StitchGraph }

// `passes` says how many times to stitch each edge. It may leave two odd nodes in each shape.
pub fn walk(joined: StitchGraph, passes: [Int]) -> List<Move> {
  var walker = Walker { joined, left: copy passes, tried: List.filled(joined.points.size, 0) }
  var is_sewn = List.filled(joined.edges.size, false), moves = List<Move>()
  for shape in joined.shapes {
    var node = walker.start_of(shape, moves.last())
    if moves.last() is some(last) {
      moves.push(Move { from: last.to, to: joined.points[node], kind: :jump })
    }

    for index in walker.run_from(node) {
      edge = joined.edges[index]
      next = edge.other_end(node)
      kind: Kind = match edge.kind {
        :piece(segment) => if is_sewn[index] { :retrace(segment) } else { :sew(segment) }
        :link(from, to) => if node == edge.from { :link(from, to) } else { :link(to, from) }
      }

      add_stitch(edit moves, Move { from: joined.points[node], to: joined.points[next], kind })
      is_sewn[index] = true
      node = next
    }
  }

  moves
}

// Where the route goes straight on through a join, the pieces of a segment become one stitch again.
// No piece is sewn three times, so turning back always changes the kind, and is never merged.
fn add_stitch(edit moves: List<Move>, stitch: Move) {
  if edit moves.last() is some(last)
      and last.kind == stitch.kind
      and stitch.kind is :sew(_) | :retrace(_) {
    last.to = stitch.to
  } else {
    moves.push(stitch)
  }
}

type Walker {
  joined: read StitchGraph,
  left: List<Int>,    // for each edge, the passes that haven't been made
  tried: List<Size>,  // for each node, how many of its edges are known to be used up
}

// An open run starts at whichever end is nearer the needle, and a closed one where it was begun.
fn Walker.start_of(self, shape: [Int], last: read Move?) -> Size {
  ends = shape.filter(node => @joined.network.out_edges(node).sum(edge => @left[edge]) % 2 == 1)
  [first, second] = ends else return shape[0]
  needle = last?.to else return first
  distance = needle.distance_squared(@joined.points[first])
  if needle.distance_squared(@joined.points[second]) < distance { second } else { first }
}

// Returns the edges of a run that uses up every pass in the shape.
fn Walker.run_from(edit self, start: Size) -> List<Size> {
  var node = start, trail = List<Size>(), run = List<Size>()
  loop {
    if @next_edge(node, trail.last()) is some(edge) {
      @left[edge] -= 1
      trail.push(edge)
      node = @joined.edges[edge].other_end(node)
    } else {
      // There's no way on, so this edge comes last of those left. Detours are found on the way
      // back.
      edge = trail.pop() else return run.reversed()
      run.push(edge)
      node = @joined.edges[edge].other_end(node)
    }
  }
}

// Following the line as it was drawn is preferred, since that splits the fewest stitches.
fn Walker.next_edge(edit self, node: Size, arrived_by: Size?) -> Size? {
  if arrived_by is some(last) and @joined.edges[last].kind is :piece(_) {
    ahead = if node == @joined.edges[last].to { last + 1 } else { last - 1 }
    if @joined.edges.get(ahead) is some(edge)
        and @left[ahead] > 0
        and (edge.from == node or edge.to == node) {
      return ahead
    }
  }

  edges = @joined.network.out_edges(node)
  while @tried[node] < edges.size and @left[edges[@tried[node]]] == 0 { @tried[node] += 1 }
  Int(try edges.get(@tried[node]))
}
