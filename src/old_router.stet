// The studio's older Rust module, in old_router.rs. Its sampler still places the stitches. Its
// routing is only run for comparison.
import ./geometry { Point }
import ./outline { Outline }

// The longest stitch to make. Machines move in steps of 0.1 mm, and sew at most about 12 mm at
// once.
pub type StitchLength = Int where 100 <= it <= 12_000

// `along` says how far through the outline the point is. It's 0 at the start, and grows by 1 over
// each straight line, curve or circle.
pub data Sample { point: Point, along: F64 }

// A move of the needle to a point of the outline that has this index.
pub data OldMove { to: Point, outline: Size, is_jump: Bool }

pub port OldRouter {
  sample(outline: Outline, stitch_length: StitchLength) readonly -> List<Sample>

  // Sews the outlines in the order given. The first move is a jump to the starting point.
  route(outlines: [Outline], stitch_length: StitchLength) readonly -> List<OldMove>
}
