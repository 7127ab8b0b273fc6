// What the needle does. The numbers in a kind are the indexes of segments.
import ./geometry { Point }

pub type Kind =
  | sew(Size)         // along part of this segment for the first time
  | retrace(Size)     // along part of this segment again
  | link(Size, Size)  // across the gap from the first of these segments to the second
  | jump              // with no stitch, leaving a thread to cut

pub data Move { from: Point, to: Point, kind: Kind }

// The segment that a move runs along, if it's neither a link nor a jump.
pub fn Move.segment(self) -> Size? {
  match @kind {
    :sew(segment) | :retrace(segment) => segment
    :link(_, _) | :jump => none
  }
}
