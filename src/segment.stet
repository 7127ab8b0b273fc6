// A segment is one stitch as the sampler placed it. The new route may split it where lines meet.
import ./geometry { Point }

// `outline` is an index into the design.
pub data Segment { from: Point, to: Point, outline: Size } where from != to
