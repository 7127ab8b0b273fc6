//! The studio's older module. It samples outlines into stitch points, and sews them in the order
//! they were drawn. Lengths are in micrometres.

// stet writes this module, which has the types of old_router.stet.
mod stet;

use std::f64::consts::TAU;
use stet::*;

/// How far a curve may bow away from the straight stitch that stands for it.
const MAX_BOW: f64 = 50.0;

/// Returns the outline's stitch points in order, with one at every corner.
pub fn sample(outline: &Outline, stitch_length: i64) -> Vec<Sample> {
    let stitch_length = stitch_length as f64;
    match outline {
        Outline::Lines(corners) => sample_parts(
            corners.windows(2).map(|ends| Line { from: ends[0].into(), to: ends[1].into() }),
            stitch_length,
        ),
        Outline::Circle(circle) => sample_parts([*circle], stitch_length),
        Outline::Curves(points) => sample_parts(
            points
                .windows(4)
                .step_by(3)
                .map(|four| Bezier([four[0], four[1], four[2], four[3]].map(Vector::from))),
            stitch_length,
        ),
    }
}

/// Sews the outlines in the order given, and jumps unless one starts just where the last ended.
pub fn route(outlines: &[Outline], stitch_length: i64) -> Vec<OldMove> {
    let mut moves: Vec<OldMove> = Vec::new();
    for (index, outline) in outlines.iter().enumerate() {
        for (position, sample) in sample(outline, stitch_length).into_iter().enumerate() {
            if moves.last().is_none_or(|last| last.to != sample.point) {
                moves.push(OldMove { to: sample.point, outline: index, is_jump: position == 0 });
            }
        }
    }
    moves
}

/// One straight line, curve or circle, which is drawn as `t` goes from 0 to 1.
trait Part {
    fn at(&self, t: f64) -> Vector;

    /// The value of `t` at the end of each stitch. The last is 1.
    fn stitch_ends(&self, stitch_length: f64) -> Vec<f64>;
}

fn sample_parts(parts: impl IntoIterator<Item = impl Part>, stitch_length: f64) -> Vec<Sample> {
    let mut samples = Vec::new();
    for (index, part) in parts.into_iter().enumerate() {
        let start = (index == 0).then_some(0.0);
        for t in start.into_iter().chain(part.stitch_ends(stitch_length)) {
            samples.push(Sample { point: part.at(t).round(), along: index as f64 + t });
        }
    }
    samples
}

fn equal_steps(at_least: f64) -> Vec<f64> {
    let count = at_least.ceil().max(1.0);
    (1..=count as usize).map(|step| step as f64 / count).collect()
}

struct Line {
    from: Vector,
    to: Vector,
}

impl Part for Line {
    fn at(&self, t: f64) -> Vector {
        self.from.toward(self.to, t)
    }

    fn stitch_ends(&self, stitch_length: f64) -> Vec<f64> {
        equal_steps(self.from.distance(self.to) / stitch_length)
    }
}

impl Part for Circle {
    fn at(&self, t: f64) -> Vector {
        let (sin, cos) = (t * TAU).sin_cos();
        let (center, radius) = (Vector::from(self.center), self.radius as f64);
        Vector { x: center.x + radius * cos, y: center.y + radius * sin }
    }

    fn stitch_ends(&self, stitch_length: f64) -> Vec<f64> {
        // A chord over the angle a bows by at most radius * a² / 8.
        let radius = self.radius as f64;
        let angle = (8.0 * MAX_BOW / radius).sqrt().min(stitch_length / radius);
        equal_steps(TAU / angle.min(TAU / 4.0))
    }
}

struct Bezier([Vector; 4]);

impl Bezier {
    /// De Casteljau's construction with a different `t` at each level. It gives the control points
    /// of any stretch of the curve, as well as the points on it.
    fn blossom(&self, first: f64, second: f64, third: f64) -> Vector {
        let [a, b, c] = [0, 1, 2].map(|i| self.0[i].toward(self.0[i + 1], first));
        a.toward(b, second).toward(b.toward(c, second), third)
    }

    /// Adds stitches from `start` to `end`, halving any that's too long or that cuts a bend.
    fn add_stitches(&self, start: f64, end: f64, stitch_length: f64, ends: &mut Vec<f64>) {
        let (from, to) = (self.at(start), self.at(end));
        let controls = [self.blossom(start, start, end), self.blossom(start, end, end)];
        let is_flat = controls.iter().all(|control| control.distance_to_line(from, to) <= MAX_BOW);
        if is_flat && from.distance(to) <= stitch_length + 0.01 {
            ends.push(end);
        } else {
            let middle = (start + end) / 2.0;
            self.add_stitches(start, middle, stitch_length, ends);
            self.add_stitches(middle, end, stitch_length, ends);
        }
    }
}

impl Part for Bezier {
    fn at(&self, t: f64) -> Vector {
        self.blossom(t, t, t)
    }

    fn stitch_ends(&self, stitch_length: f64) -> Vec<f64> {
        // The curve's speed varies, so even stitches need a table of its length so far.
        let longest: f64 = self.0.windows(2).map(|pair| pair[0].distance(pair[1])).sum();
        let rows = 64 + 8 * (longest / stitch_length) as usize;
        let mut lengths = vec![0.0];
        for row in 0..rows {
            let [from, to] = [row, row + 1].map(|row| self.at(row as f64 / rows as f64));
            lengths.push(lengths[row] + from.distance(to));
        }

        let mut ends = Vec::new();
        for share in equal_steps(lengths[rows] / stitch_length) {
            let end = if share == 1.0 {
                1.0
            } else {
                let length = share * lengths[rows];
                let row = lengths.partition_point(|&so_far| so_far <= length) - 1;
                let part = (length - lengths[row]) / (lengths[row + 1] - lengths[row]);
                (row as f64 + part) / rows as f64
            };
            self.add_stitches(ends.last().copied().unwrap_or(0.0), end, stitch_length, &mut ends);
        }
        ends
    }
}

#[derive(Clone, Copy)]
struct Vector {
    x: f64,
    y: f64,
}

impl From<Point> for Vector {
    fn from(point: Point) -> Self {
        Vector { x: point.x as f64, y: point.y as f64 }
    }
}

impl Vector {
    fn round(self) -> Point {
        Point { x: self.x.round() as i64, y: self.y.round() as i64 }
    }

    fn toward(self, other: Vector, t: f64) -> Vector {
        Vector { x: self.x + (other.x - self.x) * t, y: self.y + (other.y - self.y) * t }
    }

    fn distance(self, other: Vector) -> f64 {
        (other.x - self.x).hypot(other.y - self.y)
    }

    fn distance_to_line(self, from: Vector, to: Vector) -> f64 {
        let (dx, dy) = (to.x - from.x, to.y - from.y);
        if dx == 0.0 && dy == 0.0 {
            return self.distance(from);
        }
        let t = ((self.x - from.x) * dx + (self.y - from.y) * dy) / (dx * dx + dy * dy);
        self.distance(from.toward(to, t.clamp(0.0, 1.0)))
    }
}
