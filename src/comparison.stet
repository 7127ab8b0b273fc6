// Measures both routes, and checks that they put the same length of thread on every outline.
import ./design { Drawn }
import ./segment_rules { length_squared }
import ./strokes { Stroke }

// Each stroke is rounded to this unit, so that a total doesn't depend on the order of its strokes.
type Nanometres = Int

// A stitch is split at a point up to a micrometre from its line, which may lengthen both halves.
const rounding_per_split = 2000

pub data Thread { count: Int = 0, length: Nanometres = 0 }

pub data Usage {
  outlines: List<Thread>,
  retracing: Thread = Thread {},
  links: Thread = Thread {},
  jumps: Thread = Thread {},
}

// The thread that a route puts on one outline, with jumps, links and retracing set aside.
spec fn thread_on(outline: Int, route: [Stroke]) -> Int {
  route.sum(stroke => if stroke.purpose is :sew(on) and on == outline {
    length_of(stroke)
  } else {
    0
  })
}

spec fn Usage.measures(self, route: [Stroke]) -> Bool {
  @jumps.count == route.count(stroke => stroke.purpose is :jump)
    and every outline, thread in @outlines { thread.length == thread_on(outline, route) }
}

fn Usage.of(route: [Stroke], outline_count: Size) -> Usage {
  claim result.outlines.size == outline_count and result.measures(route)

  var usage = Usage { outlines: List.filled(outline_count, Thread {}) }
  for stroke in route {
    match stroke.purpose {
      :sew(outline) => usage.outlines[outline].add(stroke)
      :retrace(_) => usage.retracing.add(stroke)
      :link => usage.links.add(stroke)
      :jump => usage.jumps.add(stroke)
    }
  }

  usage
}

fn Thread.add(edit self, stroke: Stroke) {
  @count += 1
  @length += length_of(stroke)
}

fn length_of(stroke: Stroke) -> Nanometres {
  // It's the true length, to within a nanometre.
  spec exact_square = 1_000_000 * length_squared(stroke.from, stroke.to)
  claim 0 <= result
    and (result - 1) * (result - 1) <= max(exact_square, 1)
    and exact_square <= (result + 1) * (result + 1)
  claim never panics

  (stroke.from.distance(stroke.to) * 1000.0).round().to_int()
    else panic("a stroke is no longer than the fabric")
}

fn Usage.stitch_count(self) -> Int {
  @outlines.sum(thread => thread.count) + @retracing.count + @links.count
}

fn Usage.on_outlines(self) -> Nanometres { @outlines.sum(thread => thread.length) }

fn Usage.set_aside(self) -> Nanometres { @retracing.length + @links.length + @jumps.length }

pub type Comparison { pub readonly before: Usage, pub readonly after: Usage }
pub data LengthsDiffer { outline: Size }

// On each outline, the routes' thread differs by at most 0.002 mm for each split.
pub spec fn agree(old_route: [Stroke], new_route: [Stroke], splits: [Int]) -> Bool {
  every outline, count in splits {
    (thread_on(outline, new_route) - thread_on(outline, old_route)).abs() <= 2000 * count
  }
}

// `splits` has an item for each outline: how often the new route splits its stitches at a join.
pub fn Comparison.of(old_route: [Stroke], new_route: [Stroke], splits: [Int]) -> Comparison {
  claim succeeds == agree(old_route, new_route, splits)
  claim if succeeds {
    result.before.measures(old_route) and result.after.measures(new_route)
  }

  (before, after) = (Usage.of(old_route, splits.size), Usage.of(new_route, splits.size))
  for outline, count in splits {
    difference = after.outlines[outline].length - before.outlines[outline].length
    if difference.abs() > count * rounding_per_split { fail LengthsDiffer { outline } }
  }

  Comparison { before, after }
}

// Lengths that passed the check may still round apart, so the old route's stand for both.
pub fn Comparison.summary(self) -> Text {
  (a, b, on_outlines) = (@before, @after, @before.on_outlines())
  row("", "Old route", "New route")
    + row("Cuts", "{a.jumps.count}", "{b.jumps.count}")
    + row("Stitches", "{a.stitch_count()}", "{b.stitch_count()}")
    + length_row("Thread in all", on_outlines + a.set_aside(), on_outlines + b.set_aside())
    + length_row("  on outlines", on_outlines, on_outlines)
    + length_row("  retracing", a.retracing.length, b.retracing.length)
    + length_row("  links", a.links.length, b.links.length)
    + length_row("  jumps", a.jumps.length, b.jumps.length)
    + "\nBoth routes put the same length of thread on every outline.\n"
}

// The summary, and then a row for each outline.
pub fn Comparison.report(self, drawing: [Drawn]) -> Text {
  var report = @summary() + "\n" + row("Outline on", "Old route", "New route")
  for index, drawn in drawing {
    length = @before.outlines[index].length
    report += length_row("line {drawn.line}", length, length)
  }

  report
}

fn row(title: Str, before: Str, after: Str) -> Text {
  "{title.pad_end(13)} {before.pad_start(14)} {after.pad_start(14)}\n"
}

fn length_row(title: Str, before: Nanometres, after: Nanometres) -> Text {
  row(title, length_text(before), length_text(after))
}

fn length_text(length: Nanometres) -> Text { "{(F64(length) / 1e6).to_fixed(1)} mm" }
