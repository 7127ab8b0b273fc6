// Turns the stitch list into the steps that a machine's needle takes in its hoop.
import ./geometry { Point }
import ./hoop { Bounds, HoopSize, Millimetres }
import ./machine_rules as rules
import ./place { Place, max_reach }
import ./shape { ShortestStitch }
import ./strokes { Stroke }

// This many jumps in a row make the machine trim the thread.
const jumps_to_trim = 3

pub data Step { to: Place, is_jump: Bool }

// The needle starts at the centre of the bounds, which is the centre of the hoop.
pub type MachineRoute {
  pub readonly bounds: Bounds,
  pub readonly steps: List<Step>,
  left_out: Int,
  shortest: ShortestStitch,
  short_count: Int,  // the stitches that move less than `shortest`, apart from locks
}
  claim breaks_no_thread(@steps)

// The needle arrives by a jump, and each stitch either stays where it is or goes 0.3 mm or more.
spec fn breaks_no_thread(steps: [Step]) -> Bool {
  every at, step in steps {
    step.is_jump
      or (at > 0
        and (steps[at - 1].to == step.to or rules.is_long_enough(steps[at - 1].to, step.to)))
  }
}

pub type Refusal =
  | too_small(Size)  // the index of the shape's first outline
  | too_large(Bounds)
  | too_many_steps

pub fn MachineRoute.plan(
  route: [Stroke],
  size: HoopSize,
  max_steps: Size,
  shortest: ShortestStitch = shape.least_stitch,
) -> MachineRoute {
  claim if succeeds {
    every step in result.steps { rules.is_in_hoop(step.to, result.bounds.centre(), size) }
  }

  var shapes = List<List<Place>>(), left_out = 0
  for uncut in route.split_where(stroke => stroke.purpose is :jump) {
    invariant every places in shapes { rules.has_no_short_stitch(places) }

    points = points_of(uncut)
    kept = shape.keep_places(points, shortest)
    if kept.size < 2 { fail Refusal.too_small(first_outline(uncut)) }

    left_out += points.size - kept.size
    shapes.push(kept)
  }

  bounds = Bounds.around(shapes)
  if not size.fits(bounds) { fail Refusal.too_large(bounds) }

  var steps = List<Step>(), short_count = 0
  for kept in shapes {
    invariant every step in steps { rules.is_between(step.to, bounds.low, bounds.high) }

    needle = steps.last()?.to else bounds.centre()
    unlocked = shape.split_long_stitches(kept)
    short_count += shape.count_short_stitches(unlocked, shortest)
    add_shape(edit steps, needle, shape.lock_ends(unlocked))
    if steps.size > max_steps { fail Refusal.too_many_steps }
  }

  MachineRoute { bounds, steps, left_out, shortest, short_count }
}

fn points_of(uncut: [Stroke]) -> List<Point> { [uncut[0].from] + uncut.map(stroke => stroke.to) }

fn first_outline(uncut: [Stroke]) -> Size {
  uncut.filter_map(stroke => if stroke.purpose is :sew(outline) { outline } else { none }).min()
    else panic("every shape sews something")
}

// The jumps end at the first of the places, so the first stitch only sinks the needle.
fn add_shape(edit steps: List<Step>, needle: Place, places: [Place]) {
  claim every step in steps {
    (old steps).has(step) or rules.is_between(step.to, needle, places[0]) or places.has(step.to)
  }

  claim if breaks_no_thread(old steps) and rules.has_no_short_stitch(places) {
    breaks_no_thread(steps)
  }

  jump_count = max(needle.reach_to(places[0]).ceil_div(max_reach), jumps_to_trim)
  for done in 0..jump_count {
    invariant if done == jump_count { steps.last()?.to == places[0] }

    steps.push(Step { to: needle.toward(places[0], done + 1, jump_count), is_jump: true })
  }

  for at, place in places {
    invariant steps.last()?.to == places[max(at - 1, 0)]

    steps.push(Step { to: place, is_jump: false })
  }
}

pub fn MachineRoute.summary(self) -> Text {
  stitch_count = @steps.count(step => not step.is_jump)
  line = "Machine file: {@bounds.size_text()}, stitches {stitch_count}, left out {@left_out}\n"
  if @short_count == 0 { return line }
  line + "Stitches under {Millimetres.units(@shortest)} mm: {@short_count}\n"
}
