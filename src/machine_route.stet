// Turns the stitch list into the steps that a machine's needle takes in its hoop.
import ./geometry { Point }
import ./hoop { Bounds, HoopSize }
import ./machine_rules as rules { lock_stitches }
import ./place { Place, max_reach }
import ./shape { ShortestStitch }
import ./strokes { Stroke }

// This many jumps in a row make the machine trim the thread.
const jumps_to_trim = 3

pub data Step { to: Place, is_jump: Bool }

// The needle starts at the centre of the bounds, which is the centre of the hoop.
pub type MachineRoute {
  pub readonly bounds: Bounds,
  pub readonly steps: List<Step>,
  left_out: Int,
  shortest: ShortestStitch,
  pub readonly short_count: Size,  // the stitches that move less than `shortest`, apart from locks
}
  claim breaks_no_thread(@steps)

// The needle arrives by a jump, and each stitch either stays where it is or goes 0.3 mm or more.
spec fn breaks_no_thread(steps: [Step]) -> Bool {
  every at, step in steps {
    step.is_jump
      or (at > 0
        and (steps[at - 1].to == step.to
          or rules.are_apart(steps[at - 1].to, step.to, rules.least_stitch)))
  }
}

// Every step moves at least `shortest`, but for the jumps, the stitch that sinks the needle and the
// stitches of each lock.
pub spec fn are_spaced_between_locks(steps: [Step], shortest: Int) -> Bool {
  // A shape opens with the stitch that sinks the needle and a lock, and closes with another lock.
  (opening, closing) = (1 + lock_stitches, lock_stitches)
  every at in opening..steps.size - closing {
    rules.are_apart(steps[at - 1].to, steps[at].to, shortest)
      or any near in at - opening..=at + closing { steps[near].is_jump }
  }
}

pub type Refusal =
  | too_small(Size)  // the index of the shape's first outline
  | too_large(Bounds)
  | too_many_steps

pub fn MachineRoute.plan(
  route: [Stroke],
  size: HoopSize,
  max_steps: Size,
  shortest: ShortestStitch,
) -> MachineRoute {
  claim if succeeds {
    every step in result.steps { rules.is_in_hoop(step.to, result.bounds.centre(), size) }
  }

  claim if succeeds and result.short_count == 0 { are_spaced_between_locks(result.steps, shortest) }

  var shapes = List<List<Place>>(), left_out = 0
  for uncut in route.split_where(stroke => stroke.purpose is :jump) {
    invariant every places in shapes { rules.are_spaced(places, rules.least_stitch) }

    points = points_of(uncut)
    kept = shape.keep_places(points, shortest)
    if kept.size < 2 { fail Refusal.too_small(first_outline(uncut)) }

    left_out += points.size - kept.size
    shapes.push(kept)
  }

  bounds = Bounds.around(shapes)
  if not size.fits(bounds) { fail Refusal.too_large(bounds) }

  var steps = List<Step>(), short_count: Size = 0
  for kept in shapes {
    // The needle stays in the design's box, which fits the hoop.
    invariant every step in steps { rules.is_between(step.to, bounds.low, bounds.high) }

    // Each shape's stitches are counted before its locks are added, so only locks go uncounted.
    invariant if short_count == 0 { are_spaced_between_locks(steps, shortest) }

    needle = steps.last()?.to else bounds.centre()
    unlocked = shape.split_long_stitches(kept)
    short_count += shape.count_short_stitches(unlocked, shortest)
    locked = shape.lock_ends(unlocked)
    spec before = steps
    add_shape(edit steps, needle, locked)
    proof only_locks_are_added(before, steps, locked, shortest)
    if steps.size > max_steps { fail Refusal.too_many_steps }
  }

  MachineRoute { bounds, steps, left_out, shortest, short_count }
}

fn points_of(uncut: [Stroke]) -> List<Point> { [uncut[0].from] + uncut.map(stroke => stroke.to) }

fn first_outline(uncut: [Stroke]) -> Size {
  uncut.filter_map(stroke => if stroke.purpose is :sew(outline) { outline } else { none }).min()
    else panic("every shape sews something")
}

// What's added is one jump or more, and then a step to each of the places.
spec fn adds_shape(before: [Step], after: [Step], places: [Place]) -> Bool {
  sink = after.size - places.size
  before.is_prefix_of(after)
    and before.size < sink
    and every at in before.size..sink { after[at].is_jump }
    and every at in sink..after.size { after[at].to == places[at - sink] }
}

proof fn only_locks_are_added(before: [Step], after: [Step], places: [Place], shortest: Int) {
  require adds_shape(before, after, places)
  require places.size >= 2 * lock_stitches
  claim if are_spaced_between_locks(before, shortest)
      and rules.are_spaced(places[lock_stitches..places.size - lock_stitches], shortest) {
    are_spaced_between_locks(after, shortest)
  }

  // Every step of the last shape's lock and this one's is near one of these two jumps.
  prove after[before.size].is_jump and after[after.size - places.size - 1].is_jump
}

// The jumps end at the first of the places, so the first stitch only sinks the needle.
fn add_shape(edit steps: List<Step>, needle: Place, places: [Place]) {
  claim every step in steps {
    (old steps).has(step) or rules.is_between(step.to, needle, places[0]) or places.has(step.to)
  }

  claim if breaks_no_thread(old steps) and rules.are_spaced(places, rules.least_stitch) {
    breaks_no_thread(steps)
  }

  claim adds_shape(old steps, steps, places)

  jump_count = max(needle.reach_to(places[0]).ceil_div(max_reach), jumps_to_trim)
  for done in 0..jump_count {
    invariant if done == jump_count { steps.last()?.to == places[0] }

    steps.push(Step { to: needle.toward(places[0], done + 1, jump_count), is_jump: true })
  }

  for place in places { steps.push(Step { to: place, is_jump: false }) }
}

pub fn MachineRoute.summary(self) -> Text {
  stitch_count = @steps.count(step => not step.is_jump)
  line = "Machine file: {@bounds.size_text()}, stitches {stitch_count}, left out {@left_out}\n"
  if @short_count == 0 { return line }
  line + "Stitches under {place.tenths_text(@shortest)} mm: {@short_count}\n"
}
