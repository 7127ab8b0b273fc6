// Writes a machine route as a Tajima DST file. Its y runs up, where the design's runs down.
import ./machine_route { MachineRoute }
import ./place { Place, max_reach }

const header_size = 512
const label_size = 16

// The header has seven digits for the count of records, and the end is one of them.
pub const max_steps = 9_999_999 - 1

// Each record makes exactly its step's move, so the needle can't drift however many there are.
pub spec fn reads_back(file: [u8], route: MachineRoute) -> Bool {
  file.size == 512 + 3 * (route.steps.size + 1)
    and file[file.size - 3..] == [0x00, 0x00, 0xf3]
    and every at in 0..route.steps.size { holds_step(file, route, at) }
}

spec fn holds_step(file: [u8], route: MachineRoute, at: Int) -> Bool {
  (from, step, start) = (place_before(route, at), route.steps[at], 512 + 3 * at)
  (right, up) = (step.to.x - from.x, from.y - step.to.y)
  means(file[start], file[start + 1], file[start + 2], right, up, step.is_jump)
}

spec fn place_before(route: MachineRoute, at: Int) -> Place {
  if at == 0 { route.bounds.centre() } else { route.steps[at - 1].to }
}

// How a machine reads the three bytes of a record.
spec fn means(a: u8, b: u8, c: u8, right: Int, up: Int, is_jump: Bool) -> Bool {
  right
      == digit(a, 0x01, 0x02)
        + 3 * digit(b, 0x01, 0x02)
        + 9 * digit(a, 0x04, 0x08)
        + 27 * digit(b, 0x04, 0x08)
        + 81 * digit(c, 0x04, 0x08)
    and up
      == digit(a, 0x80, 0x40)
        + 3 * digit(b, 0x80, 0x40)
        + 9 * digit(a, 0x20, 0x10)
        + 27 * digit(b, 0x20, 0x10)
        + 81 * digit(c, 0x20, 0x10)
    and (c & 0xc3) == if is_jump { 0x83 } else { 0x03 }
}

spec fn digit(byte: u8, plus: u8, minus: u8) -> Int {
  Int((byte & plus) != 0) - Int((byte & minus) != 0)
}

// `name` is the file's own, without its folders.
pub fn encode(route: MachineRoute, name: [u8]) -> List<u8> {
  require route.steps.size <= max_steps
  claim reads_back(result, route)

  var file = header(route, name), needle = route.bounds.centre()
  for at, step in route.steps {
    invariant file.size == 512 + 3 * at and needle == place_before(route, at)

    file.extend(record(step.to.x - needle.x, needle.y - step.to.y, step.is_jump))
    needle = step.to
  }

  file.extend([0x00, 0x00, 0xf3])
  file
}

fn header(route: MachineRoute, name: [u8]) -> List<u8> {
  claim result.size == 512

  (low, high, centre) = (route.bounds.low, route.bounds.high, route.bounds.centre())
  last = route.steps.last()?.to else centre
  var fields = concat([
    "LA:",
    label(name),
    "\r",
    "ST:{aligned(route.steps.size + 1, 7)}\r",
    "CO:  0\r",
    "+X:{aligned(high.x - centre.x, 5)}\r",
    "-X:{aligned(centre.x - low.x, 5)}\r",
    "+Y:{aligned(centre.y - low.y, 5)}\r",
    "-Y:{aligned(high.y - centre.y, 5)}\r",
    "AX:{signed(last.x - centre.x)}\r",
    "AY:{signed(centre.y - last.y)}\r",
    "MX:+    0\r",
    "MY:+    0\r",
    "PD:******\r",
    "\u{1a}",
  ])

  fields.grow_to(header_size, ' ')
  fields
}

fn label(name: [u8]) -> List<u8> {
  var shown = name.first_items(label_size).map(byte => if byte is ' '..='~' { byte } else { '_' })
  shown.grow_to(label_size, ' ')
  shown
}

fn aligned(number: Int, width: Size) -> Text { "{number}".pad_start(width) }

fn signed(number: Int) -> Text {
  (if number < 0 { "-" } else { "+" }) + aligned(number.abs(), 5)
}

type Reach = Int where -max_reach <= it <= max_reach

fn record(right: Reach, up: Reach, is_jump: Bool) -> [u8; 3] {
  claim means(result[0], result[1], result[2], right, up, is_jump)

  flags: u8 = if is_jump { 0x83 } else { 0x03 }
  [
    bit(up, 1, 0x80, 0x40) | bit(up, 9, 0x20, 0x10) | bit(right, 9, 4, 8) | bit(right, 1, 1, 2),
    bit(up, 3, 0x80, 0x40) | bit(up, 27, 0x20, 0x10) | bit(right, 27, 4, 8) | bit(right, 3, 1, 2),
    flags | bit(up, 81, 0x20, 0x10) | bit(right, 81, 4, 8),
  ]
}

// A move is written in balanced ternary, so it adds each power of 3, subtracts it or does neither.
// Adding 121, which is 11111 in base 3, turns those digits into 2, 0 and 1.
fn bit(move: Reach, power: Int, to_add: u8, to_subtract: u8) -> u8 {
  require 0 < power

  match (move + max_reach) / power % 3 {
    2 => to_add
    0 => to_subtract
    else => 0
  }
}
