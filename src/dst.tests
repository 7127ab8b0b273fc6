import ./hoop { HoopSize }
import ./machine { Record }
import ./sketch

fn file_for(pairs: List<(Int, Int)>) -> List<u8> {
  size = HoopSize { width: 100, height: 100 }
  encode(MachineRoute.plan(sketch.route_through([pairs]), size, max_steps, 3), "rose.dst")
}

expect record(25, 0, false) == [0x01, 0x06, 0x03]
expect record(0, 0, true) == [0x00, 0x00, 0x83]
expect record(-121, 121, true) == [0xaa, 0xaa, 0xab]

test "every move reads back" {
  for x in -121..=121 {
    for y in -121..=121 {
      is_jump = (x + y) % 2 == 0
      expect machine.read_record(record(x, y, is_jump)) == Record { x, y, is_jump }
    }
  }
}

test "the header gives the count, the reach and the last place, with y running up" {
  file = file_for([(0, 0), (10_100, 0), (10_100, 2500)])
  fields = "LA:rose.dst        \rST:     15\rCO:  0\r+X:   50\r-X:   51\r+Y:   13\r-Y:   12\r"
    + "AX:+   50\rAY:-   12\rMX:+    0\rMY:+    0\rPD:******\r\u{1a}"

  expect file[..512] == fields.pad_end(512).bytes and file.size == 512 + 3 * 15
  expect file_for([(4000, 0), (0, 0)]).contains("\rAX:-   20\rAY:+    0\r")
}

test "a line that's drawn right and then down the page is sewn that way" {
  path = machine.follow(file_for([(0, 0), (6000, 0), (6000, 1200)]))
  expect path.map(at => at.x) == [-10, -20, -30, -30, -20, -30, -20, -30, 30, 30, 30, 30, 30, 30]
  expect path.map(at => at.y) == [2, 4, 6, 6, 6, 6, 6, 6, 6, -6, 4, -6, 4, -6]
  expect path.map(at => at.is_jump) == List.filled_by(14, at => at < 3)
}

test "the label has 16 bytes of printable ASCII" {
  (name, shown) = each(
    ("", "                "),
    ("sixteen byte.dst", "sixteen byte.dst"),
    ("seventeen byt.dst", "seventeen byt.ds"),
    ("ros\u{e9}\r\u{1a}\u{1f}\u{7f}~.dst", "ros______~.dst  "),
    ("fifteen letters\u{e9}", "fifteen letters_"),
  )

  expect label(name) == shown.bytes
}
