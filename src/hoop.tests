import ./sketch { places }

test "a hoop is a width and a height in whole millimetres, from 10 to 1000" {
  expect HoopSize.read("130x180") == HoopSize { width: 130, height: 180 }
  expect HoopSize.read("1000x10")?.text() == "1000x10"
  expect HoopSize.read(each("9x10", "10x9", "1001x10", "10x1001", "99999999999999999999x10"))
    is none
  expect HoopSize.read(each("", "x", "130", "130x", "x180", "130x180x10", "130.0x180")) is none
  expect HoopSize.read(each("+130x180", "130x-180", "130 x 180", "130X180")) is none
}

test "the box goes round every shape, and its middle is rounded toward the larger x and y" {
  bounds = Bounds.around([places([(0, -5), (-1001, -6)]), places([(-3, -8), (-4, -7)])])
  expect bounds.size_text() == "100.1 x 0.3 mm"
  expect bounds.centre() == Place { x: -500, y: -6 }
}

test "an exact fit passes, and the design isn't turned to fit" {
  size = HoopSize { width: 10, height: 20 }
  expect size.fits(Bounds.around([places([(-1, 7), (99, 207)])]))
  expect not size.fits(Bounds.around([places([(0, 0), each((101, 0), (0, 201), (200, 100))])]))
}
