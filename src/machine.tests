// Reads a DST file as a machine would, from the format's description. It calls none of the
// program's code.

// What each bit adds to x and to y, in each of a record's bytes, from high bit to low.
const bit_moves: List<List<(Int, Int)>> = [
  [(0, 1), (0, -1), (0, 9), (0, -9), (-9, 0), (9, 0), (-1, 0), (1, 0)],
  [(0, 3), (0, -3), (0, 27), (0, -27), (-27, 0), (27, 0), (-3, 0), (3, 0)],
  [(0, 0), (0, 0), (0, 81), (0, -81), (-81, 0), (81, 0), (0, 0), (0, 0)],
]

// In tenths of a millimetre, with y running up.
pub data Record { x: Int, y: Int, is_jump: Bool }

pub fn read_record(bytes: [u8]) -> Record {
  expect (bytes[2] & 0x43) == 0x03

  var moves = List<(Int, Int)>()
  for at, row in bit_moves {
    for bit, move in row {
      if move != (0, 0) and (bytes[at] & (0x80 >> bit)) != 0 { moves.push(move) }
    }
  }

  expect not moves.any(((x, y)) => moves.has((-x, -y)))
  Record { x: moves.sum(move => move.0), y: moves.sum(move => move.1), is_jump: bytes[2] >= 0x80 }
}

// Where the needle is after each record, measured from the hoop's centre.
pub fn follow(file: [u8]) -> List<Record> {
  expect file.size % 3 == 512 % 3 and file.ends_with([0x00, 0x00, 0xf3])

  var needle = Record { x: 0, y: 0, is_jump: false }, path = List<Record>()
  for bytes in file[512..file.size - 3].chunks(3) {
    move = read_record(bytes)
    needle = Record { x: needle.x + move.x, y: needle.y + move.y, is_jump: move.is_jump }
    path.push(needle)
  }

  path
}

// A piece of thread between two trims, and the number of jumps that led to it.
pub data Thread { jump_count: Int, stitches: List<Record> }

pub fn threads(path: [Record]) -> List<Thread> {
  var found = List<Thread>(), jump_count = 0
  for records in path.chunks_by(record => record.is_jump) {
    if records[0].is_jump {
      jump_count = records.size
    } else {
      expect jump_count >= 3
      found.push(Thread { jump_count, stitches: records })
    }
  }

  found
}

// The first stitch sinks the needle. The next four are a lock, and so are the last four.
pub fn Thread.count_stitches_under(self, tenths: Int) -> Int {
  var count = 0
  for at in 5..@stitches.size - 4 {
    (from, to) = (@stitches[at - 1], @stitches[at])
    if F64(to.x - from.x).hypot(F64(to.y - from.y)) < F64(tenths) { count += 1 }
  }

  count
}
