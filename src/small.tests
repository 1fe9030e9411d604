import ./pattern { Orientation }
import ./samples { drawn, packed }

fn key(pattern: Pattern) -> Key? { key_of(Frame.of(packed(pattern))) }

test "a key is the least of a shape's eight pictures" (bits: u64, sparser: u64, shift: u8) {
  pattern = samples.from_bits(((bits & sparser) | (u64(1) << 63)) >> (shift % 64))
  pictures = Orientation.all.map(way => {
    var picture: u64 = 0
    for cell in pattern.oriented(way).at_origin().cells {
      picture |= u64(1) << (8 * cell.y + cell.x)
    }

    picture
  })

  expect key(pattern) == pictures.min()
}

test "a shape has a key up to 8 cells each way" {
  length = each(8, 9)
  line = drawn("o".repeat(length)).oriented(each(:unchanged, :quarter_turn))
  expect (key(line) is none) == (length == 9)
}

test "a memory may forget a key, but never makes one up" {
  var memory = Memory()
  for n in 1..100_000 {
    memory.add(u64(2 * n))
    expect memory.has(u64(2 * n)) and not memory.has(u64(2 * n - 1))
  }
}
