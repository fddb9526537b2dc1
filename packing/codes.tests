fn written(code: Code, number: Size) -> List<u8> {
  var writer = Writer.new()
  writer.put(code, number)
  bytes = writer.finish().bytes
  bytes[..bytes.size - 8]
}

test "the codes, worked by hand" {
  expect written(:count, 0) == [0b1]
  expect written(:count, 2) == [0b1_10]
  expect written(:count, 12) == [0b101_1000]
  expect written(:gap, 0) == [0b00_1]
  expect written(:gap, 12) == [0b101_11_1]
  expect written(:gap, 16) == [0b0001_00_10]

  expect [0, 1, 7, 1000].map(number => Code.count.bits(number)) == [1, 3, 7, 19]
  expect [0, 1, 7, 1000].map(number => Code.gap.bits(number)) == [3, 4, 6, 14]
}

test "numbers read back, and take the bits that were predicted" (numbers: List<(Code, Size)>) {
  var writer = Writer.new()
  for (code, number) in numbers { writer.put(code, number) }
  expect writer.position() == numbers.sum(((code, number)) => code.bits(number))

  stream = writer.finish()
  var cursor = stream.cursor(0)
  for (code, number) in numbers { expect cursor.next(code) == number }
}

test "every width reads back, from every bit of a byte" {
  code = each(Code.all)
  for width in 1..=56 {
    for number in [(1 << width) - 2, (1 << width) - 1, 1 << width] {
      for offset in 0..8 {
        var writer = Writer.new()
        writer.put_bits(-1, offset)
        writer.put(code, number)
        writer.put_bits(-1, 32)

        stream = writer.finish()
        var cursor = stream.cursor(offset)
        expect cursor.next(code) == number
        expect cursor.position == offset + code.bits(number)
        expect stream.number_at(offset, code) == number
      }
    }
  }
}

test "there's no number in zeros, past the end, or above 2^56" {
  code = each(Code.all)
  expect Writer.new().finish().number_at(0, code) is none
  expect Stream { bytes: List.filled(40, 0) }.number_at(0, code) is none

  whole = written(code, 1 << 56)
  for size in 0..whole.size {
    expect Stream { bytes: whole[..size] + [u8(0); 8] }.number_at(0, code) is none
  }

  for (width, tail) in [(56, 2), (56, -1), (57, 0), (59, 0), (63, 0)] {
    var writer = Writer.new()
    writer.put_bits(0, width >> code.plain_bits())
    writer.put_bits(2 * width + 1, 1 + code.plain_bits())
    writer.put_bits(tail, width)
    expect writer.finish().number_at(0, code) is none
  }
}

test "nearer nodes have lower ranks" {
  expect [2, 1, 3, 0, 4, 5, 6].map(node => rank_near(2, node)) == [0, 1, 2, 3, 4, 5, 6]
}
