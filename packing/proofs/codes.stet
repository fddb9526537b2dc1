// Why a number reads back from the bits that were written for it.

part of codes

spec fn is_set(writer: low_bits.Writer, at: Int) -> Bool {
  low_bits.written_bit(writer.out, writer.out.size, writer.buffer, at) == 1
}

spec fn has_bits(bytes: [u8], position: Int, bits: [Bool]) -> Bool {
  bytes.size <= Size.max_items()
    and 0 <= position
    and position + bits.size + 64 <= 8 * bytes.size
    and every at in 0..bits.size { bits[at] == (low_bits.bit_at(bytes, position + at) == 1) }
}

// low_bits says what it wrote as a number, and this module as a list of bits.
proof fn number_has_bits(writer: low_bits.Writer, position: Int, word: u64, width: Int) {
  require 0 <= width <= 32, writer.number_at(position, width) == word & low_mask(width)
  decreases width
  claim every at in 0..width { is_set(writer, position + at) == has_bit(word, at) }

  if width > 0 {
    prove word & low_mask(width) == (word & 1) + 2 * ((word >> 1) & low_mask(width - 1)) by bits
    number_has_bits(writer, position + 1, word >> 1, width - 1)
  }
}

proof fn halves_join(value: Int, width: Int) {
  require 32 <= width <= 64
  claim lowest_bits(u64.wrap(value), width)
    == lowest_bits(u64.wrap(value), 32) + lowest_bits(u64.wrap(value >> 32), width - 32)

  prove every at in 32..64 {
    has_bit(u64.wrap(value), at) == has_bit(u64.wrap(value >> 32), at - 32)
  } by bits
}

// A peek has any bits that were written within 57 of its start.
proof fn peek_finds(bytes: [u8], position: Int, skip: Int, word: u64, width: Int) {
  require 0 <= position, 0 <= skip, 0 <= width, skip + width <= 57
  require has_bits(bytes, position + skip, lowest_bits(word, width))
  claim (peek(bytes, position) >> skip) & low_mask(width) == word & low_mask(width)

  low_bits.shifted_load_matches(bytes, position)
  low_bits.right_shift_matches(peek(bytes, position), bytes, position, 64 - position % 8, skip)
  same_lowest_bits(peek(bytes, position) >> skip, word, width)
}

proof fn same_lowest_bits(a: u64, b: u64, width: Int) {
  require 0 <= width <= 57, every at in 0..width { has_bit(a, at) == has_bit(b, at) }
  claim a & low_mask(width) == b & low_mask(width)
}

proof fn bits_split(bytes: [u8], position: Int, first: [Bool], rest: [Bool]) {
  require has_bits(bytes, position, first + rest)
  claim has_bits(bytes, position, first), has_bits(bytes, position + first.size, rest)
}

proof fn first_field_splits_off(bytes: [u8], position: Int, fields: [Field]) {
  require fields.size > 0, has_bits(bytes, position, encoded(fields))
  claim has_bits(bytes, position, fields[0].encoding())
  claim has_bits(bytes, position + fields[0].encoding().size, encoded(fields[1..]))

  prove encoded(fields) == fields[0].encoding() + encoded(fields[1..])

  bits_split(bytes, position, fields[0].encoding(), encoded(fields[1..]))
}

proof fn head_reads_back(code: Code, width: Int, word: u64) {
  spec zeros = width >> code.plain_bits()

  require 0 <= width <= 56
  require word & low_mask(code.head_bits(zeros))
    == code.head(width) & low_mask(code.head_bits(zeros))

  claim word.trailing_zeros() == zeros by bits
  claim code.width_at(word, zeros) == width by bits
}

proof fn tail_reads_back(number: Size, word: u64) {
  spec width = tail_width(number)

  require word & low_mask(width) == u64(number + 1) & low_mask(width)

  claim (word & low_mask(width)) + low_mask(width) == number by bits
}

// This follows the steps of Cursor.next.
proof fn code_reads_back(bytes: [u8], position: Int, code: Code, number: Size) {
  spec width = tail_width(number)
  spec zeros = width >> code.plain_bits()
  spec head_bits = code.head_bits(zeros)
  spec word = peek(bytes, position)

  require has_bits(bytes, position, code.encoding(number))

  claim word.trailing_zeros() == zeros, code.width_at(word, zeros) == width
  claim (peek(bytes, position + head_bits) & low_mask(width)) + low_mask(width) == number
  claim if width < short_width {
    ((word >> head_bits) & low_mask(width)) + low_mask(width) == number
  }

  peek_finds(bytes, position, 0, code.head(width), head_bits)
  head_reads_back(code, width, word)
  peek_finds(bytes, position + head_bits, 0, u64(number + 1), width)
  tail_reads_back(number, peek(bytes, position + head_bits))
  if width < short_width {
    peek_finds(bytes, position, head_bits, u64(number + 1), width)
  }
}

pub proof fn fields_are_short(fields: [Field]) {
  claim encoded(fields).size <= 113 * fields.size

  if fields.last() is some(last) { fields_are_short(fields[..fields.size - 1]) }
}

pub proof fn encodings_join(first: [Field], rest: [Field]) {
  claim encoded(first + rest) == encoded(first) + encoded(rest)
  claim if first.size == 1 { encoded(first) == first[0].encoding() }
  claim if first.size == 2 { encoded(first) == first[0].encoding() + first[1].encoding() }
}

pub proof fn one_more_field(fields: [Field], at: Int) {
  require 0 <= at < fields.size
  claim encoded(fields[..at + 1]) == encoded(fields[..at]) + fields[at].encoding()
  claim encoded(fields[..at]).size <= encoded(fields).size

  encodings_join(fields[..at], [fields[at]])
  encodings_join([fields[at]], [])
  encodings_join(fields[..at], fields[at..])
}

// ## Bits that came from outside

proof fn byte_has_bits(bytes: [u8], index: Int) {
  require 0 <= index < bytes.size
  claim every at in 0..8 {
    has_bit(u64.wrap(Int(bytes[index])), at) == (low_bits.bit_at(bytes, 8 * index + at) == 1)
  }
}

// The stream has the bits that a peek at it gives.
proof fn peek_is_true(bytes: [u8], position: Int, word: u64, width: Int) {
  require 0 <= width <= 57, has_bits(bytes, position, []), has_bits(bytes, position + width, [])
  require peek(bytes, position) & low_mask(width) == word & low_mask(width)
  claim has_bits(bytes, position, lowest_bits(word, width))

  low_bits.shifted_load_matches(bytes, position)
}

proof fn head_is_written(code: Code, word: u64, zeros: Int, width: Int) {
  require zeros == word.trailing_zeros(), zeros <= 56 >> code.plain_bits()
  require width == code.width_at(word, zeros), 0 <= width <= 56

  claim width >> code.plain_bits() == zeros by bits
  claim word & low_mask(code.head_bits(zeros))
    == code.head(width) & low_mask(code.head_bits(zeros)) by bits
}

proof fn tail_is_written(number: Size, word: u64, width: Int) {
  require 0 <= width <= 56, number == (word & low_mask(width)) + low_mask(width)

  claim tail_width(number) == width by bits
  claim word & low_mask(width) == u64(number + 1) & low_mask(width) by bits
}

// This follows the steps of Stream.number_at.
proof fn number_is_written(bytes: [u8], position: Int, code: Code, number: Size) {
  spec word = peek(bytes, position)
  spec zeros = word.trailing_zeros()
  spec width = code.width_at(word, zeros)
  spec tail_at = position + code.head_bits(zeros)

  require has_bits(bytes, position, []), zeros <= 56 >> code.plain_bits(), 0 <= width <= 56
  require has_bits(bytes, tail_at + width, [])
  require number == (peek(bytes, tail_at) & low_mask(width)) + low_mask(width)

  claim has_bits(bytes, position, code.encoding(number))

  head_is_written(code, word, zeros, width)
  tail_is_written(number, peek(bytes, tail_at), width)
  peek_is_true(bytes, position, code.head(width), code.head_bits(zeros))
  peek_is_true(bytes, tail_at, u64(number + 1), width)
}

pub proof fn holds_join(stream: Stream, position: Int, first: [Bool], rest: [Bool]) {
  require stream.holds(position, first), stream.holds(position + first.size, rest)
  claim stream.holds(position, first + rest)
}

pub proof fn spans_one(stream: Stream, start: Int, code: Code, number: Size) {
  require stream.holds(start, code.encoding(number))
  claim stream.spans(start, start + code.bits(number), [Field { code, number }])
}

pub proof fn spans_join(
  stream: Stream,
  start: Int,
  middle: Int,
  end: Int,
  first: [Field],
  rest: [Field],
) {
  require stream.spans(start, middle, first), stream.spans(middle, end, rest)
  claim stream.spans(start, end, first + rest)

  encodings_join(first, rest)
}

pub proof fn end_is_exact(stream: Stream, bits: [Bool]) {
  require stream.holds(0, bits)
  claim stream.ends_at(bits.size) == stream.is_exactly(bits)

  unfold spells(stream.written(), bits)
  if bits.size % 8 != 0 {
    byte_has_bits(stream.bytes, bits.size / 8)
    top_is_clear(stream.bytes[bits.size / 8], bits.size % 8)
  }
}

proof fn top_is_clear(byte: u8, used: Int) {
  require 0 < used < 8
  claim (byte >> used == 0)
    == every at in 0..8 { at < used or not has_bit(u64.wrap(Int(byte)), at) } by bits
}

pub proof fn exact_is_held(stream: Stream, bits: [Bool]) {
  require stream.holds(0, []), stream.is_exactly(bits)
  claim stream.holds(0, bits)
}

// There's only one way to spell some bits.
pub proof fn spelling_is_unique(a: [u8], b: [u8], bits: [Bool]) {
  require spells(a, bits), spells(b, bits)
  claim a == b

  prove every index in 0..a.size { a[index] == b[index] } by {
    byte_has_bits(a, index)
    same_byte(a[index], b[index])
  }
}

proof fn same_byte(a: u8, b: u8) {
  require every at in 0..8 {
    has_bit(u64.wrap(Int(a)), at) == has_bit(u64.wrap(Int(b)), at)
  }

  claim a == b by bits
}

pub proof fn fields_split(stream: Stream, start: Int, first: [Field], rest: [Field]) {
  require stream.holds(start, encoded(first + rest))
  claim stream.holds(start, encoded(first))
  claim stream.holds(start + encoded(first).size, encoded(rest))
  claim stream.spans(start, start + encoded(first).size, first)

  encodings_join(first, rest)
}

pub proof fn first_is_read(stream: Stream, position: Int, fields: [Field]) {
  require fields.size > 0, 0 <= fields[0].number <= 1 << 56
  require stream.holds(position, encoded(fields))
  claim stream.number_at(position, fields[0].code) == Size(fields[0].number)
  claim stream.holds(position + fields[0].code.bits(Size(fields[0].number)), encoded(fields[1..]))

  first_field_splits_off(stream.bytes, position, fields)
}
