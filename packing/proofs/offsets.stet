// Why an offset reads back from its low part and its mark.

part of offsets

spec fn never_falls(all: [Int], most: Int) -> Bool {
  (every offset in all { 0 <= offset <= most }) and every later in 0..all.size {
    every at in 0..later { all[at] <= all[later] }
  }
}

spec fn before(all: [Int], index: Int) -> Int {
  if 0 < index <= all.size { all[index - 1] } else { 0 }
}

spec fn steps_of(all: [Int]) -> [Field] {
  opaque

  claim result.size == all.size
  claim every at in 0..all.size {
    result[at] == Field { code: :gap, number: all[at] - before(all, at) }
  }

  range_list(0, all.size).map(at => Field { code: :gap, number: all[at] - before(all, at) })
}

// ## The low parts

spec fn low_part(offset: Int, low_width: Int) -> [Bool] {
  codes.lowest_bits(u64.of(offset) else 0, low_width)
}

spec fn lows_of(all: [Int], low_width: Int) -> [Bool] {
  all.flat_map(offset => low_part(offset, low_width))
}

proof fn lows_have_one_width(all: [Int], low_width: Int) {
  require low_width >= 0
  claim lows_of(all, low_width).size == all.size * low_width

  if all.size > 0 { lows_have_one_width(all[..all.size - 1], low_width) }
}

proof fn low_part_is_held(lows: Stream, all: [Int], low_width: Int, index: Int) {
  require low_width >= 0, 0 <= index < all.size, lows.holds(0, lows_of(all, low_width))
  claim lows.holds(index * low_width, low_part(all[index], low_width))

  lows_have_one_width(all[..index], low_width)
}

proof fn parts_join(offset: Int, low_width: Int) {
  require 0 <= offset <= 1 << 56, 0 <= low_width <= 56
  claim ((offset >> low_width) << low_width) | Int(u64(offset) & codes.low_mask(low_width))
    == offset
}

// ## The marks

// The position of each offset's mark.
spec fn marks_of(all: [Int], low_width: Int) -> [Int] {
  opaque

  require 0 <= low_width <= 56
  claim result.size == all.size
  claim every at in 0..all.size { result[at] == at + (all[at] >> low_width) }

  range_list(0, all.size).map(at => at + (all[at] >> low_width))
}

proof fn marks_rise(all: [Int], most: Int, low_width: Int) {
  spec positions = marks_of(all, low_width)

  require 0 <= low_width <= 56, most <= 1 << 56, never_falls(all, most)

  claim is_rising(positions)

  claim every at in 0..all.size { 0 <= positions[at] < all.size + (most >> low_width) }
}

// The words have a 1 at each of these positions, and nowhere else.
spec fn has_marks(marks: [u64], positions: [Int]) -> Bool {
  (every mark in positions { 0 <= mark < 64 * marks.size }) and every at in 0..marks.size {
    every bit in 0..64 { has_bit(marks[at], bit) == positions.has(64 * at + bit) }
  }
}

spec fn has_samples(samples: [Int], positions: [Int]) -> Bool {
  samples.size == (positions.size + sample_spacing - 1) / sample_spacing
    and every at in 0..samples.size { samples[at] == positions[at * sample_spacing] }
}

proof fn one_more_mark(marks: [u64], positions: [Int], mark: Int) {
  require has_marks(marks, positions), 0 <= mark < 64 * marks.size
  claim has_marks(
    marks.with_item_at(mark >> 6, marks[mark >> 6] | (u64(1) <<% (mark & 63))),
    positions + [mark],
  )
}

// The word has the marks from `start` up to the next multiple of 64, and no others.
spec fn has_marks_from(word: u64, positions: [Int], start: Int) -> Bool {
  every bit in 0..64 {
    has_bit(word, bit) == (bit >= start % 64 and positions.has(64 * (start / 64) + bit))
  }
}

// How many of a word's lowest bits are 1s.
spec fn ones_below(word: u64, bit: Int) -> Int {
  if bit <= 0 {
    0
  } else if bit >= 64 {
    word.count_ones()
  } else {
    (word & codes.low_mask(bit)).count_ones()
  }
}

proof fn one_more_bit(word: u64, bit: Int) {
  require 0 <= bit < 64
  claim ones_below(word, bit + 1) == ones_below(word, bit) + Int(has_bit(word, bit)) by bits
}

proof fn ones_are_marks(word: u64, positions: [Int], start: Int, bit: Int) {
  spec end = 64 * (start / 64) + bit

  require is_rising(positions), has_marks_from(word, positions, start), start >= 0, 0 <= bit <= 64
  decreases bit

  claim ones_below(word, bit) == below(positions, max(start, end)) - below(positions, start)

  if bit > 0 {
    ones_are_marks(word, positions, start, bit - 1)
    one_more_bit(word, bit - 1)
    rising.below_the_next(positions, end - 1)
  }
}

proof fn word_is_passed(word: u64, positions: [Int], start: Int, index: Int) {
  spec end = 64 * (start / 64) + 64

  require is_rising(positions), has_marks_from(word, positions, start), start >= 0
  require 0 <= index < positions.size, word.count_ones() <= index - below(positions, start)

  claim below(positions, end) == below(positions, start) + word.count_ones()
  claim end <= positions[index]

  ones_are_marks(word, positions, start, 64)
  rising.below_is_a_position(positions, end)
}

proof fn mark_is_found(word: u64, positions: [Int], start: Int, index: Int, bit: Int) {
  require is_rising(positions), has_marks_from(word, positions, start), start >= 0
  require 0 <= index < positions.size, 0 <= bit < 64, has_bit(word, bit)
  require ones_below(word, bit) == index - below(positions, start)
  claim positions[index] == 64 * (start / 64) + bit

  ones_are_marks(word, positions, start, bit)
  rising.below_the_next(positions, 64 * (start / 64) + bit)
}

// ## The blocks

spec fn has_totals(totals: [Int], positions: [Int]) -> Bool {
  every block in 0..totals.size { totals[block] == below(positions, (block + 1) * block_bits) }
}

// Each block that ends between two marks has the same total.
proof fn blocks_end_before(positions: [Int], index: Int) {
  require is_rising(positions), 0 <= index < positions.size, before(positions, index) >= 0
  claim every block in before(positions, index) / block_bits..positions[index] / block_bits {
    below(positions, (block + 1) * block_bits) == index
  }
}

proof fn totals_find_block(totals: [Int], positions: [Int], index: Int) {
  require is_rising(positions), has_totals(totals, positions), 0 <= index < positions.size
  claim every block in 0..totals.size {
    (index < totals[block]) == (positions[index] < (block + 1) * block_bits)
  } by {
    rising.below_is_a_position(positions, (block + 1) * block_bits)
  }
}

// ## Finding a 1 in a word

proof fn ones_in_byte(word: u64, shift: Int, bit: Int) {
  spec byte = u64(u8.wrap(word >> shift))

  require 0 <= shift <= 56, 0 <= bit <= 8
  decreases bit

  claim ones_below(word, shift + bit) == ones_below(word, shift) + ones_below(byte, bit)
  claim if bit < 8 { has_bit(word, shift + bit) == has_bit(byte, bit) } by bits

  if bit > 0 {
    ones_in_byte(word, shift, bit - 1)
    one_more_bit(word, shift + bit - 1)
    one_more_bit(byte, bit - 1)
  }
}

proof fn adding_flags_bytes(totals: u64, added: u64) {
  spec flags = (totals +% added *% each_byte) & (0x80 * each_byte)

  require added < 128, every byte in 0..8 { byte_of(totals, byte) <= 64 }

  claim every byte in 0..8 {
    has_bit(flags, 8 * byte + 7) == (byte_of(totals, byte) + added >= 128)
  } by bits
}

proof fn first_flag(word: u64) {
  spec flags = word & (0x80 * each_byte)
  spec first = flags.trailing_zeros()

  require has_bit(flags, 63)

  claim 7 <= first <= 63, first & 7 == 7 by bits
  claim has_bit(flags, first), not has_bit(flags, first - 8) by bits
}

proof fn byte_before(word: u64, byte: Int) {
  require 0 <= byte < 8
  claim u8.wrap((word <<% 8) >> (8 * byte)) == if byte == 0 { 0 } else { byte_of(word, byte - 1) }
}

proof fn first_byte_past(totals: u64, skip: Int) {
  spec is_past = (totals +% u64(127 - skip) *% each_byte) & (0x80 * each_byte)
  spec shift = is_past.trailing_zeros() - 7
  spec skipped = u8.wrap((totals <<% 8) >> shift)

  require 0 <= skip < byte_of(totals, 7), every byte in 0..8 { byte_of(totals, byte) <= 64 }

  claim 0 <= shift <= 56 and shift % 8 == 0
  claim skipped == if shift == 0 { 0 } else { byte_of(totals, shift / 8 - 1) }
  claim skipped <= skip < byte_of(totals, shift / 8)

  adding_flags_bytes(totals, u64(127 - skip))
  first_flag(totals +% u64(127 - skip) *% each_byte)
  byte_before(totals, shift / 8)
}
