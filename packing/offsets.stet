// Where each record starts. A plain list would take 64 bits a node, which can be more than the
// records do, so this is an Elias-Fano sequence. It takes about 3 + log2(the mean record's bits).
//
// Each offset is split in two. The low parts all have one width, and are stored side by side. The
// high parts never fall, so offset i is marked by a 1 at bit i + its high part in `marks`. Finding
// the i-th 1 starts from a sample. A huge record leaves a long run of 0s, so `marks` is also
// divided into blocks, and a search goes straight to the block that has its 1.

part proofs/offsets

import ./codes { Field, Stream, Writer }
import ./rising { below, is_rising }

const sample_spacing = 64
const block_bits = 4096

// The split depends on the last offset, so until that's known, this keeps the steps between them.
pub type Builder {
  pub readonly size: Size = 0,
  pub readonly last: Size = 0,
  steps: Writer = Writer.new(),
  // Every offset that has been pushed.
  pub readonly all: ProofOnly<List<Int>> = proof_only([]),
}
  claim @size == @all.size and @last == before(@all, @size) and never_falls(@all, @last)
  claim @steps.bits() == codes.encoded(steps_of(@all)) and @size <= @steps.position()

pub fn Builder.new() -> Builder {
  claim result.all == []

  Builder {}
}

pub inline fn Builder.push(edit self, offset: Size) {
  require offset >= @last
  claim @all == old @all + [offset]

  prove steps_of(@all + [offset]) == steps_of(@all) + [Field { code: :gap, number: offset - @last }]

  @steps.put(:gap, offset - @last)
  @last = offset
  @size += 1
  @all = proof_only(@all + [offset])
}

pub fn Builder.finish(take self) -> Offsets {
  claim result.all == @all

  spec all = @all
  size = @size
  low_width = if @last <= size or size == 0 { 0 } else { u64(@last / size).bit_width() - 1 }
  var marks = List.filled((size + (@last >> low_width)) / 64 + 1, u64(0))
  var samples = List.filled(size.ceil_div(sample_spacing), 0), lows = Writer.new()
  var block_totals = List<Int>()
  prove 0 <= low_width <= 56
  spec positions = marks_of(all, low_width)
  proof marks_rise(all, @last, low_width)
  prove every mark in positions { 0 <= mark < 64 * marks.size }

  steps = (take @steps).finish()
  var cursor = steps.cursor(0, proof_only(steps_of(all))), offset = 0
  for index in 0..size {
    invariant cursor.ahead == steps_of(all)[index..] and offset == before(all, index)
    invariant lows.bits() == lows_of(all[..index], low_width)
    invariant has_marks(marks, positions[..index])
    invariant every at in 0..samples.size {
      if at * sample_spacing < index { samples[at] == positions[at * sample_spacing] }
    }

    invariant has_totals(block_totals, positions)
    invariant block_totals.size == before(positions, index) / block_bits

    offset += cursor.next(:gap)
    lows.put_bits(offset, low_width)
    mark = index + (offset >> low_width)
    prove offset == all[index] and mark == positions[index]
    proof one_more_mark(marks, positions[..index], mark)
    prove positions[..index + 1] == positions[..index] + [mark]
    marks[mark >> 6] |= u64(1) << (mark & 63)
    if index % sample_spacing == 0 { samples[index / sample_spacing] = mark }
    proof blocks_end_before(positions, index)
    block_totals.grow_to(mark / block_bits, index)
  }

  proof rising.below_is_a_position(positions, (block_totals.size + 1) * block_bits)
  block_totals.push(size)
  block_totals.shrink_to_fit()
  Offsets { size, low_width, lows: lows.finish(), marks, samples, block_totals, all: @all }
}

pub type Offsets {
  size: Size,
  low_width: Int,
  lows: Stream,
  marks: List<u64>,
  // The position in `marks` of every 64th 1.
  samples: List<Int>,
  // How many 1s `marks` has up to the end of each block.
  block_totals: List<Int>,
  // The offsets that it was built from.
  pub readonly all: ProofOnly<List<Int>>,
}
  claim @size == @all.size and 0 <= @low_width <= 56 and never_falls(@all, 1 << 56)
  claim @lows.holds(0, lows_of(@all, @low_width))
  claim has_marks(@marks, marks_of(@all, @low_width))
  claim has_samples(@samples, marks_of(@all, @low_width))
  claim has_totals(@block_totals, marks_of(@all, @low_width))
  claim every mark in marks_of(@all, @low_width) { mark < @block_totals.size * block_bits }

// Every offset reads back as it was pushed.
pub inline fn Offsets.get(self, index: Size) -> Int {
  require index < @size
  claim result == @all[index]

  // However large the records around it are, it walks through a block's worth of marks at most.
  claim Offsets.marks_word.calls.size <= 65

  spec positions = marks_of(@all, @low_width)
  proof low_part_is_held(@lows, @all, @low_width, index)

  // The marks rise, so this offset's is the one that has `index` others below it.
  proof marks_rise(@all, 1 << 56, @low_width)

  low = @lows.bits_at(index * @low_width, @low_width)
  (near, passed) = @start_near(index)
  var at = near >> 6, skip = index - passed
  var word = @marks_word(at) & ~codes.low_mask(near & 63)
  spec var start = near
  while word.count_ones() <= skip {
    invariant at == start / 64 and 0 <= start <= positions[index]
    invariant has_marks_from(word, positions, start) and skip == index - below(positions, start)
    decreases positions[index] - start

    proof word_is_passed(word, positions, start, index)
    skip -= word.count_ones()
    at += 1
    spec start = 64 * at
    word = @marks_word(at)
  }

  proof mark_is_found(word, positions, start, index, find_one(word, skip))
  high = 64 * at + find_one(word, skip) - index
  proof parts_join(@all[index], @low_width)
  (high << @low_width) | low
}

// A search reads the marks through this, so that a claim can count its reads.
inline fn Offsets.marks_word(self, at: Int) -> u64 { @marks[at] }

// Returns where in `marks` to start looking for an offset's 1, and how many 1s come before that.
inline fn Offsets.start_near(self, index: Size) -> (Int, Int) {
  spec positions = marks_of(@all, @low_width)

  proved require index < @size
  claim 0 <= result.0 <= positions[index] < result.0 + block_bits
  claim result.1 == below(positions, result.0) and result.1 <= index

  // The marks rise, so this offset's is in the first block whose total is more than `index`.
  proof marks_rise(@all, 1 << 56, @low_width)
  proof totals_find_block(@block_totals, positions, index)

  sample = @samples[index / sample_spacing]
  if index < @block_totals[sample / block_bits] {
    proof rising.below_an_item(positions, index - index % sample_spacing)
    return (sample, index - index % sample_spacing)
  }

  block = @block_totals.partition_point(total => total <= index)
  (block * block_bits, @block_totals[block - 1])
}

pub fn Offsets.byte_size(self) -> Int {
  @lows.byte_size() + 8 * (@marks.size + @samples.size + @block_totals.size)
}

// Returns the position of the 1 in a word that has `skip` others below it. It has no branches,
// since they couldn't be predicted.
inline fn find_one(word: u64, skip: Int) -> Int {
  proved require 0 <= skip < word.count_ones()
  claim 0 <= result < 64 and has_bit(word, result) and ones_below(word, result) == skip

  totals = running_totals(word)

  // The 1 is in the first byte whose total is more than `skip`.
  is_past = (totals +% u64(127 - skip) *% each_byte) & (0x80 * each_byte)
  shift = is_past.trailing_zeros() - 7
  proof first_byte_past(totals, skip)
  skipped = u8.wrap((totals <<% 8) >> shift)
  prove skipped == ones_below(word, shift) and skip < ones_below(word, shift + 8)

  proof ones_in_byte(word, shift, 8)
  bit = find_one_in_byte(u8.wrap(word >> shift), skip - skipped)
  proof ones_in_byte(word, shift, bit)
  shift + bit
}

// Counts the 1s in each byte, and then adds to each count those of the bytes below.
inline fn running_totals(word: u64) -> u64 {
  claim every byte in 0..8 { byte_of(result, byte) == ones_below(word, 8 * byte + 8) }

  pairs = word -% ((word >> 1) & 0x5555_5555_5555_5555)
  nibbles = (pairs & 0x3333_3333_3333_3333) +% ((pairs >> 2) & 0x3333_3333_3333_3333)
  counts = (nibbles +% (nibbles >> 4)) & 0x0f0f_0f0f_0f0f_0f0f
  counts *% each_byte
}

inline fn find_one_in_byte(byte: u8, skip: Int) -> Int {
  proved require 0 <= skip < ones_below(u64(byte), 8)
  claim 0 <= result < 8 and has_bit(byte, result) and ones_below(u64(byte), result) == skip

  ones_of_byte[byte][skip]
}

const each_byte: u64 = 0x0101_0101_0101_0101

// For each byte, the positions of its 1s.
const ones_of_byte: List<[u8; 8]> = List.filled_by(256, byte => {
  var positions = [u8(0); 8], found = 0
  for position in 0..8 {
    if (byte >> position) & 1 == 1 {
      positions[found] = u8(position)
      found += 1
    }
  }

  positions
})
