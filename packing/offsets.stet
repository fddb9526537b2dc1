// Where each record starts. A plain list would take 64 bits a node, which can be more than the
// records do, so this is an Elias-Fano sequence. It takes about 3 + log2(the mean record's bits).
//
// Each offset is split in two. The low parts all have one width, and are stored side by side. The
// high parts never fall, so offset i is marked by a 1 at bit i + its high part in `marks`. Finding
// the i-th 1 starts from a sample.

import ./codes { Stream, Writer }

const sample_spacing = 64

// The split depends on the last offset, so until that's known, this keeps the steps between them.
pub type Builder { pub readonly size: Size = 0, last: Size = 0, steps: Writer = Writer.new() }

pub fn Builder.new() -> Builder { Builder {} }

pub fn Builder.push(edit self, offset: Size) {
  require offset >= @last

  @steps.put(:gap, offset - @last)
  @last = offset
  @size += 1
}

pub fn Builder.finish(take self) -> Offsets {
  size = @size
  low_width = if @last <= size or size == 0 { 0 } else { u64(@last / size).bit_width() - 1 }
  var marks = List.filled((size + (@last >> low_width)) / 64 + 1, u64(0))
  var samples = List.filled(size.ceil_div(sample_spacing), 0), lows = Writer.new()

  steps = (take @steps).finish()
  var cursor = steps.cursor(0), offset = 0
  for index in 0..size {
    offset += cursor.next(:gap)
    lows.put_bits(offset, low_width)
    mark = index + (offset >> low_width)
    marks[mark >> 6] |= u64(1) << (mark & 63)
    if index % sample_spacing == 0 { samples[index / sample_spacing] = mark }
  }

  Offsets { size, low_width, lows: lows.finish(), marks, samples }
}

pub type Offsets {
  size: Size,
  low_width: Int,
  lows: Stream,
  marks: List<u64>,
  // The position in `marks` of every 64th 1.
  samples: List<Int>,
}

pub inline fn Offsets.get(self, index: Size) -> Int {
  require index < @size

  low = @lows.bits_at(index * @low_width, @low_width)
  sample = @samples[index / sample_spacing]
  var at = sample >> 6, skip = index % sample_spacing
  var word = @marks[at] & ~codes.low_mask(sample & 63)
  while word.count_ones() <= skip {
    skip -= word.count_ones()
    at += 1
    word = @marks[at]
  }

  high = 64 * at + find_one(word, skip) - index
  (high << @low_width) | low
}

pub fn Offsets.byte_size(self) -> Int { @lows.byte_size() + 8 * (@marks.size + @samples.size) }

// Returns the position of the 1 in a word that has `skip` others below it. It has no branches,
// since they couldn't be predicted.
inline fn find_one(word: u64, skip: Int) -> Int {
  // Count the 1s in each byte, and then add to each count those of the bytes below.
  pairs = word -% ((word >> 1) & 0x5555_5555_5555_5555)
  nibbles = (pairs & 0x3333_3333_3333_3333) +% ((pairs >> 2) & 0x3333_3333_3333_3333)
  totals = ((nibbles +% (nibbles >> 4)) & 0x0f0f_0f0f_0f0f_0f0f) *% each_byte

  // The 1 is in the first byte whose total is more than `skip`.
  is_past = (totals +% u64(127 - skip) *% each_byte) & (0x80 * each_byte)
  shift = is_past.trailing_zeros() - 7
  skipped = u8.wrap((totals <<% 8) >> shift)
  shift + ones_of_byte[u8.wrap(word >> shift)][skip - skipped]
}

const each_byte: u64 = 0x0101_0101_0101_0101

// For each byte, the positions of its 1s.
const ones_of_byte: List<[u8; 8]> = List.filled_by(256, byte => {
  var positions = [u8(0); 8], found = 0
  for position in 0..8 {
    if (byte >> position) & 1 == 1 {
      positions[found] = u8(position)
      found += 1
    }
  }

  positions
})
