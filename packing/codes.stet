// Variable-length codes, in which smaller numbers take fewer bits.
//
// To write n, take n + 1 and drop its leading 1 bit. Call what's left the tail, and the number of
// bits in it the width. The code has three parts, each written lowest bit first:
//
//   width >> k   in unary, as that many 0 bits and then a 1
//   width        its lowest k bits
//   tail         all of its bits
//
// With k = 0, the numbers 0, 1, 7 and 1000 take 1, 3, 7 and 19 bits. That's Elias's gamma code.
// With k = 2 they take 3, 4, 6 and 14, which suits the long-tailed gaps between neighbors.

part proofs/codes

import cursor/low_bits

pub type Code = count | gap

// The k above.
inline fn Code.plain_bits(self) -> Int {
  match self {
    :count => 0
    :gap => 2
  }
}

// Returns how many bits the number takes.
pub inline fn Code.bits(self, number: Size) -> Int {
  claim result == @encoding(number).size, 1 <= result <= 113

  width = tail_width(number)
  @head_bits(width >> @plain_bits()) + width
}

inline fn tail_width(number: Size) -> Int { u64(number + 1).bit_width() - 1 }

// A code's first two parts.
inline fn Code.head(self, width: Int) -> u64 {
  require 0 <= width <= 56

  ((u64(width) & low_mask(@plain_bits())) << 1 | 1) << (width >> @plain_bits())
}

// The size of a code's first two parts.
inline fn Code.head_bits(self, zeros: Int) -> Int {
  require 0 <= zeros <= 64

  zeros + 1 + @plain_bits()
}

// One peek at a stream gives at least 57 bits. That's any tail, or the whole of a code whose tail
// is narrower than this.
const short_width = 28

pub inline fn low_mask(width: Int) -> u64 {
  require 0 <= width < 64

  (u64(1) << width) - 1
}

// The lowest bits of a word, in the order that they're written.
pub spec fn lowest_bits(word: u64, width: Int) -> [Bool] {
  opaque

  claim result.size == max(width, 0)
  claim every at in 0..width { result[at] == has_bit(word, at) }

  range_list(0, width).map(at => has_bit(word, at))
}

// The bits that stand for a number.
pub spec fn Code.encoding(self, number: Size) -> [Bool] {
  opaque
  width = tail_width(number)
  lowest_bits(@head(width), @head_bits(width >> @plain_bits()))
    + lowest_bits(u64(number + 1), width)
}

// A number, and the code that it's written in. Other modules describe their bits as lists of these.
pub spec data Field { code: Code, number: Int }

pub spec fn Field.encoding(self) -> [Bool] {
  opaque
  if 0 <= @number <= 1 << 56 { @code.encoding(Size(@number)) } else { [] }
}

pub spec fn encoded(fields: [Field]) -> [Bool] {
  opaque
  fields.flat_map(field => field.encoding())
}

// More than any record or stream can take, and few enough that counting them can't overflow.
pub const max_bits = 1 << 62

// Somewhere to put numbers: a Writer stores them, and a Meter only counts their bits.
pub trait Sink {
  // All that has been put.
  spec bits(self) -> [Bool]

  put(edit self, code: Code, number: Size)
    proved require @bits().size <= max_bits
    claim @bits() == (old self).bits() + code.encoding(number)
}

pub type Meter { pub readonly total: Int = 0, counted: ProofOnly<List<Bool>> = proof_only([]) }
  claim @total == @counted.size

pub fn Meter.new() -> Meter { Meter {} }

pub Meter is Sink {
  spec fn bits(self) -> [Bool] { @counted }

  inline fn put(edit self, code: Code, number: Size) {
    @total += code.bits(number)
    @counted = proof_only(@counted + code.encoding(number))
  }
}

pub Writer is Sink {
  spec fn bits(self) -> [Bool] { Writer.bits(self) }
  inline fn put(edit self, code: Code, number: Size) { Writer.put(edit self, code, number) }
}

pub type Writer { stream: low_bits.Writer = low_bits.Writer.new() }

pub fn Writer.new() -> Writer {
  claim result.bits() == []

  Writer {}
}

// Returns a writer that has already written the stream's first bits.
pub fn Writer.after(stream: Stream, bit_count: Int, bits: ProofOnly<List<Bool>>) -> Writer {
  proved require stream.holds(0, bits), bit_count == bits.size
  claim result.bits() == bits

  var writer = Writer { stream: low_bits.Writer.append_to(stream.bytes[..bit_count / 8]) }
  writer.put_bits(stream.bytes[bit_count / 8], bit_count % 8)
  writer
}

// All that has been written.
pub spec fn Writer.bits(self) -> [Bool] {
  opaque

  claim result.size == @position()
  claim every at in 0..result.size { result[at] == is_set(@stream, at) }

  range_list(0, @position()).map(at => is_set(@stream, at))
}

// Returns how many bits have been written.
pub fn Writer.position(self) -> Int { 8 * @stream.out.size + @stream.pending }

pub inline fn Writer.put(edit self, code: Code, number: Size) {
  claim @position() == (old self).position() + code.bits(number)
  claim @bits() == (old self).bits() + code.encoding(number)

  width = tail_width(number)
  @put_bits(Int(code.head(width)), code.head_bits(width >> code.plain_bits()))
  @put_bits(number + 1, width)
}

// Writes the lowest bits of a value.
pub inline fn Writer.put_bits(edit self, value: Int, width: Int) {
  require 0 <= width <= 64
  claim @position() == (old self).position() + width
  claim @bits() == (old self).bits() + lowest_bits(u64.wrap(value), width)

  @put_short(value, min(width, 32))
  if width > 32 {
    @put_short(value >> 32, width - 32)
    proof halves_join(value, width)
  }
}

inline fn Writer.put_short(edit self, value: Int, width: Int) {
  require 0 <= width <= 32
  claim @position() == (old self).position() + width
  claim @bits() == (old self).bits() + lowest_bits(u64.wrap(value), width)

  @stream.put(value, width)
  proof pow2_is_shift(width)
  proof number_has_bits(@stream, (old self).position(), u64.wrap(value), width)
}

pub fn Writer.finish(take self) -> Stream {
  claim result.holds(0, @bits()) and result.is_exactly(@bits())

  @stream.align()
  var bytes = (take @stream).finish()
  bytes.grow_by(8, 0)
  bytes.shrink_to_fit()
  Stream { bytes }
}

// What a Writer wrote, and then enough zeros that a peek at any position is a single load. A Cursor
// doesn't look for damage, so bytes from outside have to be checked with `number_at` first.
pub type Stream { bytes: List<u8> }

pub fn Stream.of(written: [u8]) -> Stream {
  claim result.holds(0, []) and result.written() == written

  var bytes = List<u8>()
  bytes.reserve(written.size + 8)
  bytes.extend(written)
  bytes.grow_by(8, 0)
  Stream { bytes }
}

pub fn Stream.byte_size(self) -> Size { @bytes.size }

// Returns the bytes that were written, without the zeros that were added for peeks.
pub fn Stream.written(self) -> [u8] {
  proved require @holds(0, [])

  @bytes[..@bytes.size - 8]
}

// Whether the bytes are these bits, and then the zeros that fill the last byte.
pub spec fn spells(bytes: [u8], bits: [Bool]) -> Bool {
  opaque

  claim if result { bytes.size == (bits.size + 7) / 8 }

  bytes.size == (bits.size + 7) / 8 and every at in 0..8 * bytes.size {
    (low_bits.bit_at(bytes, at) == 1) == (at < bits.size and bits[at])
  }
}

pub spec fn Stream.is_exactly(self, bits: [Bool]) -> Bool {
  @bytes.size >= 8 and spells(@bytes[..@bytes.size - 8], bits)
}

// Whether all that follows this position is the zeros that fill its byte.
pub fn Stream.ends_at(self, position: Int) -> Bool {
  proved require @holds(position, [])

  (position + 7) / 8 == @bytes.size - 8
    and (position % 8 == 0 or @bytes[position / 8] >> (position % 8) == 0)
}

// Whether these bits are at this position, and a peek at any of them is in bounds.
pub spec fn Stream.holds(self, position: Int, bits: [Bool]) -> Bool {
  has_bits(@bytes, position, bits)
}

// Whether the bits from `start` to `end` are these fields.
pub spec fn Stream.spans(self, start: Int, end: Int, fields: [Field]) -> Bool {
  opaque

  claim if result { start <= end and @holds(start, []) and @holds(end, []) }

  @holds(start, encoded(fields)) and end == start + encoded(fields).size
}

pub inline fn Stream.bits_at(self, position: Int, width: Int) -> Int {
  require 0 <= width <= 57
  proved require @holds(position, [])
  claim every word: u64 {
    if @holds(position, lowest_bits(word, width)) { result == word & low_mask(width) }
  } by {
    peek_finds(@bytes, position, 0, word, width)
  }

  Int(peek(@bytes, position) & low_mask(width))
}

// Returns the number at this position, or none if the bits there aren't one. Unlike a Cursor, this
// takes nothing on trust.
pub inline fn Stream.number_at(self, position: Int, code: Code) -> Size? {
  proved require @holds(position, [])
  claim if result is some(number) { @holds(position, code.encoding(number)) }
  claim every number: Size {
    if @holds(position, code.encoding(number)) { result == number }
  } by {
    code_reads_back(@bytes, position, code, number)
  }

  word = peek(@bytes, position)
  zeros = word.trailing_zeros()
  if zeros > 56 >> code.plain_bits() { return none }

  width = code.width_at(word, zeros)
  tail_at = position + code.head_bits(zeros)
  if width > 56 or tail_at + width > 8 * (@bytes.size - 8) { return none }

  number = try Size.of(Int((peek(@bytes, tail_at) & low_mask(width)) + low_mask(width)))
  proof number_is_written(@bytes, position, code, number)
  number
}

// Returns how many bits the number at this position takes. Unlike `code.bits` of that number, this
// doesn't have to wait for its tail to be read.
pub inline fn Stream.size_at(self, position: Int, code: Code, number: ProofOnly<Size>) -> Int {
  proved require @holds(position, code.encoding(number))
  claim result == code.bits(number)

  proof code_reads_back(@bytes, position, code, number)
  word = peek(@bytes, position)
  zeros = word.trailing_zeros()
  code.head_bits(zeros) + code.width_at(word, zeros)
}

// Whether the number at this position is a gap of 0. Its first three bits usually rule that out.
pub inline fn Stream.is_zero_gap_at(self, position: Int) -> Bool {
  proved require @holds(position, [])
  claim result == (@number_at(position, :gap) == 0)

  @bits_at(position, 3) == Code.gap.head(0) and @number_at(position, :gap) == 0
}

// Starts to read the fields that were written at this position.
pub inline fn Stream.cursor(
  self,
  position: Int,
  fields: ProofOnly<List<Field>> = no_fields(),
) -> Cursor {
  proved require @holds(position, encoded(fields))
  claim result.ahead == fields and result.position == position

  Cursor { bytes: @bytes, position, ahead: fields }
}

// Tests keep no proof-only values, so they leave out a cursor's fields.
fn no_fields() -> ProofOnly<List<Field>> { proof_only([]) }

inline fn peek(bytes: [u8], position: Int) -> u64 {
  bytes.load_le64(position >> 3) >> (position & 7)
}

pub type Cursor {
  bytes: [u8],
  pub readonly position: Int,
  // The fields that haven't been read yet.
  pub readonly ahead: ProofOnly<List<Field>>,
}
  claim has_bits(@bytes, @position, encoded(@ahead))

pub spec fn Cursor.is_in(self, stream: Stream) -> Bool {
  claim if result { stream.holds(@position, encoded(@ahead)) }

  @bytes == stream.bytes
}

// Every number reads back as it was written.
pub inline fn Cursor.next(edit self, code: Code) -> Size {
  proved require @ahead.size > 0, @ahead[0].code == code, 0 <= @ahead[0].number <= 1 << 56
  claim result == (old @ahead)[0].number and @ahead == (old @ahead)[1..]
  claim @position == old @position + code.bits(result)

  proof first_field_splits_off(@bytes, @position, @ahead)
  proof code_reads_back(@bytes, @position, code, Size(@ahead[0].number))
  @ahead = proof_only(@ahead[1..])

  word = peek(@bytes, @position)
  zeros = word.trailing_zeros()
  if zeros >= short_width >> code.plain_bits() {
    width = code.width_at(word, zeros)
    tail_at = @position + code.head_bits(zeros)
    @position = tail_at + width
    return number_from(peek(@bytes, tail_at), width)
  }

  width = code.width_at(word, zeros)
  @position += code.head_bits(zeros) + width
  number_from(word >> code.head_bits(zeros), width)
}

inline fn Code.width_at(self, word: u64, zeros: Int) -> Int {
  (zeros << @plain_bits()) | Int((word >> (zeros + 1)) & low_mask(@plain_bits()))
}

inline fn number_from(tail: u64, width: Int) -> Size {
  Int((tail & low_mask(width)) + low_mask(width))
}

// From a higher origin, node 0's rank wouldn't be a Size. No memory could hold that many lists.
pub const max_origin = 1 << 55

// Numbers the nodes by how near they are to an origin: the origin is 0, the node below it is 1, the
// node above it is 2, and so on. Once there are no more nodes below, each node is its own rank.
pub fn rank_near(origin: Size, node: Size) -> Size {
  proved require origin <= max_origin
  claim node_near(origin, result) == node

  if node < origin { 2 * (origin - node) - 1 } else { min(2 * (node - origin), node) }
}

pub inline fn node_near(origin: Size, rank: Size) -> Int {
  if rank > 2 * origin { return rank }
  if rank % 2 == 0 { origin + rank / 2 } else { origin - (rank + 1) / 2 }
}
