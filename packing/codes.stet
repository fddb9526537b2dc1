// Variable-length codes, in which smaller numbers take fewer bits.
//
// To write n, take n + 1 and drop its leading 1 bit. Call what's left the tail, and the number of
// bits in it the width. The code has three parts, each written lowest bit first:
//
//   width >> k   in unary, as that many 0 bits and then a 1
//   width        its lowest k bits
//   tail         all of its bits
//
// With k = 0, the numbers 0, 1, 7 and 1000 take 1, 3, 7 and 19 bits. That's Elias's gamma code.
// With k = 2 they take 3, 4, 6 and 14, which suits the long-tailed gaps between neighbors.

import cursor/low_bits

pub type Code = count | gap

// The k above.
inline fn Code.plain_bits(self) -> Int {
  match self {
    :count => 0
    :gap => 2
  }
}

// Returns how many bits the number takes.
pub inline fn Code.bits(self, number: Size) -> Int {
  width = tail_width(number)
  @head_bits(width >> @plain_bits()) + width
}

inline fn tail_width(number: Size) -> Int { u64(number + 1).bit_width() - 1 }

// The size of a code's first two parts.
inline fn Code.head_bits(self, zeros: Int) -> Int { zeros + 1 + @plain_bits() }

// One peek at a stream gives at least 57 bits. That's any tail, or the whole of a code whose tail
// is narrower than this.
const short_width = 28

pub inline fn low_mask(width: Int) -> u64 { (u64(1) << width) - 1 }

pub type Writer { stream: low_bits.Writer = low_bits.Writer.new() }

pub fn Writer.new() -> Writer { Writer {} }

// Returns how many bits have been written.
pub fn Writer.position(self) -> Int { 8 * @stream.out.size + @stream.pending }

pub inline fn Writer.put(edit self, code: Code, number: Size) {
  claim @position() == (old self).position() + code.bits(number)

  width = tail_width(number)
  zeros = width >> code.plain_bits()
  head = ((u64(width) & low_mask(code.plain_bits())) << 1 | 1) << zeros
  @put_bits(Int(head), code.head_bits(zeros))
  @put_bits(number + 1, width)
}

// Writes the lowest bits of a value.
pub inline fn Writer.put_bits(edit self, value: Int, width: Int) {
  claim @position() == (old self).position() + width

  @stream.put(value, min(width, 32))
  if width > 32 { @stream.put(value >> 32, width - 32) }
}

pub fn Writer.finish(take self) -> Stream {
  var bytes = (take @stream).finish()
  bytes.grow_by(8, 0)
  bytes.shrink_to_fit()
  Stream { bytes }
}

// What a Writer wrote, and then enough zeros that a peek at any position is a single load. Nothing
// else can make one, which is why the code that reads it doesn't look for damage.
pub type Stream { bytes: List<u8> }

pub fn Stream.byte_size(self) -> Size { @bytes.size }

pub inline fn Stream.bits_at(self, position: Int, width: Int) -> Int {
  require width <= 57

  Int(peek(@bytes, position) & low_mask(width))
}

pub inline fn Stream.cursor(self, position: Int) -> Cursor { Cursor { bytes: @bytes, position } }

inline fn peek(bytes: [u8], position: Int) -> u64 {
  bytes.load_le64(position >> 3) >> (position & 7)
}

pub type Cursor { bytes: [u8], pub readonly position: Int }

pub inline fn Cursor.next(edit self, code: Code) -> Size {
  word = peek(@bytes, @position)
  zeros = word.trailing_zeros()
  if zeros >= short_width >> code.plain_bits() {
    width = code.width_at(word, zeros)
    tail_at = @position + code.head_bits(zeros)
    @position = tail_at + width
    return number_from(peek(@bytes, tail_at), width)
  }

  width = code.width_at(word, zeros)
  @position += code.head_bits(zeros) + width
  number_from(word >> code.head_bits(zeros), width)
}

inline fn Code.width_at(self, word: u64, zeros: Int) -> Int {
  (zeros << @plain_bits()) | Int((word >> (zeros + 1)) & low_mask(@plain_bits()))
}

inline fn number_from(tail: u64, width: Int) -> Size {
  Int((tail & low_mask(width)) + low_mask(width))
}

// Numbers the nodes by how near they are to an origin: the origin is 0, the node below it is 1, the
// node above it is 2, and so on. Once there are no more nodes below, each node is its own rank.
pub fn rank_near(origin: Size, node: Size) -> Size {
  claim node_near(origin, result) == node

  if node < origin { 2 * (origin - node) - 1 } else { min(2 * (node - origin), node) }
}

pub inline fn node_near(origin: Size, rank: Size) -> Int {
  if rank > 2 * origin { return rank }
  if rank % 2 == 0 { origin + rank / 2 } else { origin - (rank + 1) / 2 }
}
