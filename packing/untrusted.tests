import ./codes { Writer }
import ./record { Plan }
import ./samples { members, stream_of }

// Checks the record at the start of a stream as node 3's, and returns its list, distance and bits.
fn checked(stream: Stream, earlier: [Int]) -> (List<Int>, Size, Int) fails Damaged {
  var position = 0, copied = List<Int>(), list = List<Int>()
  (degree, distance) = check_header(stream, edit position)
  header =
    check_body(stream, edit position, 3, degree, distance, if distance == 0 { [] } else { earlier })
  record.read_list(stream, header, earlier, edit copied, edit list)
  (list, distance, position)
}

fn written(list: [Int], distance: Size, earlier: [Int]) -> Writer {
  var plan = Plan.new(), writer = Writer.new()
  if distance == 0 { plan.stand_alone(list) } else { plan.copy_from(list, earlier, distance) }
  plan.write(3, edit writer)
  writer
}

test "every list of the first six nodes is accepted, copying from every other" {
  distance = each(0, 1)
  for mask in 1..64 {
    for earlier_mask in 0..64 {
      writer = written(members(mask), distance, members(earlier_mask))
      expect checked(writer.finish(), members(earlier_mask))
        == (members(mask), distance, writer.position())
    }
  }
}

// Whether the bits are refused, or start with just what a Plan writes for the list that they give.
fn is_refused_or_exact(bits: Int, width: Int, earlier: [Int]) -> Bool {
  var writer = Writer.new()
  writer.put_bits(bits, width)
  stream = writer.finish()
  (list, distance, size) = checked(stream, earlier) catch _ { return true }

  again = written(list, distance, earlier)
  every at in 1..list.size { list[at - 1] < list[at] }
    and again.position() == size
    and again.finish().bits_at(0, size) == stream.bits_at(0, size)
}

test "any 20 bits are refused, or are exactly the record of a list" {
  earlier = members(each(0, 0b011010, 0b001111))
  for bits in 0..1 << 20 { expect is_refused_or_exact(bits, 20, earlier) }
}

const alone: (Code, Int) = (:count, 0)
const copying: (Code, Int) = (:count, 1)

fn is_damaged(fields: [(Code, Int)], earlier: [Int] = []) -> Bool {
  _ = checked(stream_of(fields), earlier) catch _ { return true }
  false
}

test "ranges can't touch, outrun the degree or pass the last node" {
  nodes_10_and_11: List<(Code, Int)> = [(:gap, 10), (:gap, 0), (:count, 0)]
  expect not is_damaged([(Code.count, 3), alone] + nodes_10_and_11 + [(Code.gap, 1)])
  expect is_damaged([(Code.count, 3), alone] + nodes_10_and_11 + [(Code.gap, 0)])
  expect is_damaged([(:count, 2), alone, (:gap, 10), (:gap, 0), (:count, 1)])

  expect not is_damaged([(:count, 2), alone, (:gap, (1 << 56) - 1), (:gap, 0), (:count, 0)])
  expect is_damaged([(:count, 2), alone, (:gap, 1 << 56), (:gap, 0), (:count, 0)])
  expect is_damaged([(:count, 2), alone, (:gap, 1 << 56), (:gap, 1 << 56)])
}

test "no part of a range can be in the earlier list" {
  node = each(9..=13)
  skip_all_then_10_to_12: List<(Code, Int)> = [
    (:count, 3),
    copying,
    (:count, 1),
    (:count, 0),
    (:gap, 10),
    (:gap, 0),
    (:count, 1),
  ]

  expect is_damaged(skip_all_then_10_to_12, [1, node, 20]) == (10 <= node <= 12)
}

test "stretches stay inside the earlier list, and copy no more than the degree" {
  expect not is_damaged([(:count, 1), copying, (:count, 1), (:count, 1)], [10, 20])
  expect is_damaged([(:count, 2), copying, (:count, 1), (:count, 2)], [10, 20])
  expect is_damaged([(:count, 1), copying, (:count, 0)], [10, 20])
  expect is_damaged([(:count, 1), copying, (:count, 1 << 56), (:count, 0)], [10, 20])
}

test "a list that no program could hold is damaged" {
  degree = each((1 << 48) + 1, 1 << 56)
  expect is_damaged([(:count, degree), alone, (:gap, 0), (:gap, 0), (:count, degree - 2)])
}
