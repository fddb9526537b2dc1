import ./codes { Code }
import ./samples { members, stream_of }

// Writes a list's record, checks its size and all that can be read from it, and returns it.
fn checked_record(node: Size, list: [Int], earlier: [Int], distance: Size) -> Stream {
  var plan = Plan.new(), writer = Writer.new()
  if distance == 0 { plan.stand_alone(list) } else { plan.copy_from(list, earlier, distance) }
  plan.write(node, edit writer)
  expect writer.position() == plan.bits(node)

  stream = writer.finish()
  var copied = List<Int>(), decoded = List<Int>()
  header = read_header(stream, 0, node, plan.contents)
  read_list(stream, header, earlier, edit copied, edit decoded)
  expect decoded == list
  for target in 0..=(list.last() else 0) + 2 {
    expect locate(stream, header, target, place_in(earlier, target)) == place_in(list, target)
  }

  stream
}

fn place_in(list: [Int], target: Int) -> Place {
  Place { degree: list.size, below: list.count(n => n < target), is_present: list.has(target) }
}

test "a record of gaps and ranges, worked by hand" {
  degree_and_distance = [(Code.count, 8), (:count, 0)]
  node_8 = [(Code.gap, 3)]
  nodes_13_to_16 = [(Code.gap, 4), (:gap, 0), (:count, 2)]
  nodes_18_and_19 = [(Code.gap, 1), (:gap, 0), (:count, 0)]
  node_300 = [(Code.gap, 280)]
  expect checked_record(10, [8, 13, 14, 15, 16, 18, 19, 300], [], 0)
    == stream_of(degree_and_distance[..] + node_8 + nodes_13_to_16 + nodes_18_and_19 + node_300)
}

test "a record that copies, worked by hand" {
  degree_and_distance = [(Code.count, 5), (:count, 3)]
  copy_0_skip_1_copy_2_skip_3 = [
    (Code.count, 4),
    (:count, 0),
    (:count, 0),
    (:count, 1),
    (:count, 2),
  ]
  node_45 = [(Code.gap, 10)]
  expect checked_record(40, [20, 30, 45, 70, 80], [10, 20, 30, 40, 50, 60, 70, 80], 3)
    == stream_of(degree_and_distance[..] + copy_0_skip_1_copy_2_skip_3 + node_45)
}

test "every list of the first six nodes reads back, copying from every other" {
  for mask in 0..64 {
    _ = checked_record(3, members(mask), [], 0)
    for earlier_mask in 0..64 {
      _ = checked_record(3, members(mask), members(earlier_mask), 1)
    }
  }
}
