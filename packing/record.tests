fn stream_of(numbers: [(Code, Size)]) -> List<u8> {
  var writer = Writer.new()
  for (code, number) in numbers { writer.put(code, number) }
  writer.finish()
}

test "a record of gaps and ranges, worked by hand" {
  list = [8, 13, 14, 15, 16, 18, 19, 300]
  var writer = Writer.new()
  write(edit writer, 10, list)
  stream = writer.finish()
  expect stream == stream_of([
    (:count, 8),
    (:gap, 3),  // 8
    // 13 to 16
    (:gap, 4),
    (:gap, 0),
    (:count, 2),
    // 18 and 19
    (:gap, 1),
    (:gap, 0),
    (:count, 0),
    (:gap, 280),  // 300
  ])

  var decoded = List<Int>()
  read_list(stream, read_header(stream, 0, 10), edit decoded)
  expect decoded == list
}
