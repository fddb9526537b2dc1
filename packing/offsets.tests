// Packs the offsets that these steps lead to, and checks that each reads back.
fn checked_offsets(steps: [Int]) -> Offsets {
  var builder = Builder.new(), plain = List<Int>()
  for step in steps {
    plain.push((plain.last() else 0) + step)
    builder.push(plain[plain.size - 1])
  }

  offsets = builder.finish()
  for index, offset in plain { expect offsets.get(index) == offset }
  offsets
}

test "any offsets read back" (steps: List<u32>) { _ = checked_offsets(steps.map(n => Int(n))) }

test "offsets read back on both sides of a sample" {
  step = each(0, 1, 2, 63, 64, 1 << 40)
  size = each(0, 1, 63, 64, 65, 128, 129)
  _ = checked_offsets(List.filled(size, step))
}

test "offsets read back around one huge record" {
  huge_at = each(0, 63, 64, 100, 999)
  _ = checked_offsets(List.filled_by(1000, at => if at == huge_at { 1 << 55 } else { at % 3 }))
}

test "offsets read back on both sides of a block's edge" {
  // The mean step is under 2, so there are no low parts, and the second mark is at `jump` + 1.
  jump = each(1, 2) * block_bits + each(-3..=1)
  _ = checked_offsets(List.filled_by(5000, at => if at == 1 { jump } else { 0 }))
}

test "finding an offset doesn't walk across a huge record before it" {
  var offsets = checked_offsets(List.filled_by(20_000, at => if at == 1 { 1 << 40 } else { 1 }))
  expected = List.filled_by(100, index => offsets.get(index))

  // The huge record's zeros come first in the marks. A walk across them would count these.
  middle = offsets.samples[1] / 64 / 2
  expect offsets.marks[middle] == 0
  offsets.marks[middle] = u64.max_value()
  for index, offset in expected { expect offsets.get(index) == offset }
}

test "records of about 100 bits need under 10 bits each" {
  offsets = checked_offsets(List.filled_by(10_000, at => at * at % 200))
  expect 8 * offsets.byte_size() < 10 * 10_000
}

test "find_one agrees with looking at each bit" (word: u64) {
  ones = List.filled_by(64, at => at).filter(at => (word >> at) & 1 == 1)
  for skip, position in ones { expect find_one(word, skip) == position }
}
