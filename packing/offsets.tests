// Packs the offsets that these steps lead to, and checks that each reads back.
fn checked_offsets(steps: [Int]) -> Offsets {
  var builder = Builder.new(), plain = List<Int>()
  for step in steps {
    plain.push((plain.last() else 0) + step)
    builder.push(plain[plain.size - 1])
  }

  offsets = builder.finish()
  for index, offset in plain { expect offsets.get(index) == offset }
  offsets
}

test "any offsets read back" (steps: List<u32>) { _ = checked_offsets(steps.map(n => Int(n))) }

test "offsets read back on both sides of a sample" {
  step = each(0, 1, 2, 63, 64, 1 << 40)
  size = each(0, 1, 63, 64, 65, 128, 129)
  _ = checked_offsets(List.filled(size, step))
}

test "offsets read back around one huge record" {
  huge_at = each(0, 63, 64, 100, 999)
  _ = checked_offsets(List.filled_by(1000, at => if at == huge_at { 1 << 55 } else { at % 3 }))
}

test "records of about 100 bits need under 10 bits each" {
  offsets = checked_offsets(List.filled_by(10_000, at => at * at % 200))
  expect 8 * offsets.byte_size() < 10 * 10_000
}

test "find_one agrees with looking at each bit" (word: u64) {
  ones = List.filled_by(64, at => at).filter(at => (word >> at) & 1 == 1)
  for skip, position in ones { expect find_one(word, skip) == position }
}
