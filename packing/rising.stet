// Words and lemmas for proofs about lists of numbers that rise. There's no code here.

// Each number is more than all those before it.
pub spec fn is_rising(list: [Int]) -> Bool {
  every later in 0..list.size {
    every at in 0..later { list[at] < list[later] }
  }
}

// How many of the numbers are less than the limit.
pub spec fn below(list: [Int], limit: Int) -> Int {
  opaque

  claim 0 <= result <= list.size

  list.count(number => number < limit)
}

// The least number that could come at this position, in a list that rises from 0 or above.
pub spec fn least_at(list: [Int], at: Int) -> Int {
  if 0 < at <= list.size { list[at - 1] + 1 } else { 0 }
}

// Consecutive numbers.
pub spec fn run(first: Int, length: Int) -> [Int] {
  opaque

  claim result.size == max(length, 0) and every at in 0..length { result[at] == first + at }

  range_list(first, first + length)
}

// The numbers of two rising lists that share none, in order.
pub spec fn merged(a: [Int], b: [Int]) -> [Int] {
  opaque

  decreases a.size + b.size

  if a.size == 0 or b.size == 0 { return a + b }
  if a[a.size - 1] > b[b.size - 1] { return merged(a[..a.size - 1], b) + [a[a.size - 1]] }
  merged(a, b[..b.size - 1]) + [b[b.size - 1]]
}

pub proof fn merging_keeps_all(a: [Int], b: [Int]) {
  spec both = merged(a, b)

  require is_rising(a), is_rising(b), every number in b { not a.has(number) }
  decreases a.size + b.size

  claim both.size == a.size + b.size
  claim every number in both { a.has(number) or b.has(number) }
  claim (every number in a { both.has(number) }) and every number in b { both.has(number) }
  claim is_rising(both)

  if a.size > 0 and b.size > 0 {
    if a[a.size - 1] > b[b.size - 1] {
      merging_keeps_all(a[..a.size - 1], b)
    } else {
      merging_keeps_all(a, b[..b.size - 1])
    }
  }
}

// Those that are below a limit come first.
pub proof fn below_is_a_position(list: [Int], limit: Int) {
  require is_rising(list)
  claim every at in 0..list.size { (list[at] < limit) == (at < below(list, limit)) }

  if list.size > 0 { below_is_a_position(list[..list.size - 1], limit) }
}

pub proof fn below_an_item(list: [Int], at: Int) {
  require is_rising(list), 0 <= at < list.size
  claim below(list, list[at]) == at
}

pub proof fn below_the_next(list: [Int], limit: Int) {
  require is_rising(list)
  claim below(list, limit + 1) == below(list, limit) + Int(list.has(limit))
  claim list.has(limit) == (below(list, limit) < list.size and list[below(list, limit)] == limit)
}

// What a slice of a rising list adds to another list's counts.
pub proof fn place_in_slice(
  other: [Int],
  list: [Int],
  start: Int,
  end: Int,
  limit: Int,
  joined: [Int],
) {
  spec place = below(list, limit)

  require is_rising(list), 0 <= start <= end <= list.size, joined == other + list[start..end]

  claim below(joined, limit) == below(other, limit) + min(max(place, start), end) - start
  claim joined.has(limit) == (other.has(limit) or (list.has(limit) and start <= place < end))

  below_is_a_position(list, limit)
  below_is_a_position(list[start..end], limit)
  below_the_next(list, limit)
}
