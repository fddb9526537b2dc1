// A slow, plain account of which reference each list should have, and how many bits it should take.
// It's written from the spec and the descriptions of the format, and calls none of the package.

pub data Choice { refers_to: Int?, chain: Int, bits: Int }

// `sources` has the node that each list names, if it names one.
pub fn choices(
  lists: [List<Int>],
  window: Int,
  max_chain: Int,
  sources: Map<Int, Int> = Map(),
) -> List<Choice> {
  var chosen = List<Choice>()
  for node, list in lists {
    var allowed: List<Choice> = [Choice { refers_to: none, chain: 0, bits: bits_alone(node, list) }]
    for earlier in reverse max(node - window, 0)..node {
      if sources.get(node) is some(source) and earlier != source { continue }
      chain = chosen[earlier].chain + 1
      if chain > max_chain or list.is_empty() { continue }
      bits = bits_copying(node, list, node - earlier, lists[earlier])
      allowed.push(Choice { refers_to: earlier, chain, bits })
    }

    // The sort is stable, so the nearest wins a full tie.
    chosen.push(allowed.sorted_by(choice => (choice.bits, choice.chain))[0])
  }

  chosen
}

fn bits_alone(node: Int, list: [Int]) -> Int {
  if list.is_empty() { return count_bits(0) }
  count_bits(list.size) + count_bits(0) + remainder_bits(node, list)
}

fn bits_copying(node: Int, list: [Int], distance: Int, earlier: [Int]) -> Int {
  var lengths: List<Int> = [0], is_copying = true
  for neighbor in earlier {
    if list.has(neighbor) != is_copying {
      lengths.push(0)
      is_copying = not is_copying
    }

    lengths[lengths.size - 1] += 1
  }

  lengths.pop()
  var bits = count_bits(list.size) + count_bits(distance) + count_bits(lengths.size)
  for at, length in lengths {
    bits += count_bits(if at == 0 { length } else { length - 1 })
  }

  bits + remainder_bits(node, list.filter(neighbor => not earlier.has(neighbor)))
}

fn remainder_bits(node: Int, remainder: [Int]) -> Int {
  starts = remainder.filter(neighbor => not remainder.has(neighbor - 1))
  ends = remainder.filter(neighbor => not remainder.has(neighbor + 1))
  var bits = 0
  for at, start in starts {
    bits += gap_bits(if at == 0 { rank(node, start) } else { start - ends[at - 1] - 1 })
    if ends[at] > start { bits += gap_bits(0) + count_bits(ends[at] - start - 1) }
  }

  bits
}

// Counts the nodes that are nearer to the origin, or as near and lower.
fn rank(origin: Int, node: Int) -> Int {
  away = (node - origin).abs()
  if node < origin { 2 * away - 1 } else { away + min(away, origin) }
}

fn count_bits(number: Int) -> Int { 2 * log2(number + 1) + 1 }
fn gap_bits(number: Int) -> Int { log2(number + 1) / 4 + 3 + log2(number + 1) }

fn log2(number: Int) -> Int {
  if number < 2 { 0 } else { 1 + log2(number / 2) }
}
