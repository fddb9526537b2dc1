// Why damage breaks the seal, and why a graph has only one saved form.

part of saved

pub proof fn length_is_sealed(bytes: [u8], other: [u8]) {
  require is_sealed(bytes)
  claim if is_sealed(other) and (bytes.starts_with(other) or other.starts_with(bytes)) {
    other == bytes
  }
}

pub proof fn bytes_are_sealed(bytes: [u8], at: Int, byte: u8) {
  spec changed = bytes.with_item_at(at, byte)
  spec end = bytes.size - 4

  require is_sealed(bytes), 0 <= at < bytes.size

  claim byte == bytes[at] or not is_sealed(changed)

  if at < end { crc.crc32_shows_change(0, bytes[..end], at, byte) }
}

pub proof fn saved_form_is_unique(a: [u8], b: [u8], history: History) {
  spec end = a.size - 4

  require is_saved(a, history), is_saved(b, history)

  claim a == b

  codes.spelling_is_unique(a[52..end], b[52..end], history.records_before(history.size()))
  loads_same(a, 12, b, 12)
  loads_same(a, 20, b, 20)
  loads_same(a, 28, b, 28)
  loads_same(a, 36, b, 36)
  loads_same(a, 44, b, 44)
}
