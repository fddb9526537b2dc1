// Changes saved bytes so that the checksum doesn't show it. It's written from FORMAT.md, and calls
// none of the package. The files in tests/ use it too, but a script couldn't import one of those.
import crc

// Adds a right checksum to bytes that have none.
pub fn with_checksum(take bytes: List<u8>) -> List<u8> {
  bytes.put_le32(crc.crc32(0, bytes))
  bytes
}

// Changes the window that saved bytes state, and gives them a right checksum.
pub fn with_window(take bytes: List<u8>, window: Int) -> List<u8> {
  bytes.truncate(bytes.size - 4)
  bytes.store_le64(12, u64(window))
  with_checksum(bytes)
}
