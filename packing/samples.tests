// Lists and streams for the tests in this folder.
import ./codes { Code, Stream, Writer }

pub fn stream_of(fields: [(Code, Int)]) -> Stream {
  var writer = Writer.new()
  for (code, number) in fields { writer.put(code, number) }
  writer.finish()
}

// Those of the first six nodes whose bits are set in the mask.
pub fn members(mask: Int) -> List<Int> {
  List.filled_by(6, n => n).filter(n => (mask >> n) & 1 == 1)
}
