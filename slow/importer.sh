#!/bin/sh
# Adds the package to an empty program, and releases that with no cache. An importer proves the
# package's guards from its claims again, without the hints in proofs/found, so a proof that passes
# here in the project can still stop their release. This takes over a minute, so the gate skips it.
set -eu

package=$(cd "$(dirname "$0")/.." && pwd)
program=$(mktemp -d)
trap 'rm -rf "$program"' EXIT
cd "$program"

stet new . tool empty
rm -f src/main.tests
stet add "$package" graphs/graphpack > added.txt 2>&1 || { cat added.txt; exit 1; }
cat added.txt
if grep -q "may not terminate" added.txt; then exit 1; fi

cat > src/main.stet <<'END'
import graphs/graphpack { Encoder, Graph }

data DeadEnd { node: Int }

fn main() {
  var encoder = Encoder.new()
  encoder.add([1, 2, 3, 40, 95])
  encoder.add([0, 2, 3, 40, 95])
  encoder.add([])
  graph = encoder.finish()

  var reader = graph.reader()
  Console.print("{graph.degree(1)} {graph.neighbors(1)} {graph.has_edge(1, 41)}")
  Console.print("{reader.neighbors(0)} {graph.layout(1).chain}")
  graph.each_list((node, list) => if list.is_empty() { fail DeadEnd { node } }) catch e {
    Console.print("{e.node}")
  }

  bytes = graph.save()
  var more = Encoder.resume(Graph.load(bytes, max_edges: 10))
  more.add([2, 3, 40, 95])
  more.add_copying([2, 3, 40, 95], source: 0)
  more.add_copying([7], source: 5) catch e { Console.print("{e}") }
  grown = more.finish()
  Console.print("{grown.neighbors(3)} {grown.options.window} {grown.layout(4).refers_to == 0}")
  _ = Graph.load(bytes, max_edges: 9) catch e {
    if e is :too_large(_) { Console.print("{e}") }
  }
}
END

stet release --fresh
test "$(out/main)" = "5 [0, 2, 3, 40, 95] false
[1, 2, 3, 40, 95] 1
2
can't copy from node 5, which has no list
[2, 3, 40, 95] 7 true
the graph is too large: its edge count, 10, is over max_edges"
echo "An importer can release."
