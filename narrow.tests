import ./core/plain { Run, codes_of, decoded, edge_codes, expect_good_layout, run_of }
import ./core/tree { expect_balanced }
import ./core/width { Width }

type Runs = List<Run> where it.size <= 6

fn chunks_of(string: String) -> List<(Width, List<u32>)> {
  string.spans().map(span => (span.width, decoded(span.bytes, span.width)))
}

fn shapes_of(string: String) -> List<(Width, Int)> {
  chunks_of(string).map(((width, codes)) => (width, Int(codes.size)))
}

// Checks a string's characters, and every rule about how they're stored.
fn expect_holds(string: String, codes: [u32]) {
  chunks = chunks_of(string)
  expect chunks.flat_map(chunk => chunk.1) == codes
  expect string.size() == codes.size
  expect_good_layout(chunks)
  expect_balanced(string.tree)
}

test "a string gives back its characters in every way" (runs: Runs) {
  codes = codes_of(runs) + edge_codes
  string = String.of_codes(codes)
  expect_holds(string, codes)
  expect string.to_codes() == codes and string.iter().list() == codes
  for index in 0..codes.size by 7 { expect string.get(index) == codes[index] }
  expect string.get(-1) is none and string.get(codes.size) is none
}

test "the empty string" {
  empty = String.new()
  expect empty.is_empty() and empty.get(0) is none and empty.iter().count() == 0
  expect_holds(String.of_codes([]), [])
  expect_holds(empty.slice(0, 0), [])
  expect_holds(join([empty, empty]), [])
}

test "a string that's built in several batches has no small chunks at their seams" {
  codes = run_of(:one, 16_380) + run_of(:four, 8) + run_of(:two, 16_390)
  expect_holds(String.of_codes(codes), codes)
}

test "a slice that leaves out the emoji is narrow, and in one chunk" {
  string = String.of_codes(run_of(:one, 1000) + run_of(:four, 1) + run_of(:one, 999))
  expect shapes_of(string.slice(0, 1000)) == [(:one, 1000)]
  expect shapes_of(string.slice(1001, 2000)) == [(:one, 999)]
  expect shapes_of(join([string.slice(0, 1000), string.slice(1001, 2000)])) == [(:one, 1999)]
}

test "a merge that widens a chunk can lead to another" {
  parts = [run_of(:four, 10), run_of(:one, 100), run_of(:two, 1)].map(run => String.of_codes(run))
  expect shapes_of(join(parts[..2])) == [(:four, 10), (:one, 100)]
  expect shapes_of(join(parts)) == [(:four, 111)]
  expect shapes_of(join([parts[2], join([parts[1], parts[0]])])) == [(:four, 111)]
}

test "joining agrees with lists" (parts: List<Run>, separator: Run) {
  lists = parts.first_items(8).map(run => codes_of([run]))
  between = codes_of([separator])
  strings = lists.map(codes => String.of_codes(codes))
  expect_holds(join(strings), lists.flatten())
  expect_holds(join(strings, String.of_codes(between)), lists.join(between))
}
