// The checks that look inside a String, and the tests of making and reading one. The other tests
// are in tests/, by subject.
import ./core/builder { batch_bytes }
import ./core/fixtures { contents_of }
import ./core/plain {
  byte_count, codes_of, codes_of_text, edge_codes, expect_good_layout, found_in, run_of,
}
import ./core/prefix { expect_prefix_of }
import ./core/rope { expect_consistent, stale_bytes }
import ./core/width { Width }
import ./tests/helpers/making { Runs }

pub fn chunks_of(string: String) -> List<(Width, List<u32>)> {
  string.spans().map(span => contents_of(span))
}

pub fn shapes_of(string: String) -> List<(Width, Int)> {
  chunks_of(string).map(((width, codes)) => (width, Int(codes.size)))
}

pub fn chunk_sizes_of(string: String) -> List<Int> { string.spans().map(span => Int(span.size())) }

// Checks a string's characters, and every rule about how they're stored.
pub fn expect_holds(string: String, codes: [u32]) {
  chunks = chunks_of(string)
  expect chunks.flat_map(chunk => chunk.1) == codes
  expect string.size() == codes.size
  expect_good_layout(chunks)
  expect_consistent(string.rope)
  expect_prefix_of(string.prefix, codes)
  memory = string.memory()
  expect memory.one_byte == usage_at(:one, chunks) and memory.two_byte == usage_at(:two, chunks)
  expect memory.four_byte == usage_at(:four, chunks)

  // However it was edited, no wide character costs more than widening itself and 256 others.
  expect memory.total_bytes() <= codes.size + 3 * 257 * codes.count(code => code > 0xff)
}

// Reads a string in each way that a user can. An edit shifts all that follows the open chunk, so
// the positions include those on each side of every seam.
pub fn expect_reads_as(string: String, codes: [u32]) {
  expect string.to_codes() == codes and string.iter().list() == codes
  expect string.is_empty() == codes.is_empty() and string.get(codes.size) is none
  var seam = 0
  for span in string.spans() {
    for index in [seam, seam + span.size() / 2, seam + span.size() - 1] {
      expect string.at(index) == codes[index] and string.get(index) == codes[index]
    }

    // One character, and then a few that cross the seam, are sought from a little before them.
    start = max(seam - 5, 0)
    for pattern in [codes[seam..seam + 1], codes[max(seam - 2, 0)..].first_items(4)] {
      expect string.find(String.of_codes(pattern), start) == found_in(codes, pattern, start)
    }

    seam += span.size()
  }

  text = Text.from_chars(codes.map(code => Char.of(code) else '\u{fffd}'))
  expect string.to_text_lossy() == text
  if codes.find_where(code => Char.of(code) is none) is some(index) {
    expect string.to_text() fails refusal and refusal == NotUnicode { index, code: codes[index] }
  } else {
    expect string.to_text() == text
  }
}

fn usage_at(width: Width, chunks: [(Width, List<u32>)]) -> Usage {
  sizes = chunks.filter_map(chunk => if chunk.0 == width { Int(chunk.1.size) } else { none })
  Usage { chunks: sizes.size, characters: sizes.sum(), bytes: sizes.sum() * byte_count(width) }
}

// Checks a string straight after an edit: what it holds, and how many characters are at a width.
pub fn expect_at_most(limit: Int, width: Width, string: String, text: Str) {
  usage = if width is :four { string.memory().four_byte } else { string.memory().two_byte }
  expect usage.characters <= limit

  // The wide text is really gone, and hasn't just been left out of the report.
  expect stale_bytes(string.rope) <= string.memory().total_bytes()
  codes = codes_of_text(text)
  expect_holds(string, codes)
  fresh = String.of_codes(codes)
  expect string == fresh and string.hash() == fresh.hash()
}

test "a string gives back its characters in every way" (runs: Runs) {
  codes = codes_of(runs) + edge_codes
  string = String.of_codes(codes)
  expect_holds(string, codes)
  expect string.to_codes() == codes and string.iter().list() == codes
  for index in 0..codes.size by 7 { expect string.get(index) == codes[index] }
  expect string.get(-1) is none and string.get(codes.size) is none
}

test "the empty string" {
  empty = String.new()
  expect empty.is_empty() and empty.get(0) is none and empty.iter().count() == 0
  expect_holds(String.of_codes([]), [])
  expect_holds(empty.slice(0, 0), [])
  expect_holds(join([empty, empty]), [])
}

test "a string that's built in several batches has no small chunks at their seams" {
  batch_size = batch_bytes / 4
  codes = run_of(:one, batch_size - 4) + run_of(:four, 8) + run_of(:two, batch_size + 6)
  expect_holds(String.of_codes(codes), codes)
}

test "one emoji adds three bytes to a long string" {
  var string = String.of_codes(run_of(:one, 8192))
  expect string.memory().one_byte == Usage { chunks: 5, characters: 8192, bytes: 8192 }
  string.set(3000, 0x1_f600)
  expect string.memory() == Memory {
    one_byte: Usage { chunks: 6, characters: 8191, bytes: 8191 },
    two_byte: Usage {},
    four_byte: Usage { chunks: 1, characters: 1, bytes: 4 },
  }

  expect string.memory().total_bytes() == 8195
}

test "a log that's appended a line at a time reports one chunk for each" {
  line = String.of_text("a".repeat(230) + "ж".repeat(230) + "a".repeat(59) + "\n")
  var log = String.new()
  for _ in 0..4000 { log.append(line) }
  expect log.memory() == Memory {
    one_byte: Usage {},
    two_byte: Usage { chunks: 4000, characters: 2_080_000, bytes: 4_160_000 },
    four_byte: Usage {},
  }
}
