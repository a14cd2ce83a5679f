import sim
import ./core/builder { batch_bytes }
import ./core/casing { Case }
import ./core/fixtures { contents_of }
import ./core/plain {
  Length, byte_count, codes_of, codes_of_text, edge_codes, expect_good_layout, found_in, in_case,
  run_of, width_changers,
}
import ./core/prefix { expect_prefix_of }
import ./core/rope { expect_consistent, stale_bytes }
import ./core/width { Width }
import ./tests/helpers/counting { expect_counts_at, positions_near_seams }
import ./tests/helpers/making { Runs, doubled_to, with_case }
import ./tests/helpers/twins { Place, Twins }

pub fn chunks_of(string: String) -> List<(Width, List<u32>)> {
  string.spans().map(span => contents_of(span))
}

pub fn shapes_of(string: String) -> List<(Width, Int)> {
  chunks_of(string).map(((width, codes)) => (width, Int(codes.size)))
}

pub fn chunk_sizes_of(string: String) -> List<Int> { string.spans().map(span => Int(span.size())) }

// Checks a string's characters, and every rule about how they're stored.
pub fn expect_holds(string: String, codes: [u32]) {
  chunks = chunks_of(string)
  expect chunks.flat_map(chunk => chunk.1) == codes
  expect string.size() == codes.size
  expect_good_layout(chunks)
  expect_consistent(string.rope)
  expect_prefix_of(string.prefix, codes)
  memory = string.memory()
  expect memory.one_byte == usage_at(:one, chunks) and memory.two_byte == usage_at(:two, chunks)
  expect memory.four_byte == usage_at(:four, chunks)

  // However it was edited, no wide character costs more than widening itself and 256 others.
  expect memory.total_bytes() <= codes.size + 3 * 257 * codes.count(code => code > 0xff)
}

// Reads a string in each way that a user can. An edit shifts all that follows the open chunk, so
// the positions include those on each side of every seam.
pub fn expect_reads_as(string: String, codes: [u32]) {
  expect string.to_codes() == codes and string.iter().list() == codes
  expect string.is_empty() == codes.is_empty() and string.get(codes.size) is none
  var seam = 0
  for span in string.spans() {
    for index in [seam, seam + span.size() / 2, seam + span.size() - 1] {
      expect string.at(index) == codes[index] and string.get(index) == codes[index]
    }

    // One character, and then a few that cross the seam, are sought from a little before them.
    start = max(seam - 5, 0)
    for pattern in [codes[seam..seam + 1], codes[max(seam - 2, 0)..].first_items(4)] {
      expect string.find(String.of_codes(pattern), start) == found_in(codes, pattern, start)
    }

    seam += span.size()
  }

  text = Text.from_chars(codes.map(code => Char.of(code) else '\u{fffd}'))
  expect string.to_text_lossy() == text
  if codes.find_where(code => Char.of(code) is none) is some(index) {
    expect string.to_text() fails refusal and refusal == NotUnicode { index, code: codes[index] }
  } else {
    expect string.to_text() == text
  }
}

fn usage_at(width: Width, chunks: [(Width, List<u32>)]) -> Usage {
  sizes = chunks.filter_map(chunk => if chunk.0 == width { Int(chunk.1.size) } else { none })
  Usage { chunks: sizes.size, characters: sizes.sum(), bytes: sizes.sum() * byte_count(width) }
}

test "a string gives back its characters in every way" (runs: Runs) {
  codes = codes_of(runs) + edge_codes
  string = String.of_codes(codes)
  expect_holds(string, codes)
  expect string.to_codes() == codes and string.iter().list() == codes
  for index in 0..codes.size by 7 { expect string.get(index) == codes[index] }
  expect string.get(-1) is none and string.get(codes.size) is none
}

test "the empty string" {
  empty = String.new()
  expect empty.is_empty() and empty.get(0) is none and empty.iter().count() == 0
  expect_holds(String.of_codes([]), [])
  expect_holds(empty.slice(0, 0), [])
  expect_holds(join([empty, empty]), [])
}

test "a string that's built in several batches has no small chunks at their seams" {
  batch_size = batch_bytes / 4
  codes = run_of(:one, batch_size - 4) + run_of(:four, 8) + run_of(:two, batch_size + 6)
  expect_holds(String.of_codes(codes), codes)
}

// Checks a string straight after an edit: what it holds, and how many characters are at a width.
pub fn expect_at_most(limit: Int, width: Width, string: String, text: Str) {
  usage = if width is :four { string.memory().four_byte } else { string.memory().two_byte }
  expect usage.characters <= limit

  // The wide text is really gone, and hasn't just been left out of the report.
  expect stale_bytes(string.rope) <= string.memory().total_bytes()
  codes = codes_of_text(text)
  expect_holds(string, codes)
  fresh = String.of_codes(codes)
  expect string == fresh and string.hash() == fresh.hash()
}

test "one emoji adds three bytes to a long string" {
  var string = String.of_codes(run_of(:one, 8192))
  expect string.memory().one_byte == Usage { chunks: 5, characters: 8192, bytes: 8192 }
  string.set(3000, 0x1_f600)
  expect string.memory() == Memory {
    one_byte: Usage { chunks: 6, characters: 8191, bytes: 8191 },
    two_byte: Usage {},
    four_byte: Usage { chunks: 1, characters: 1, bytes: 4 },
  }

  expect string.memory().total_bytes() == 8195
}

fn expect_cases(codes: [u32], upper: [u32], lower: [u32]) {
  string = String.of_codes(codes)
  expect_holds(with_case(string, :upper, 0, codes.size), upper)
  expect_holds(with_case(string, :lower, 0, codes.size), lower)
}

fn expect_text_cases(text: Str, upper: Str, lower: Str) {
  expect_cases(codes_of_text(text), codes_of_text(upper), codes_of_text(lower))
}

test "a range is put in upper or lower case, and the rest is left alone" {
  expect_text_cases("Hello, Wörld!", "HELLO, WÖRLD!", "hello, wörld!")
  string = String.of_text("Hello, Wörld!")
  expect with_case(string, :upper, 7, 10) == String.of_text("Hello, WÖRld!")
  expect with_case(string, :upper, 5, 5) == string
  expect_text_cases("", "", "")
}

test "the characters beside the letters have no case" {
  expect_cases(
    [0x40, 0x41, 0x5a, 0x5b, 0x60, 0x61, 0x7a, 0x7b, 0xd7, 0xf7],
    [0x40, 0x41, 0x5a, 0x5b, 0x60, 0x41, 0x5a, 0x7b, 0xd7, 0xf7],
    [0x40, 0x61, 0x7a, 0x5b, 0x60, 0x61, 0x7a, 0x7b, 0xd7, 0xf7],
  )
}

test "one character becomes one character, whatever its neighbors" {
  expect_text_cases("Straße ΟΔΟΣ ёж", "STRAßE ΟΔΟΣ ЁЖ", "straße οδοσ ёж")
  expect_cases([0x1c5], [0x1c4], [0x1c6])
}

test "a number that isn't Unicode has no case, even in a pair of surrogates" {
  string = String.of_codes([0x1_0428, 0x1_f389, 0x4e2d, 0xd801, 0xdc28, 0x11_0061, 0x61])
  expect_holds(with_case(string, :upper, 0, 7), [
    0x1_0400, 0x1_f389, 0x4e2d, 0xd801, 0xdc28, 0x11_0061, 0x41,
  ])
}

test "changing case around an emoji leaves the report as it was" {
  var string = String.of_text("a".repeat(10_000))
  string.insert(5000, String.of_text("🎉"))
  upper = with_case(string, :upper, 1, 10_000)
  expect_holds(upper, codes_of_text("a" + "A".repeat(4999) + "🎉" + "A".repeat(4999) + "a"))
  expect upper.memory() == string.memory()
}

test "case is changed at the end of the longest string" {
  var string = doubled_to(1 << 56, String.of_text("ab\r\n"))
  string.uppercase_range((1 << 56) - 4, 1 << 56)
  expect string.size() == 1 << 56 and string.line_count() == (1 << 54) + 1
  expect string.line((1 << 54) - 1) == String.of_text("AB")
  for line in [0, (1 << 54) - 2] { expect string.line(line) == String.of_text("ab") }
}

// Closing this chunk in the usual way would cut the letters from the wide character.
test "letters that were typed after a wide character keep their width when the case changes" {
  var string = String.of_text(each("", "a".repeat(5000)))
  (wide, count) = each((u32(0x1_f389), 120), (0x436, 256))
  for _ in 0..100 { string.push(wide) }
  for _ in 0..count { string.push('a') }
  size = Int(string.size())
  for (start, end) in [(0, 1), (0, size), (size - 1, size)] {
    expect shapes_of(with_case(string, :upper, start, end)) == shapes_of(string)
  }
}

test "a character whose other case has another width leaves its chunk at the narrowest" {
  expect_text_cases("µÿ", "\u{39c}Ÿ", "µÿ")
  expect_text_cases("ıſ", "IS", "ıſ")
  expect_text_cases("İŸẞ\u{212a}\u{212b}", "İŸẞ\u{212a}\u{212b}", "iÿßkå")
  string = String.of_text("a".repeat(1000) + "ÿ" + "a".repeat(999))
  upper = with_case(string, :upper, 0, 2000)
  expect shapes_of(upper) == [(:one, 1000), (:two, 1), (:one, 999)]
  expect shapes_of(with_case(upper, :lower, 0, 2000)) == [(:one, 2000)]
}

test "the report follows the characters that widen in upper case" {
  set_time_limit(120s)
  string = String.of_text(("a".repeat(99) + "µ").repeat(10_000))
  expect string.memory().total_bytes() == 1_000_000
  upper = with_case(string, :upper, 0, 1_000_000)
  expect upper == String.of_text(("A".repeat(99) + "\u{39c}").repeat(10_000))
  expect upper.memory().two_byte.characters >= 10_000 and upper.memory().four_byte == Usage {}
}

test "letters don't stay wide once all but one of the wide characters among them have narrowed" {
  text = "ж" + ("a".repeat(99) + "ı").repeat(9)
  upper = with_case(String.of_text(text), :upper, 0, 901)
  expect_at_most(257, :two, upper, "Ж" + ("A".repeat(99) + "I").repeat(9))
}

test "the UTF-8 offsets follow a character whose other case has another size" {
  string = with_case(String.of_text("Ⱥ\r\n".repeat(2000)), :lower, 3, 6000)
  expect string.size_in(:utf8) == 9999 and string.offset_of(6, :utf8) == 9
}

// Picks a character whose case matters. Most mistakes would be at those that change width.
type Cased = changer(u8) | steady(u8)

const steady_codes: [u32] = [0x0a, 0x0d, 0xe9, 0xc9, 0x23a, 0x2c65, 0x436, 0x1_0400, 0x1_0428]

fn Cased.code(self) -> u32 {
  match self {
    :changer(number) => width_changers[Int(number) % width_changers.size]
    :steady(number) => steady_codes[Int(number) % steady_codes.size]
  }
}

// One of those characters, and how many ASCII letters follow it.
type Phrase { first: Cased, length: Length, extra: u8 }
type Phrases = List<Phrase> where it.size <= 8

fn Phrase.codes(self) -> List<u32> {
  size = @length.size - 1 + Int(@extra % 8)
  [@first.code()] + List.filled_by(size, i => u32("aBcDe".bytes[i % 5]))
}

type CaseSteps = List<(Place, Phrase, Place, Place, Case)> where 1 <= it.size <= 3

// Typing leaves chunks that `of_codes` wouldn't make, and one of them open.
test "changing case agrees with a list, and keeps the report if it can, after typing" (
  phrases: Phrases,
  steps: CaseSteps,
  unit: Unit,
) {
  set_time_limit(120s)
  codes = phrases.flat_map(phrase => phrase.codes())
  var twins = Twins { string: String.of_codes(codes), model: codes }
  for (place, phrase, a, b, case) in steps {
    cursor = twins.position(place)
    for index, code in phrase.codes().first_items(300) {
      twins.replace_range(cursor + index, cursor + index, [code])
    }

    twins.keep_version()
    twins.apply(:change_case(a, b, case))
  }

  expect_counts_at(twins.string, twins.model, positions_near_seams(twins.string), [unit])
  twins.expect_versions_unchanged()
}

// A character whose case matters, and where it's typed.
type Sprinkles = List<(Cased, u32)> where it.size <= 4

test "changing case only takes memory near the characters that change" (
  runs: Runs,
  sprinkles: Sprinkles,
  margins: (u16, u16),
  case: Case,
) {
  set_time_limit(120s)
  filler = codes_of(runs) + ['.']
  var original = doubled_to(140_000, String.of_codes(in_case(filler, 0, filler.size, case)))
  (start, end) = (Int(margins.0), original.size() - margins.1)
  var changes = 0
  for (cased, place) in sprinkles {
    (index, code) = (Int(place) % original.size(), cased.code())
    original.set(index, code)
    if start <= index < end and in_case([code], 0, 1, case) != [code] { changes += 1 }
  }

  // The chunk that was edited last may have to be put back in its page.
  pages = changes + Int(stale_bytes(original.rope) > 0)
  allocated = sim.bytes_allocated(() => { _ = with_case(original, case, start, end) })
  expect allocated <= 1000 + 50_000 * pages
}
