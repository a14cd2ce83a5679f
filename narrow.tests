import sim
import tasks
import ./core/builder { batch_bytes }
import ./core/casing { Case }
import ./core/fixtures { contents_of }
import ./core/plain {
  Length, Run, byte_count, codes_of, codes_of_text, counted_codes, edge_codes, expect_good_layout,
  found_in, in_case, line_ranges, run_of, width_changers,
}
import ./core/prefix { expect_prefix_of }
import ./core/rope { expect_consistent, stale_bytes }
import ./core/width { Width }
import ./tests/helpers/calls { Call }
import ./tests/helpers/counting { expect_counts_at, offsets_in, positions_near_seams }
import ./tests/helpers/making { Runs, doubled_to, with_case }
import ./tests/helpers/twins { Place, Step, Twins }

pub fn chunks_of(string: String) -> List<(Width, List<u32>)> {
  string.spans().map(span => contents_of(span))
}

pub fn shapes_of(string: String) -> List<(Width, Int)> {
  chunks_of(string).map(((width, codes)) => (width, Int(codes.size)))
}

pub fn chunk_sizes_of(string: String) -> List<Int> { string.spans().map(span => Int(span.size())) }

// Checks a string's characters, and every rule about how they're stored.
pub fn expect_holds(string: String, codes: [u32]) {
  chunks = chunks_of(string)
  expect chunks.flat_map(chunk => chunk.1) == codes
  expect string.size() == codes.size
  expect_good_layout(chunks)
  expect_consistent(string.rope)
  expect_prefix_of(string.prefix, codes)
  memory = string.memory()
  expect memory.one_byte == usage_at(:one, chunks) and memory.two_byte == usage_at(:two, chunks)
  expect memory.four_byte == usage_at(:four, chunks)

  // However it was edited, no wide character costs more than widening itself and 256 others.
  expect memory.total_bytes() <= codes.size + 3 * 257 * codes.count(code => code > 0xff)
}

// Reads a string in each way that a user can. An edit shifts all that follows the open chunk, so
// the positions include those on each side of every seam.
pub fn expect_reads_as(string: String, codes: [u32]) {
  expect string.to_codes() == codes and string.iter().list() == codes
  expect string.is_empty() == codes.is_empty() and string.get(codes.size) is none
  var seam = 0
  for span in string.spans() {
    for index in [seam, seam + span.size() / 2, seam + span.size() - 1] {
      expect string.at(index) == codes[index] and string.get(index) == codes[index]
    }

    // One character, and then a few that cross the seam, are sought from a little before them.
    start = max(seam - 5, 0)
    for pattern in [codes[seam..seam + 1], codes[max(seam - 2, 0)..].first_items(4)] {
      expect string.find(String.of_codes(pattern), start) == found_in(codes, pattern, start)
    }

    seam += span.size()
  }

  text = Text.from_chars(codes.map(code => Char.of(code) else '\u{fffd}'))
  expect string.to_text_lossy() == text
  if codes.find_where(code => Char.of(code) is none) is some(index) {
    expect string.to_text() fails refusal and refusal == NotUnicode { index, code: codes[index] }
  } else {
    expect string.to_text() == text
  }
}

fn usage_at(width: Width, chunks: [(Width, List<u32>)]) -> Usage {
  sizes = chunks.filter_map(chunk => if chunk.0 == width { Int(chunk.1.size) } else { none })
  Usage { chunks: sizes.size, characters: sizes.sum(), bytes: sizes.sum() * byte_count(width) }
}

test "a string gives back its characters in every way" (runs: Runs) {
  codes = codes_of(runs) + edge_codes
  string = String.of_codes(codes)
  expect_holds(string, codes)
  expect string.to_codes() == codes and string.iter().list() == codes
  for index in 0..codes.size by 7 { expect string.get(index) == codes[index] }
  expect string.get(-1) is none and string.get(codes.size) is none
}

test "the empty string" {
  empty = String.new()
  expect empty.is_empty() and empty.get(0) is none and empty.iter().count() == 0
  expect_holds(String.of_codes([]), [])
  expect_holds(empty.slice(0, 0), [])
  expect_holds(join([empty, empty]), [])
}

test "a string that's built in several batches has no small chunks at their seams" {
  batch_size = batch_bytes / 4
  codes = run_of(:one, batch_size - 4) + run_of(:four, 8) + run_of(:two, batch_size + 6)
  expect_holds(String.of_codes(codes), codes)
}

// Checks a string straight after an edit: what it holds, and how many characters are at a width.
pub fn expect_at_most(limit: Int, width: Width, string: String, text: Str) {
  usage = if width is :four { string.memory().four_byte } else { string.memory().two_byte }
  expect usage.characters <= limit

  // The wide text is really gone, and hasn't just been left out of the report.
  expect stale_bytes(string.rope) <= string.memory().total_bytes()
  codes = codes_of_text(text)
  expect_holds(string, codes)
  fresh = String.of_codes(codes)
  expect string == fresh and string.hash() == fresh.hash()
}

test "one emoji adds three bytes to a long string" {
  var string = String.of_codes(run_of(:one, 8192))
  expect string.memory().one_byte == Usage { chunks: 5, characters: 8192, bytes: 8192 }
  string.set(3000, 0x1_f600)
  expect string.memory() == Memory {
    one_byte: Usage { chunks: 6, characters: 8191, bytes: 8191 },
    two_byte: Usage {},
    four_byte: Usage { chunks: 1, characters: 1, bytes: 4 },
  }

  expect string.memory().total_bytes() == 8195
}

fn Call.is_in_bounds(self, size: Int, start: Int, end: Int) -> Bool {
  match self {
    :at | :set => 0 <= start < size
    :insert | :find | :tail | :append_tail => 0 <= start <= size
    :head => 0 <= end <= size
    :slice | :replace_range | :remove_range | :uppercase_range | :lowercase_range | :paste_itself =>
      0 <= start <= end <= size
  }
}

fn Call.panics(self, original: String, start: Int, end: Int, other: String = String.new()) -> Bool {
  panics_on_copy(original, (edit string) => @make(edit string, start, end, other))
}

test "a call panics if it's out of bounds, and only then" {
  (call, other) = (each(Call.all), String.of_text(each("", "xy")))
  var string = String.of_codes(run_of(:one, each(0, 5, 6000)))

  // After a removal, the tree still has positions that the string doesn't.
  if each(false, true) and not string.is_empty() { string.remove_range(1, 3) }
  size = Int(string.size())
  positions = [Int.min_value(), -1, 0, size - 1, size, size + 1, Int.max_value()]
  for start in positions {
    expect (string.get(start) is none) == not Call.at.is_in_bounds(size, start, start)
    for end in positions {
      expect call.panics(string, start, end, other) == not call.is_in_bounds(size, start, end)
    }
  }
}

fn panics_on_copy(original: String, change: fn(edit String)) -> Bool {
  sim.allow_panics(1000)
  tasks.isolated(() => {
    var string = copy original
    change(edit string)
  }) catch _ {
    return true
  }

  false
}

test "a string can have 2^56 characters, and panics at one more" {
  var string = doubled_to(1 << 56, String.of_text("a"))

  // This opens the last chunk, which then has room for more.
  if each(false, true) {
    string.remove_range(string.size() - 1, string.size())
    string.push('a')
  }

  expect string.size() == 1 << 56 and string.at((1 << 56) - 1) == 'a'
  expect not panics_on_copy(string, (edit full) => full.set(1 << 55, 0x1_f600))
  expect panics_on_copy(string, (edit full) => full.push('a'))
  expect panics_on_copy(string, (edit full) => full.insert(0, String.of_text("ab")))
  expect panics_on_copy(string, (edit full) => full.append(copy full))
  expect panics_on_copy(string, (edit full) => { full = join([full, String.of_text("a")]) })
}

fn up_to(last: Int) -> List<Int> { List.filled_by(last + 1, number => number) }

test "offsets count bytes or units, and one that's inside a character gives its position" {
  string = String.of_text("aé’🎉b")
  expect up_to(5).map(position => string.offset_of(position, :utf8)) == [0, 1, 3, 6, 10, 11]
  expect up_to(5).map(position => string.offset_of(position, :utf16)) == [0, 1, 2, 3, 5, 6]
  for offset in 6..=9 { expect string.position_of(offset, :utf8) == 3 }
  for offset in 3..=4 { expect string.position_of(offset, :utf16) == 3 }
}

test "a character that UTF-8 can't hold counts as U+FFFD, even in a pair of surrogates" {
  string = String.of_codes([
    0x7f, 0x80, 0x7ff, 0x800, 0xffff, 0x1_0000, 0x10_ffff, 0x11_0000, 0xd83c, 0xdf89,
  ])
  expect string.size_in(:utf8) == 28 and string.to_text_lossy().size == 28
  expect string.size_in(:utf16) == 12
}

// Picks a character that matters to the counts. Most mistakes would be at a CR or an LF.
type Counted = cr | lf | other(u8)

fn Counted.code(self) -> u32 {
  match self {
    :cr => 0x0d
    :lf => 0x0a
    :other(number) => counted_codes[Int(number) % counted_codes.size]
  }
}

test "a short string counts as a list does, at every position" (picks: List<Counted>) {
  codes = picks.first_items(70).map(pick => pick.code())
  expect_counts_at(String.of_codes(codes), codes, up_to(codes.size))
}

// Each run starts with an LF and ends with a CR, so they meet in a break that's often on a seam.
fn with_breaks(runs: [Run]) -> List<u32> {
  runs.flat_map(run => [u32(0x0a)] + codes_of([run]) + [0x0d])
}

type CountedSteps = List<(Step, Place, Counted)> where it.size <= 4

test "the counts are right after every edit, and in the copies" (
  runs: Runs,
  steps: CountedSteps,
  unit: Unit,
) {
  set_time_limit(120s)
  var twins = Twins { string: String.of_codes(with_breaks(runs)), model: with_breaks(runs) }
  for (step, place, pick) in steps {
    twins.keep_version()
    twins.apply(step)
    twins.keep_version()
    twins.apply(:type_at(place, :other(pick.code())))
  }

  twins.keep_version()
  for (string, codes) in twins.earlier {
    expect_counts_at(string, codes, positions_near_seams(string), [unit])
  }
}

fn texts_of_lines(string: String) -> List<Text> {
  lines = List.filled_by(string.line_count(), line => string.line(line))
  expect string.lines().list() == lines
  lines.map(line => line.to_text_lossy())
}

test "an LF, a CR, and a CR with its LF each end a line" {
  string = String.of_text("a\r\nb\rc\n\rd")
  expect texts_of_lines(string) == ["a", "b", "c", "", "d"]
  expect up_to(4).map(line => Int(string.line_start(line))) == [0, 3, 5, 7, 8]
  expect up_to(4).map(line => Int(string.line_end(line))) == [1, 4, 6, 7, 9]
  expect up_to(9).map(position => string.line_of(position)) == [0, 0, 0, 1, 1, 2, 2, 3, 4, 4]
  expect texts_of_lines(String.new()) == [""] and texts_of_lines(String.of_text("a\n")) == ["a", ""]
}

test "nothing else ends a line" {
  expect String.of_codes([0x0c, 0x85, 0x10a, 0xd0a, 0x2028, 0x1_000d]).line_count() == 1
}

test "an edit or a slice can part a CR from its LF, and they can be joined again" {
  var string = String.of_text("a\r\nb")
  earlier = copy string
  expect string.line_count() == 2
  string.insert(2, String.of_text("🎉"))
  expect texts_of_lines(string) == ["a", "🎉", "b"] and earlier.line_count() == 2
  string.remove_range(2, 3)
  expect string.line_count() == 2
  var left = string.slice(0, 2)
  right = string.slice(2, 4)
  expect left.line_count() == 2 and right.line_count() == 2
  left.append(right)
  expect left.line_count() == 2
}

// test/counting.stet tries every size up to 5,000. These put the CR at the ends of chunks and
// pages.
test "a CR and its LF are one break wherever they're stored, however the string was made" {
  size = each(0, 1, 127, 128, 511, 512, 1919, 2047, 2048, 3839, 3967, 3968, 5000)
  (first, second) = ("a".repeat(size) + "\r", "\n" + "中".repeat(5000))
  var appended = String.of_text(first), pushed = String.new()
  appended.append(String.of_text(second))
  for char in (first + second).chars { pushed.push(u32(char)) }
  for string in [appended, String.of_text(first + second), pushed] {
    expect string.line_count() == 2 and string.size_in(:utf8) == size + 15_002
    expect string.line_end(0) == size and string.line_start(1) == size + 2
  }
}

test "lines and offsets are found in the longest string" {
  string = doubled_to(1 << 56, String.of_text("\n🎉a\r"))
  expect string.size() == 1 << 56 and string.line_count() == (1 << 54) + 2
  expect string.size_in(:utf8) == 7 << 54 and string.size_in(:utf16) == 5 << 54
  expect string.line(1 << 54) == String.of_text("🎉a")
  expect string.line_start(1 << 54) == (1 << 56) - 3
  expect string.position_of((7 << 54) - 3, :utf8) == (1 << 56) - 3
  expect string.line((1 << 54) + 1).is_empty()
}

test "a column counts in the unit that's asked for, and stops at the end of its line" {
  string = String.of_text("x\r\n🎉é=1\r\nz")
  expect string.location_of(5, :characters) == Location { line: 1, column: 2 }
  expect string.location_of(5, :utf8) == Location { line: 1, column: 6 }
  expect string.location_of(5, :utf16) == Location { line: 1, column: 3 }
  for position in [7, 8] {
    expect string.location_of(position, :utf16) == Location { line: 1, column: 5 }
  }

  expect string.position_at(1, 1, :utf16) == 3 and string.position_at(1, 2, :utf16) == 4
  for column in [5, 6, Int.max_value()] { expect string.position_at(1, column, :utf16) == 7 }
}

test "the counts don't overflow when the longest string is all breaks, or all emoji" {
  size = 1 << 56
  var breaks = doubled_to(size, String.of_text(each("\n", "\r")))
  var emoji = doubled_to(size, String.of_text("🎉"))

  // This opens the last chunk of each.
  if each(false, true) {
    breaks.set(size - 1, '\r')
    emoji.set(size - 1, 0x1_f600)
  }

  expect breaks.line_count() == size + 1 and breaks.line(size).is_empty()
  expect breaks.location_of(size, :utf8) == Location { line: size, column: 0 }
  expect breaks.position_at(size, Int.max_value(), :utf16) == size
  expect emoji.size_in(:utf8) == 4 * size and emoji.line(0).size() == size
  expect emoji.location_of(size, :utf8) == Location { line: 0, column: 4 * size }
  expect emoji.position_at(0, 4 * size - 1, :utf8) == size - 1
  expect emoji.position_at(0, Int.max_value(), :utf8) == size
}

// Each call that takes a line, a position, an offset or a column.
type Query =
  | line_start
  | line_end
  | line
  | line_of
  | offset_of
  | position_of
  | location_of
  | position_at_line
  | position_at_column

fn Query.panics(self, original: String, number: Int, unit: Unit) -> Bool {
  panics_on_copy(original, (edit string) => match self {
    :line_start => _ = string.line_start(number)
    :line_end => _ = string.line_end(number)
    :line => _ = string.line(number)
    :line_of => _ = string.line_of(number)
    :offset_of => _ = string.offset_of(number, unit)
    :position_of => _ = string.position_of(number, unit)
    :location_of => _ = string.location_of(number, unit)
    :position_at_line => _ = string.position_at(number, 0, unit)
    :position_at_column => _ = string.position_at(0, number, unit)
  })
}

fn Query.last_in_bounds(self, codes: [u32], unit: Unit) -> Int {
  match self {
    :line_start | :line_end | :line | :position_at_line => line_ranges(codes).size - 1
    :line_of | :offset_of | :location_of => codes.size
    :position_of => offsets_in(codes, unit)[codes.size]
    :position_at_column => Int.max_value()
  }
}

test "a line, a position, an offset or a column panics if it's out of bounds, and only then" {
  (query, unit) = (each(Query.all), each(Unit.all))
  var string = String.of_text(each("", "a\né", "🎉a\r\n".repeat(1000)))

  // After a removal, the tree still has lines and offsets that the string doesn't.
  if string.size() > 8 { string.remove_range(4, 8) }
  last = query.last_in_bounds(string.to_codes(), unit)
  for number in [Int.min_value(), -1, 0, last, last.saturating_add(1), Int.max_value()] {
    expect query.panics(string, number, unit) == not (0 <= number <= last)
  }
}

test "the end of a string is in bounds, and what's past it isn't" {
  string = String.of_text("a\né")
  expect string.offset_of(3, :utf8) == 4 and string.offset_of(3, :utf16) == 3
  expect string.position_of(4, :utf8) == 3 and string.position_of(3, :utf16) == 3
  expect string.line(1) == String.of_text("é")
  refused: List<(Query, Int, Unit)> = [
    (:line, 2, :characters),
    (:line, -1, :characters),
    (:line_of, 4, :characters),
    (:line_of, -1, :characters),
    (:position_of, 5, :utf8),
    (:position_of, 4, :utf16),
    (:position_of, -1, :utf8),
    (:position_at_column, -1, :utf16),
  ]
  for (query, number, unit) in refused { expect query.panics(string, number, unit) }
}

test "going through the lines doesn't read the whole of a long one, and stops after the last" {
  var string = doubled_to(1 << 55, String.of_text("a"))
  string.append(String.of_text("\r\nb\r"))
  var rest = string.lines()
  for size in [1 << 55, 1, 0] { expect rest.next().map(line => Int(line.size())) == size }
  expect rest.next() is none and rest.next() is none
}

test "a line that's nearly all of the longest string is sliced out, straight after an edit" {
  var string = doubled_to(1 << 56, String.of_text("a"))
  string.set(5, '\n')
  expect string.line(1).size() == (1 << 56) - 6
  expect string.lines().map(line => Int(line.size())) == [5, (1 << 56) - 6]
}

// README.md's example.
fn apply_edit(edit document: String, start: Location, end: Location, new_text: Str) {
  document.replace_range(
    position_in(document, start),
    position_in(document, end),
    String.of_text(new_text),
  )
}

fn position_in(document: String, location: Location) -> Int {
  if location.line >= document.line_count() { return document.size() }
  document.position_at(location.line, location.column, :utf16)
}

test "a language server's edit is applied, even if it ends past a line or the document" {
  var document = String.of_text("x\r\n🎉é=1\r\nz")
  apply_edit(edit document, Location { line: 1, column: 4 }, Location { line: 1, column: 99 }, "42")
  expect document == String.of_text("x\r\n🎉é=42\r\nz")
  expect document.location_of(8, :characters) == Location { line: 1, column: 5 }
  apply_edit(edit document, Location { line: 1, column: 2 }, Location { line: 3, column: 0 }, "")
  expect document == String.of_text("x\r\n🎉")
}

fn expect_cases(codes: [u32], upper: [u32], lower: [u32]) {
  string = String.of_codes(codes)
  expect_holds(with_case(string, :upper, 0, codes.size), upper)
  expect_holds(with_case(string, :lower, 0, codes.size), lower)
}

fn expect_text_cases(text: Str, upper: Str, lower: Str) {
  expect_cases(codes_of_text(text), codes_of_text(upper), codes_of_text(lower))
}

test "a range is put in upper or lower case, and the rest is left alone" {
  expect_text_cases("Hello, Wörld!", "HELLO, WÖRLD!", "hello, wörld!")
  string = String.of_text("Hello, Wörld!")
  expect with_case(string, :upper, 7, 10) == String.of_text("Hello, WÖRld!")
  expect with_case(string, :upper, 5, 5) == string
  expect_text_cases("", "", "")
}

test "the characters beside the letters have no case" {
  expect_cases(
    [0x40, 0x41, 0x5a, 0x5b, 0x60, 0x61, 0x7a, 0x7b, 0xd7, 0xf7],
    [0x40, 0x41, 0x5a, 0x5b, 0x60, 0x41, 0x5a, 0x7b, 0xd7, 0xf7],
    [0x40, 0x61, 0x7a, 0x5b, 0x60, 0x61, 0x7a, 0x7b, 0xd7, 0xf7],
  )
}

test "one character becomes one character, whatever its neighbors" {
  expect_text_cases("Straße ΟΔΟΣ ёж", "STRAßE ΟΔΟΣ ЁЖ", "straße οδοσ ёж")
  expect_cases([0x1c5], [0x1c4], [0x1c6])
}

test "a number that isn't Unicode has no case, even in a pair of surrogates" {
  string = String.of_codes([0x1_0428, 0x1_f389, 0x4e2d, 0xd801, 0xdc28, 0x11_0061, 0x61])
  expect_holds(with_case(string, :upper, 0, 7), [
    0x1_0400, 0x1_f389, 0x4e2d, 0xd801, 0xdc28, 0x11_0061, 0x41,
  ])
}

test "changing case around an emoji leaves the report as it was" {
  var string = String.of_text("a".repeat(10_000))
  string.insert(5000, String.of_text("🎉"))
  upper = with_case(string, :upper, 1, 10_000)
  expect_holds(upper, codes_of_text("a" + "A".repeat(4999) + "🎉" + "A".repeat(4999) + "a"))
  expect upper.memory() == string.memory()
}

test "case is changed at the end of the longest string" {
  var string = doubled_to(1 << 56, String.of_text("ab\r\n"))
  string.uppercase_range((1 << 56) - 4, 1 << 56)
  expect string.size() == 1 << 56 and string.line_count() == (1 << 54) + 1
  expect string.line((1 << 54) - 1) == String.of_text("AB")
  for line in [0, (1 << 54) - 2] { expect string.line(line) == String.of_text("ab") }
}

test "changing case panics out of bounds, and an empty range at the end changes nothing" {
  string = String.of_text("abc")
  for (start, end) in [(-1, 2), (2, 1), (0, 4)] {
    expect each(Call.uppercase_range, Call.lowercase_range).panics(string, start, end)
  }

  expect with_case(string, each(Case.all), 3, 3) == string
}

// Closing this chunk in the usual way would cut the letters from the wide character.
test "letters that were typed after a wide character keep their width when the case changes" {
  var string = String.of_text(each("", "a".repeat(5000)))
  (wide, count) = each((u32(0x1_f389), 120), (0x436, 256))
  for _ in 0..100 { string.push(wide) }
  for _ in 0..count { string.push('a') }
  size = Int(string.size())
  for (start, end) in [(0, 1), (0, size), (size - 1, size)] {
    expect shapes_of(with_case(string, :upper, start, end)) == shapes_of(string)
  }
}

test "a character whose other case has another width leaves its chunk at the narrowest" {
  expect_text_cases("µÿ", "\u{39c}Ÿ", "µÿ")
  expect_text_cases("ıſ", "IS", "ıſ")
  expect_text_cases("İŸẞ\u{212a}\u{212b}", "İŸẞ\u{212a}\u{212b}", "iÿßkå")
  string = String.of_text("a".repeat(1000) + "ÿ" + "a".repeat(999))
  upper = with_case(string, :upper, 0, 2000)
  expect shapes_of(upper) == [(:one, 1000), (:two, 1), (:one, 999)]
  expect shapes_of(with_case(upper, :lower, 0, 2000)) == [(:one, 2000)]
}

test "the report follows the characters that widen in upper case" {
  set_time_limit(120s)
  string = String.of_text(("a".repeat(99) + "µ").repeat(10_000))
  expect string.memory().total_bytes() == 1_000_000
  upper = with_case(string, :upper, 0, 1_000_000)
  expect upper == String.of_text(("A".repeat(99) + "\u{39c}").repeat(10_000))
  expect upper.memory().two_byte.characters >= 10_000 and upper.memory().four_byte == Usage {}
}

test "letters don't stay wide once all but one of the wide characters among them have narrowed" {
  text = "ж" + ("a".repeat(99) + "ı").repeat(9)
  upper = with_case(String.of_text(text), :upper, 0, 901)
  expect_at_most(257, :two, upper, "Ж" + ("A".repeat(99) + "I").repeat(9))
}

test "the UTF-8 offsets follow a character whose other case has another size" {
  string = with_case(String.of_text("Ⱥ\r\n".repeat(2000)), :lower, 3, 6000)
  expect string.size_in(:utf8) == 9999 and string.offset_of(6, :utf8) == 9
}

// Picks a character whose case matters. Most mistakes would be at those that change width.
type Cased = changer(u8) | steady(u8)

const steady_codes: [u32] = [0x0a, 0x0d, 0xe9, 0xc9, 0x23a, 0x2c65, 0x436, 0x1_0400, 0x1_0428]

fn Cased.code(self) -> u32 {
  match self {
    :changer(number) => width_changers[Int(number) % width_changers.size]
    :steady(number) => steady_codes[Int(number) % steady_codes.size]
  }
}

// One of those characters, and how many ASCII letters follow it.
type Phrase { first: Cased, length: Length, extra: u8 }
type Phrases = List<Phrase> where it.size <= 8

fn Phrase.codes(self) -> List<u32> {
  size = @length.size - 1 + Int(@extra % 8)
  [@first.code()] + List.filled_by(size, i => u32("aBcDe".bytes[i % 5]))
}

type CaseSteps = List<(Place, Phrase, Place, Place, Case)> where 1 <= it.size <= 3

// Typing leaves chunks that `of_codes` wouldn't make, and one of them open.
test "changing case agrees with a list, and keeps the report if it can, after typing" (
  phrases: Phrases,
  steps: CaseSteps,
  unit: Unit,
) {
  set_time_limit(120s)
  codes = phrases.flat_map(phrase => phrase.codes())
  var twins = Twins { string: String.of_codes(codes), model: codes }
  for (place, phrase, a, b, case) in steps {
    cursor = twins.position(place)
    for index, code in phrase.codes().first_items(300) {
      twins.replace_range(cursor + index, cursor + index, [code])
    }

    twins.keep_version()
    twins.apply(:change_case(a, b, case))
  }

  expect_counts_at(twins.string, twins.model, positions_near_seams(twins.string), [unit])
  twins.expect_versions_unchanged()
}

// A character whose case matters, and where it's typed.
type Sprinkles = List<(Cased, u32)> where it.size <= 4

test "changing case only takes memory near the characters that change" (
  runs: Runs,
  sprinkles: Sprinkles,
  margins: (u16, u16),
  case: Case,
) {
  set_time_limit(120s)
  filler = codes_of(runs) + ['.']
  var original = doubled_to(140_000, String.of_codes(in_case(filler, 0, filler.size, case)))
  (start, end) = (Int(margins.0), original.size() - margins.1)
  var changes = 0
  for (cased, place) in sprinkles {
    (index, code) = (Int(place) % original.size(), cased.code())
    original.set(index, code)
    if start <= index < end and in_case([code], 0, 1, case) != [code] { changes += 1 }
  }

  // The chunk that was edited last may have to be put back in its page.
  pages = changes + Int(stale_bytes(original.rope) > 0)
  allocated = sim.bytes_allocated(() => { _ = with_case(original, case, start, end) })
  expect allocated <= 1000 + 50_000 * pages
}
