// Lines, columns and offsets.
import /core/plain { Run, codes_of, counted_codes }
import /narrow { Location, String, Unit, join }
import ./helpers/counting { expect_counts_at, positions_near_seams }
import ./helpers/making { Runs, doubled_to }
import ./helpers/twins { Place, Step, Twins }

fn up_to(last: Int) -> List<Int> { List.filled_by(last + 1, number => number) }

// Picks a character that matters to the counts. Most mistakes would be at a CR or an LF.
type Counted = cr | lf | other(u8)

fn Counted.code(self) -> u32 {
  match self {
    :cr => 0x0d
    :lf => 0x0a
    :other(number) => counted_codes[Int(number) % counted_codes.size]
  }
}

// Each run starts with an LF and ends with a CR, so they meet in a break that's often on a seam.
fn with_breaks(runs: [Run]) -> List<u32> {
  runs.flat_map(run => [u32(0x0a)] + codes_of([run]) + [0x0d])
}

type CountedSteps = List<(Step, Place, Counted)> where it.size <= 4

fn texts_of_lines(string: String) -> List<Text> {
  lines = List.filled_by(string.line_count(), line => string.line(line))
  expect string.lines().list() == lines
  lines.map(line => line.to_text_lossy())
}

// README.md's example.
fn apply_edit(edit document: String, start: Location, end: Location, new_text: Str) {
  document.replace_range(
    position_in(document, start),
    position_in(document, end),
    String.of_text(new_text),
  )
}

fn position_in(document: String, location: Location) -> Int {
  if location.line >= document.line_count() { return document.size() }
  document.position_at(location.line, location.column, :utf16)
}

test "offsets count bytes or units, and one that's inside a character gives its position" {
  string = String.of_text("aé’🎉b")
  expect up_to(5).map(position => string.offset_of(position, :utf8)) == [0, 1, 3, 6, 10, 11]
  expect up_to(5).map(position => string.offset_of(position, :utf16)) == [0, 1, 2, 3, 5, 6]
  for offset in 6..=9 { expect string.position_of(offset, :utf8) == 3 }
  for offset in 3..=4 { expect string.position_of(offset, :utf16) == 3 }
}

test "a character that UTF-8 can't hold counts as U+FFFD, even in a pair of surrogates" {
  string = String.of_codes([
    0x7f, 0x80, 0x7ff, 0x800, 0xffff, 0x1_0000, 0x10_ffff, 0x11_0000, 0xd83c, 0xdf89,
  ])
  expect string.size_in(:utf8) == 28 and string.to_text_lossy().size == 28
  expect string.size_in(:utf16) == 12
}

test "a short string counts as a list does, at every position" (picks: List<Counted>) {
  codes = picks.first_items(70).map(pick => pick.code())
  expect_counts_at(String.of_codes(codes), codes, up_to(codes.size))
}

test "the counts are right after every edit, and in the copies" (
  runs: Runs,
  steps: CountedSteps,
  unit: Unit,
) {
  set_time_limit(120s)
  var twins = Twins { string: String.of_codes(with_breaks(runs)), model: with_breaks(runs) }
  for (step, place, pick) in steps {
    twins.keep_version()
    twins.apply(step)
    twins.keep_version()
    twins.apply(:type_at(place, :other(pick.code())))
  }

  twins.keep_version()
  for (string, codes) in twins.earlier {
    expect_counts_at(string, codes, positions_near_seams(string), [unit])
  }
}

test "an LF, a CR, and a CR with its LF each end a line" {
  string = String.of_text("a\r\nb\rc\n\rd")
  expect texts_of_lines(string) == ["a", "b", "c", "", "d"]
  expect up_to(4).map(line => Int(string.line_start(line))) == [0, 3, 5, 7, 8]
  expect up_to(4).map(line => Int(string.line_end(line))) == [1, 4, 6, 7, 9]
  expect up_to(9).map(position => string.line_of(position)) == [0, 0, 0, 1, 1, 2, 2, 3, 4, 4]
  expect texts_of_lines(String.new()) == [""] and texts_of_lines(String.of_text("a\n")) == ["a", ""]
}

test "nothing else ends a line" {
  expect String.of_codes([0x0c, 0x85, 0x10a, 0xd0a, 0x2028, 0x1_000d]).line_count() == 1
}

test "an edit or a slice can part a CR from its LF, and they can be joined again" {
  var string = String.of_text("a\r\nb")
  earlier = copy string
  expect string.line_count() == 2
  string.insert(2, String.of_text("🎉"))
  expect texts_of_lines(string) == ["a", "🎉", "b"] and earlier.line_count() == 2
  string.remove_range(2, 3)
  expect string.line_count() == 2
  var left = string.slice(0, 2)
  right = string.slice(2, 4)
  expect left.line_count() == 2 and right.line_count() == 2
  left.append(right)
  expect left.line_count() == 2
}

test "a separator's LF makes one break with the CR that ends a part" {
  string = join(["a\r", "", "b"].map(text => String.of_text(text)), String.of_text("\n"))
  expect string.to_text() == "a\r\n\nb" and texts_of_lines(string) == ["a", "", "b"]
}

test "setting a character can give an LF its CR, or take the LF away" {
  var string = String.of_text("ab\nc")
  string.set(1, '\r')
  expect texts_of_lines(string) == ["a", "c"]
  string.set(2, 'x')
  expect texts_of_lines(string) == ["a", "xc"]
}

// test/counting.stet tries every size up to 5,000. These put the CR at the ends of chunks and
// pages.
test "a CR and its LF are one break wherever they're stored, however the string was made" {
  size = each(0, 1, 127, 128, 511, 512, 1919, 2047, 2048, 3839, 3967, 3968, 5000)
  (first, second) = ("a".repeat(size) + "\r", "\n" + "中".repeat(5000))
  var appended = String.of_text(first), pushed = String.new()
  appended.append(String.of_text(second))
  for char in (first + second).chars { pushed.push(u32(char)) }
  for string in [appended, String.of_text(first + second), pushed] {
    expect string.line_count() == 2 and string.size_in(:utf8) == size + 15_002
    expect string.line_end(0) == size and string.line_start(1) == size + 2
  }
}

test "lines and offsets are found in the longest string" {
  string = doubled_to(1 << 56, String.of_text("\n🎉a\r"))
  expect string.size() == 1 << 56 and string.line_count() == (1 << 54) + 2
  expect string.size_in(:utf8) == 7 << 54 and string.size_in(:utf16) == 5 << 54
  expect string.line(1 << 54) == String.of_text("🎉a")
  expect string.line_start(1 << 54) == (1 << 56) - 3
  expect string.position_of((7 << 54) - 3, :utf8) == (1 << 56) - 3
  expect string.line((1 << 54) + 1).is_empty()
}

test "a column counts in the unit that's asked for, and stops at the end of its line" {
  string = String.of_text("x\r\n🎉é=1\r\nz")
  expect string.location_of(5, :characters) == Location { line: 1, column: 2 }
  expect string.location_of(5, :utf8) == Location { line: 1, column: 6 }
  expect string.location_of(5, :utf16) == Location { line: 1, column: 3 }
  for position in [7, 8] {
    expect string.location_of(position, :utf16) == Location { line: 1, column: 5 }
  }

  expect string.position_at(1, 1, :utf16) == 3 and string.position_at(1, 2, :utf16) == 4
  for column in [5, 6, Int.max_value()] { expect string.position_at(1, column, :utf16) == 7 }
}

test "the counts don't overflow when the longest string is all breaks, or all emoji" {
  size = 1 << 56
  var breaks = doubled_to(size, String.of_text(each("\n", "\r")))
  var emoji = doubled_to(size, String.of_text("🎉"))

  // This opens the last chunk of each.
  if each(false, true) {
    breaks.set(size - 1, '\r')
    emoji.set(size - 1, 0x1_f600)
  }

  expect breaks.line_count() == size + 1 and breaks.line(size).is_empty()
  expect breaks.location_of(size, :utf8) == Location { line: size, column: 0 }
  expect breaks.position_at(size, Int.max_value(), :utf16) == size
  expect emoji.size_in(:utf8) == 4 * size and emoji.line(0).size() == size
  expect emoji.location_of(size, :utf8) == Location { line: 0, column: 4 * size }
  expect emoji.position_at(0, 4 * size - 1, :utf8) == size - 1
  expect emoji.position_at(0, Int.max_value(), :utf8) == size
}

test "going through the lines doesn't read the whole of a long one, and stops after the last" {
  var string = doubled_to(1 << 55, String.of_text("a"))
  string.append(String.of_text("\r\nb\r"))
  var rest = string.lines()
  for size in [1 << 55, 1, 0] { expect rest.next().map(line => Int(line.size())) == size }
  expect rest.next() is none and rest.next() is none
}

test "a line that's nearly all of the longest string is sliced out, straight after an edit" {
  var string = doubled_to(1 << 56, String.of_text("a"))
  string.set(5, '\n')
  expect string.line(1).size() == (1 << 56) - 6
  expect string.lines().map(line => Int(line.size())) == [5, (1 << 56) - 6]
}

test "a language server's edit is applied, even if it ends past a line or the document" {
  var document = String.of_text("x\r\n🎉é=1\r\nz")
  apply_edit(edit document, Location { line: 1, column: 4 }, Location { line: 1, column: 99 }, "42")
  expect document == String.of_text("x\r\n🎉é=42\r\nz")
  expect document.location_of(8, :characters) == Location { line: 1, column: 5 }
  apply_edit(edit document, Location { line: 1, column: 2 }, Location { line: 3, column: 0 }, "")
  expect document == String.of_text("x\r\n🎉")
}
