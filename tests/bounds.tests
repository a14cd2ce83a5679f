// A call panics if it's out of bounds or makes a string too long, and only then.
import sim
import tasks
import /core/casing { Case }
import /core/plain { line_ranges, run_of }
import /narrow { String, Unit, join }
import ./helpers/calls { Call }
import ./helpers/counting { offsets_in }
import ./helpers/making { doubled_to, with_case }

fn panics_on_copy(original: String, change: fn(edit String)) -> Bool {
  sim.allow_panics(1000)
  tasks.isolated(() => {
    var string = copy original
    change(edit string)
  }) catch _ {
    return true
  }

  false
}

fn Call.is_in_bounds(self, size: Int, start: Int, end: Int) -> Bool {
  match self {
    :at | :set => 0 <= start < size
    :insert | :find | :tail | :append_tail => 0 <= start <= size
    :head => 0 <= end <= size
    :slice | :replace_range | :remove_range | :uppercase_range | :lowercase_range | :paste_itself =>
      0 <= start <= end <= size
  }
}

fn Call.panics(self, original: String, start: Int, end: Int, other: String = String.new()) -> Bool {
  panics_on_copy(original, (edit string) => @make(edit string, start, end, other))
}

// Each call that takes a line, a position, an offset or a column.
type Query =
  | line_start
  | line_end
  | line
  | line_of
  | offset_of
  | position_of
  | location_of
  | position_at_line
  | position_at_column

fn Query.panics(self, original: String, number: Int, unit: Unit) -> Bool {
  panics_on_copy(original, (edit string) => match self {
    :line_start => _ = string.line_start(number)
    :line_end => _ = string.line_end(number)
    :line => _ = string.line(number)
    :line_of => _ = string.line_of(number)
    :offset_of => _ = string.offset_of(number, unit)
    :position_of => _ = string.position_of(number, unit)
    :location_of => _ = string.location_of(number, unit)
    :position_at_line => _ = string.position_at(number, 0, unit)
    :position_at_column => _ = string.position_at(0, number, unit)
  })
}

fn Query.last_in_bounds(self, codes: [u32], unit: Unit) -> Int {
  match self {
    :line_start | :line_end | :line | :position_at_line => line_ranges(codes).size - 1
    :line_of | :offset_of | :location_of => codes.size
    :position_of => offsets_in(codes, unit)[codes.size]
    :position_at_column => Int.max_value()
  }
}

test "a call panics if it's out of bounds, and only then" {
  (call, other) = (each(Call.all), String.of_text(each("", "xy")))
  var string = String.of_codes(run_of(:one, each(0, 5, 6000)))

  // After a removal, the tree still has positions that the string doesn't.
  if each(false, true) and not string.is_empty() { string.remove_range(1, 3) }
  size = Int(string.size())
  positions = [Int.min_value(), -1, 0, size - 1, size, size + 1, Int.max_value()]
  for start in positions {
    expect (string.get(start) is none) == not Call.at.is_in_bounds(size, start, start)
    for end in positions {
      expect call.panics(string, start, end, other) == not call.is_in_bounds(size, start, end)
    }
  }
}

test "a string can have 2^56 characters, and panics at one more" {
  var string = doubled_to(1 << 56, String.of_text("a"))

  // This opens the last chunk, which then has room for more.
  if each(false, true) {
    string.remove_range(string.size() - 1, string.size())
    string.push('a')
  }

  expect string.size() == 1 << 56 and string.at((1 << 56) - 1) == 'a'
  expect not panics_on_copy(string, (edit full) => full.set(1 << 55, 0x1_f600))
  expect panics_on_copy(string, (edit full) => full.push('a'))
  expect panics_on_copy(string, (edit full) => full.insert(0, String.of_text("ab")))
  expect panics_on_copy(string, (edit full) => full.append(copy full))
  expect panics_on_copy(string, (edit full) => { full = join([full, String.of_text("a")]) })
}

test "a range of the longest string can be replaced by as many characters" {
  var string = doubled_to(1 << 56, String.of_text("a"))
  count = each(3, 5000, 200_000)
  string.replace_range(1 << 55, (1 << 55) + count, String.of_text("ж".repeat(count)))
  expect string.size() == 1 << 56 and string.size_in(:utf8) == (1 << 56) + count
}

test "a line, a position, an offset or a column panics if it's out of bounds, and only then" {
  (query, unit) = (each(Query.all), each(Unit.all))
  var string = String.of_text(each("", "a\né", "🎉a\r\n".repeat(1000)))

  // After a removal, the tree still has lines and offsets that the string doesn't.
  if string.size() > 8 { string.remove_range(4, 8) }
  last = query.last_in_bounds(string.to_codes(), unit)
  for number in [Int.min_value(), -1, 0, last, last.saturating_add(1), Int.max_value()] {
    expect query.panics(string, number, unit) == not (0 <= number <= last)
  }
}

test "the end of a string is in bounds, and what's past it isn't" {
  string = String.of_text("a\né")
  expect string.offset_of(3, :utf8) == 4 and string.offset_of(3, :utf16) == 3
  expect string.position_of(4, :utf8) == 3 and string.position_of(3, :utf16) == 3
  expect string.line(1) == String.of_text("é")
  refused: List<(Query, Int, Unit)> = [
    (:line, 2, :characters),
    (:line, -1, :characters),
    (:line_of, 4, :characters),
    (:line_of, -1, :characters),
    (:position_of, 5, :utf8),
    (:position_of, 4, :utf16),
    (:position_of, -1, :utf8),
    (:position_at_column, -1, :utf16),
  ]
  for (query, number, unit) in refused { expect query.panics(string, number, unit) }
}

test "changing case panics out of bounds, and an empty range at the end changes nothing" {
  string = String.of_text("abc")
  for (start, end) in [(-1, 2), (2, 1), (0, 4)] {
    expect each(Call.uppercase_range, Call.lowercase_range).panics(string, start, end)
  }

  expect with_case(string, each(Case.all), 3, 3) == string
}
