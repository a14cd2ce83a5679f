// A user's program, which release_as_user.sh releases in a project of its own.
//
// It makes every public call on strings that it knows nothing about, and makes those that are
// `inline` in loops and closures too. It panics if an answer is wrong.
import narrow { String, Unit }

fn check(what: Str, holds: Bool) {
  if not holds { panic("not true: {what}") }
}

fn read_it(string: String, codes: [u32]) {
  check("size", string.size() == codes.size and string.is_empty() == codes.is_empty())
  check("to_codes", string.to_codes() == codes)
  for index, code in codes {
    check("at", string.at(index) == code and string.get(index) == code)
  }

  check("at, in a closure", List.filled_by(codes.size, index => string.at(index)) == codes)
  check("find", string.find(string) == 0)
  check("memory", string.memory().total_bytes() >= codes.size)
}

fn iterate_over_it(string: String, codes: [u32]) {
  var seen = List<u32>()
  for code in string.iter() { seen.push(code) }
  check("iter, in a loop", seen == codes)
  check("iter, as a list", string.iter().list() == codes)
  check("iter, in a closure", [string].map(item => item.iter().count()) == [codes.size])
  var rest = string.iter()
  check("next", rest.next() == codes.get(0) and rest.next() == codes.get(1))
}

fn edit_it(original: String, codes: [u32]) {
  var string = String.new()
  for code in codes { string.push(code) }
  string.append(original)
  string.insert(0, String.of_text("ab"))
  string.set(1, 'c')
  string.replace_range(0, 1, original)
  string.remove_range(0, codes.size)
  check("edits", string.to_codes() == [u32('c')] + codes + codes)
  check("slice", string.slice(1, string.size()) == narrow.join([original, original]))
  check("replace", original.replace(original, String.new()).is_empty())
}

fn change_its_case(original: String) {
  var string = narrow.join([String.of_text("ÿa"), original])
  string.uppercase_range(0, 2)
  string.lowercase_range(1, 2)
  check("case", string == narrow.join([String.of_text("Ÿa"), original]))
}

fn compare_it(string: String, codes: [u32]) {
  twin = String.of_codes(codes)
  check("equal", string == twin and string.compare(twin) is :equal and string.hash() == twin.hash())
  var sorted: List<String> = [string, String.new()]
  sorted.sort_with((a, b) => a.compare(b) is :less)
  check("sorted", sorted == [String.new(), string])
}

// allow(slow-guard): Checking a line or an offset takes logarithmic time.
fn count_in_it(original: String) {
  var string = narrow.join([original, original], String.of_text("\r\n"))
  size = original.size()
  check("line_count", string.line_count() == 2 and string.line_of(size + 1) == 0)
  check("line_start and line_end", string.line_end(0) == size and string.line_start(1) == size + 2)
  check("line", string.line(1) == original and string.lines().list() == [original, original])
  for line in string.lines() { check("lines, in a loop", line == original) }
  for unit in Unit.all {
    offset = string.offset_of(size, unit)
    check("offsets", offset == original.size_in(unit) and string.position_of(offset, unit) == size)
    end = string.location_of(string.size(), unit)
    check("columns", string.position_at(end.line, end.column, unit) == string.size())
  }
}

// A user's own claims can rely on the package's.
fn doubled(string: String) -> String {
  claim result.codes() == string.codes() + string.codes()

  var both = copy string
  for code in string.iter() {
    invariant both.codes() + _rest.remaining() == string.codes() + string.codes()

    both.push(code)
  }

  both
}

fn main() {
  for text in ["", "a😀", "plain text, then Ελληνικά and 😀. ".repeat(300)] {
    (string, codes) = (String.of_text(text), text.chars.map(char => u32(char)))
    read_it(string, codes)
    iterate_over_it(string, codes)
    edit_it(string, codes)
    change_its_case(string)
    compare_it(string, codes)
    count_in_it(string)
    check(
      "text",
      string.to_text() == text and string.to_text_lossy() == text and "{string}" == text,
    )
    check("doubled", doubled(string) == String.of_text(text + text))
  }
}
