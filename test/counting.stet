// Asks for lines, columns and offsets as a program would, at sizes that are too large for a test.
import narrow { Location, String, Unit }
import random
import ./checks { check }

const line = "The quick brown fox jumps over the lazy dog, and then it goes home to sleep. "

// A CR meets its LF at every place in a chunk and a page, in strings that are made in three ways.
fn join_a_break_everywhere() {
  second = "\n" + "中".repeat(5000)
  for size in 0..=5000 {
    first = "a".repeat(size) + "\r"
    var appended = String.of_text(first), pushed = String.new()
    appended.append(String.of_text(second))
    for char in (first + second).chars { pushed.push(u32(char)) }
    for string in [appended, String.of_text(first + second), pushed] {
      check("there are two lines", string.line_count() == 2)
      check("the break is whole", string.line_end(0) == size and string.line_start(1) == size + 2)
      check("the bytes are counted", string.size_in(:utf8) == size + 15_002)
    }
  }
}

fn size_of(code: u32, unit: Unit) -> Int {
  bytes = (Char.of(code) else '\u{fffd}').utf8_size()
  match unit {
    :characters => 1
    :utf8 => bytes
    :utf16 => if bytes == 4 { 2 } else { 1 }
  }
}

// Walks along a list, and asks the string about each of its positions.
fn check_every_position(string: String, codes: [u32], unit: Unit) {
  var offset = 0, number = 0, column = 0, lines = string.lines(), start = 0
  for position in 0..=codes.size {
    is_inside = position > 0 and codes[position - 1] == '\r' and codes.get(position) == '\n'
    check("an offset is right", string.offset_of(position, unit) == offset)
    check("an offset leads back", string.position_of(offset, unit) == position)
    location = string.location_of(position, unit)
    check("a location is right", location == Location { line: number, column })
    check("it leads back", string.position_at(number, column, unit) == position - Int(is_inside))
    code = codes.get(position) else '\n'
    offset += size_of(code, unit)
    if code != '\r' and code != '\n' {
      column += size_of(code, unit)
    } else if code == '\n' or codes.get(position + 1) != '\n' {
      next = lines.next() else panic("a line is missing")
      check("a line is right", next.to_codes() == codes[start..position - Int(is_inside)])
      (number, column, start) = (number + 1, 0, position + 1)
    }
  }

  check("there are no more lines", string.line_count() == number and lines.next() is none)
}

// The edits cut and merge chunks all over a tree of three levels, and leave one of them open.
fn count_in_an_edited_string() {
  text = (line + "\r\n" + line + "é\n\r" + "中\u{7ff}\r\n".repeat(40) + "😀\r").repeat(80)
  keys: [u32] = ['\r', '\n', 'a', 0x80, 0x800, 0xd0a, 0xd83c, 0x1_000d, 0x10_ffff, 0x11_0000]
  var string = String.of_text(text), model = text.chars.map(char => u32(char)), rng = random.new(4)
  for unit in Unit.all {
    for _ in 0..300 {
      start = rng.below(model.size - 2)
      (end, new) = (start + rng.below(3), List.filled_by(rng.below(3), _ => keys[rng.below(10)]))
      string.replace_range(start, end, String.of_codes(new))
      model.replace_range(start, end, new)
    }

    check_every_position(string, model, unit)
  }
}

// Scanning for these after each key would take hours.
fn follow_the_cursor(ending: Str) {
  var string = String.of_text((line + ending).repeat(400_000)), rng = random.new(5)
  last_line = if ending == "\n" { 400_000 } else { 0 }
  for count in 1..=100_000 {
    string.insert(rng.below(string.size()), String.of_text("😀"))
    end = string.location_of(string.size(), :utf16)
    check("the line is found", end.line == last_line)
    check("it leads back", string.position_at(end.line, end.column, :utf16) == string.size())
    check("the offset is found", string.offset_of(string.size(), :utf16) == string.size() + count)
  }
}

fn main() {
  join_a_break_everywhere()
  count_in_an_edited_string()
  follow_the_cursor("\n")
  follow_the_cursor("   ")
}
