// Changes the case of every character, and of ranges of all sizes in 32 million characters.
import narrow { String }
import random
import unicode
import ./checks { check }

// Makes the same edit to a string and to a plain list.
fn change(edit string: String, edit model: [u32], start: Int, end: Int, is_upper: Bool) {
  if is_upper { string.uppercase_range(start, end) } else { string.lowercase_range(start, end) }
  for edit code in model[start..end] {
    char = Char.of(code) else continue
    code = u32(if is_upper { unicode.upper_char(char) } else { unicode.lower_char(char) })
  }
}

fn change_every_character(is_upper: Bool) {
  var model = List.filled_by(0x11_0100, i => u32(i)), string = String.of_codes(model)
  change(edit string, edit model, 0, model.size, is_upper)
  check("every character is mapped", string.to_codes() == model)
}

// None of these characters changes width, so the report can't change either.
fn change_a_large_string() {
  line = "The quick brown fox jumps over the lazy dog, and goes home to the café.\r\n"
  text = (line.repeat(5) + "Ёж, ΟΔΟΣ " + line.repeat(38) + "🎉𐐨").repeat(10_160)
  var string = String.of_text(text), model = text.chars.map(char => u32(char)), rng = random.new(1)
  for round in 0..4 {
    // This leaves a chunk open, with letters that are as wide as its emoji.
    cursor = rng.below(model.size)
    typed = [u32(0x1_f389)] + List.filled(100, u32('a'))
    for index, code in typed { string.insert(cursor + index, String.of_codes([code])) }
    model.replace_range(cursor, cursor, typed)
    (memory, line_count) = (string.memory(), string.line_count())
    if round == 0 { change(edit string, edit model, 0, model.size, true) }
    for _ in 0..2000 {
      size = rng.below(1 << rng.below(rng.below(20) + 1))
      start = rng.below(model.size - size)
      change(edit string, edit model, start, start + size, rng.chance(0.5))
    }

    check("the report is the same", string.memory() == memory)
    check("the lines are the same", string.line_count() == line_count)
  }

  check("the edits match the list's", string.to_codes() == model)
}

// Each page is laid out again, as it widens and as it narrows.
fn change_every_width() {
  original = String.of_text(("a".repeat(999) + "ÿ").repeat(2000))
  var string = copy original
  string.uppercase_range(0, string.size())
  check("it's in upper case", string == String.of_text(("A".repeat(999) + "Ÿ").repeat(2000)))
  check("only what's near is widened", string.memory().two_byte.characters <= 2000 * 513)
  string.lowercase_range(0, string.size())
  check("it's narrow again", string == original and string.memory().total_bytes() == string.size())
}

fn main() {
  for is_upper in [true, false] { change_every_character(is_upper) }
  change_a_large_string()
  change_every_width()
}
