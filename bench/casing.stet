// Times changing the case of a word, and of all 32 million characters, in several kinds of text.
import narrow { String }
import random
import unicode
import ./documents { languages }

const size = 32_000_000
const word_count = 200_000
const word_size = 6

// Returns the best time of three, each on a fresh string.
fn best_time(text: Str, change: fn(edit String)) -> Duration {
  var best = 1h
  for _ in 0..3 {
    var string = String.of_text(text)
    start = Clock.monotonic()
    change(edit string)
    best = min(best, Clock.monotonic() - start)
  }

  best
}

fn uppercase_by_hand(edit string: String) {
  for index in 0..string.size() {
    char = Char.of(string.at(index)) else continue
    string.set(index, u32(unicode.upper_char(char)))
  }
}

fn log_row(name: Str, cells: [Text]) {
  Console.print(name.pad_end(8) + cells.map(cell => cell.pad_start(14)).join(""))
}

fn report(name: Str, text: Str) {
  var rng = random.new(1)
  starts = List.filled_by(word_count, _ => rng.below(size - word_size))
  capitals = Text.from_chars(text.chars.map(char => unicode.upper_char(char)))
  words = [
    best_time(
      text,
      (edit string) => for at in starts { string.uppercase_range(at, at + word_size) },
    ),
    best_time(
      capitals,
      (edit string) => for at in starts { string.lowercase_range(at, at + word_size) },
    ),
  ]
  wholes = [
    best_time(text, (edit string) => string.uppercase_range(0, size)),
    best_time(capitals, (edit string) => string.lowercase_range(0, size)),
    best_time(text, uppercase_by_hand),
  ]
  log_row(
    name,
    words.map(time => "{(F64(time.micros()) / F64(word_count)).to_fixed(1)} µs")
      + wholes.map(time => "{time.ms()} ms"),
  )
}

fn main() {
  log_row("", ["word, upper", "word, lower", "all, upper", "all, lower", "all, by hand"])
  for language in languages { report(language.name, language.document(size)) }

  // Nearly every page of this has to be laid out again.
  report("With ÿ", languages[0].document(size).replace("y", "ÿ"))
}
