// Times single calls on long strings that repeat one piece of mixed widths.
import narrow { String }
import ./checks { check }

// Returns a changed copy. The change has several tries, since a busy machine may pause any one.
fn quickly(original: String, change: fn(edit String)) -> String {
  for _ in 0..5 {
    var string = copy original
    start = Clock.monotonic()
    change(edit string)
    if Clock.monotonic() - start < 1ms { return string }
  }

  panic("a call takes over a millisecond")
}

fn sliced(original: String, start: Int, end: Int) -> String {
  quickly(original, (edit string) => { string = string.slice(start, end) })
}

fn without(original: String, start: Int, end: Int) -> String {
  quickly(original, (edit string) => string.remove_range(start, end))
}

fn appended(text: Str, count: Int) -> String {
  piece = String.of_text(text)
  var string = String.new()
  for _ in 0..count { string.append(piece) }
  string
}

fn log_line(russian_size: Int = 230) -> Text {
  "a".repeat(230) + "ж".repeat(russian_size) + "a".repeat(59)
}

fn edit_log(log: String, count: Int) {
  (size, line, emoji) = (520 * count, count - 10, String.of_text("🎉"))
  shorter = without(log, size - 4939, size - 4889)
  check("50 are removed", shorter.size() == size - 50 and "{shorter.line(line)}" == log_line(180))
  longer = quickly(log, (edit string) => string.insert(size - 4900, emoji))
  check("one is inserted", longer.size() == size + 1 and longer.line(line).find(emoji) == 300)
  tail = sliced(log, 300, size)
  check("the slice has the rest", tail.size() == size - 300)
  check("it starts in the Russian", "{tail.line(0)}" == "ж".repeat(160) + "a".repeat(59))
  check("the lines stay", [shorter, longer, tail].all(string => string.line_count() == count + 1))
  check("the original stays", log.size() == size and "{log.line(line)}" == log_line())
}

fn edit_logs() {
  text = log_line() + "\n"
  line = String.of_text(text)
  var prepended = String.new(), doubled = copy line
  for _ in 0..64_000 { prepended.insert(0, line) }
  for log in [appended(text, 64_000), prepended] {
    edit_log(log, 64_000)
    check("all of the original stays", "{log}" == text.repeat(64_000))
  }

  // This comes last, since a call that went through all of it would run out of memory.
  for _ in 0..40 {
    doubled = quickly(doubled, (edit string) => string.append(doubled))
  }

  edit_log(doubled, 1 << 40)
}

// The places are spread through the string, and there's one at each offset in the piece.
fn cut_among_emoji(before: Int, emoji: Int, after: Int) {
  text = "ж".repeat(before) + "🎉".repeat(emoji) + "ж".repeat(after)
  (string, model) = (appended(text, 8000), text.chars.map(char => u32(char)).repeat(8000))
  for at in 0..model.size - 50 by 28 * (before + emoji + after) + 1 {
    codes = without(string, at, at + 50).to_codes()
    check("a removal matches", codes[..at] == model[..at] and codes[at..] == model[at + 50..])
    check("a tail matches", sliced(string, at, model.size).to_codes() == model[at..])
    check("a head matches", sliced(string, 0, at).to_codes() == model[..at])
  }
}

fn narrow_by_changing_case() {
  text = "ÿ".repeat(174) + "ж".repeat(24) + "ÿ".repeat(109) + "İİ" + "ÿ".repeat(224)
  original = appended(text, 64_000)
  (start, end) = (original.size() - 5027, original.size() - 5021)
  lower = quickly(original, (edit string) => string.lowercase_range(start, end))
  check("six are lowered", "{lower.slice(start, end)}" == "ÿÿÿÿii")
  check("the original keeps its case", "{original}" == text.repeat(64_000))
}

fn main() {
  edit_logs()
  cut_among_emoji(121, 50, 91)
  cut_among_emoji(85, 64, 128)
  narrow_by_changing_case()
}
