// Measures the memory that changing case takes, in long strings where few characters change.
import narrow { String }
import unix { Process }
import ./checks { check }

const max_rise = 50_000_000

fn peak_bytes() -> Int {
  :ok(_, _, bytes) = Process.resource_usage() else panic("can't read the peak memory")
  bytes
}

fn change_none() {
  var string = String.of_text("0123456789".repeat(100))
  for _ in 0..19 { string.append(copy string) }
  before = peak_bytes()
  string.uppercase_range(0, 524_288_000)
  check("the text stays shared within the string", peak_bytes() - before <= max_rise)
  check("the report is the same", string.memory().total_bytes() == 524_288_000)
}

fn document(letter: Str) -> Text { ("中".repeat(999_999) + letter).repeat(32) }

fn change_few() {
  // The texts are kept until the end, so that no copy can hide in the memory that they'd free.
  texts = [document("a"), document("A")]
  var string = String.of_text(texts[0]), history = List<String>()
  before = peak_bytes()
  for _ in 0..5 {
    history.push(string)
    string.uppercase_range(0, string.size())
    history.push(string)
    string.lowercase_range(0, string.size())
  }

  check("the text stays shared with the copies", peak_bytes() - before <= max_rise)
  for index, version in history {
    check("a copy keeps its letters", "{version}" == texts[index % 2])
  }
}

// The peak never falls, so the case that needs less memory comes first.
fn main() {
  change_none()
  change_few()
}
