// Uses the package as a program would, at sizes where a slow path would run out of time.
import narrow { String }
import random
import ./checks { check }

const line = "The quick brown fox jumps over the lazy dog, and then it goes home to sleep. "

// A million edits to 20 million characters, beside a plain list.
fn edit_a_large_string() {
  text = line.repeat(260_000)
  original = String.of_text(text)
  var string = copy original, model = text.bytes.map(byte => u32(byte)), rng = random.new(1)
  var places = List<Int>()
  for count in 0..500_000 {
    index = rng.below(model.size)
    code = u32(if count % 50 == 0 { 0x1_f600 } else if count % 50 == 1 { 0x3b1 } else { 0xe9 })
    string.set(index, code)
    model[index] = code
    places.push(index)
  }

  check("the edits match the list's", string.to_codes() == model)
  check("the text is still mostly narrow", string.memory().total_bytes() < model.size * 11 / 10)
  rebuilt = String.of_codes(model)
  check("it equals one that's built afresh", string == rebuilt and string.hash() == rebuilt.hash())
  check("it survives UTF-8", String.of_text(string.to_text_lossy()) == string)

  for index in places { string.set(index, text[index]) }
  check("undoing the edits restores it", string == original and original.to_text_lossy() == text)
  check("it's narrow again", string.memory().total_bytes() == text.size)
  replaced = string.replace(String.of_text("fox"), String.of_text("🦊"))
  check("replacing matches Str's", replaced.to_text_lossy() == text.replace("fox", "🦊"))
}

// Ranges of every size are cut and pasted, and typed beside, while earlier versions are kept.
fn move_ranges() {
  text = (line.repeat(5) + "αβγ " + line.repeat(30) + "😀").repeat(1500)
  var string = String.of_text(text), model = text.chars.map(char => u32(char)), rng = random.new(2)
  var versions = List<(String, u64)>()
  for count in 0..1500 {
    size = rng.below(1 << rng.below(21))
    start = rng.below(model.size - size)
    (clipboard, codes) = (string.slice(start, start + size), copy model[start..start + size])
    string.remove_range(start, start + size)
    model.remove_range(start, start + size)
    target = rng.below(model.size + 1)
    string.insert(target, clipboard)
    model.replace_range(target, target, codes)
    string.insert(target, String.of_text("x"))
    model.insert(target, 'x')
    if count % 100 == 0 { versions.push((string, String.of_codes(model).hash())) }
  }

  check("the moves match the list's", string.to_codes() == model)
  check("earlier versions are unchanged", versions.all(((version, hash)) => version.hash() == hash))
}

// Five million characters are pushed, and then typed backward, with a wide one in each thousand.
fn type_a_large_string(wide: u32, reach: Int) {
  codes =
    List.filled_by(5_000_000, i => if i % 1000 == 500 { wide } else { u32(line[i % line.size]) })
  var pushed = String.new(), typed = String.new()
  for index, code in codes {
    pushed.push(code)
    typed.insert(0, String.of_codes([codes[codes.size - 1 - index]]))
    if index < 1400 {
      check("the first stays in its reach", max(widened(pushed), widened(typed)) <= 1 + 2 * reach)
    }
  }

  check("typing matches the list", pushed.to_codes() == codes and typed == pushed)
  check("the rest do too", max(widened(pushed), widened(typed)) <= 5000 * (1 + 2 * reach))
}

fn widened(string: String) -> Int { string.size() - string.memory().one_byte.characters }

// This only runs the real vector instructions in a program made by `stet build test/large.stet`.
// `stet test --scripts` and `stet run` make a development build, which goes a lane at a time.
fn convert_every_character() {
  codes = List.filled_by(0x11_0000, i => u32(i)).filter(code => Char.of(code) is not none)
  var rng = random.new(3)
  scattered = List.filled_by(codes.size, _ => codes[rng.below(codes.size) >> rng.below(16)])
  for sample in [codes, scattered, scattered.filter(code => code <= 0xffff)] {
    text = Text.from_chars(sample.filter_map(code => Char.of(code)))
    check("UTF-8 is decoded", String.of_text(text).to_codes() == sample)
    check("UTF-8 is encoded", String.of_codes(sample).to_text_lossy() == text)
  }
}

// A search that started again at each position would take 10^12 steps here.
fn search_repetitive_text() {
  string = String.of_text("a".repeat(5_000_000) + "b" + "a".repeat(200_000))
  pattern = String.of_text("a".repeat(200_000) + "b" + "a".repeat(200_000))
  check("the pattern is found", string.find(pattern) == 4_800_000)
}

// Sharing lets a string be far longer than memory.
fn double_a_string() {
  var string = String.of_text("ab€")
  for _ in 0..54 { string.append(copy string) }
  middle = string.size() / 2
  string.insert(middle, String.of_text("😀"))
  check("every character is counted", string.size() == (3 << 54) + 1)
  check("the middle can be read", "{string.slice(middle - 2, middle + 3)}" == "b€😀ab")
}

fn main() {
  edit_a_large_string()
  move_ranges()
  type_a_large_string(0x1_f389, 128)
  type_a_large_string(0x2019, 256)
  convert_every_character()
  search_repetitive_text()
  double_a_string()
}
