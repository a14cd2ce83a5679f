// Times each operation on 16 million characters of four kinds of text.
import narrow { String }
import random
import extra/timing

const size = 16_000_000
const sentence = "The quick brown fox jumps over the lazy dog, and then it goes home to sleep. "

fn text_of(unit: Str) -> Text { unit.repeat(size / unit.char_count()) }

fn time_whole(edit bench: timing.Bench, text: Text, string: String, twin: String, codes: [u32]) {
  once = timing.inputs_with_size([0], "chars", _ => string.size())
  absent = String.of_text("quicksand")
  (comma, dash) = (String.of_text(", "), String.of_text(" - "))
  bench.time("of_text", once, at => String.of_text(text[at..]).size())
  bench.time("to_text", once, _ => string.to_text_lossy())
  bench.time("of_codes", once, at => String.of_codes(codes[at..]).size())
  bench.time("to_codes", once, _ => string.to_codes())
  bench.time("iter", once, _ => {
    var sum = u32(0)
    for code in string.iter() { sum +%= code }
    sum
  })

  bench.time("==", once, _ => string == twin)
  bench.time("hash", once, seed => string.hash(u64(seed)))
  bench.time("find", once, at => string.find(absent, at))
  bench.time("replace", once, _ => string.replace(comma, dash).size())
}

fn report(name: Str, text: Text) {
  string = String.of_text(text)
  codes = string.to_codes()
  var rng = random.new(1), edited = String.of_text(text), typed = String.new()
  twin = String.of_text("x" + text).slice(1, string.size() + 1)
  places = timing.inputs(List.filled_by(100_000, _ => rng.below(string.size() - 100_000)))
  (letter, emoji) = (String.of_text("x"), String.of_text("😀"))
  times = timing.run(timing.Options { time_per_case: 300ms, rounds: 5 }, (edit bench) => {
    time_whole(edit bench, text, string, twin, codes)
    bench.time("at", places, at => string.at(at))
    bench.time("slice", places, at => string.slice(at, at + 100_000).size())
    bench.time("push", places, at => typed.push(codes[at % 1000]))
    for (what, new) in [("a letter", letter), ("an emoji", emoji)] {
      bench.time("insert and remove {what}", places, at => {
        edited.insert(at, new)
        edited.remove_range(at, at + 1)
      })
    }
  })

  memory = string.memory()
  chunks = memory.one_byte.chunks + memory.two_byte.chunks + memory.four_byte.chunks
  each_character = F64(memory.total_bytes()) / F64(string.size())
  Console.print("{name}: {each_character.to_fixed(2)} bytes a character, in {chunks} chunks")
  Console.print(times.text())
}

fn main() {
  report("ASCII", text_of(sentence))
  report(
    "Latin-1",
    text_of("Le cafe du port ouvre à midi, et ferme dès que le dernier bateau rentre. "),
  )
  report("An emoji in each 1,000", text_of(sentence.repeat(13) + "😀"))
  report("Chinese", text_of("敏捷的棕色狐狸跳过了那只懒狗，然后回家睡觉。".repeat(3) + ", "))
}
