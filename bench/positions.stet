// Times the calls for lines, columns and offsets, on 32 million characters of four kinds of text.
//
// Each is asked about places at random, just after an edit in the middle of the document.
import narrow { String }
import random
import extra/timing
import ./documents { languages }

const size = 32_000_000

fn report(name: Str, text: Str) {
  var string = String.of_text(text), rng = random.new(1)
  string.insert(size / 2, String.of_text("x"))
  var typed = copy string, cursor = size / 2
  positions = List.filled_by(100_000, _ => rng.below(size))
  places = timing.inputs(positions)
  offsets = timing.inputs(positions.map(at => string.offset_of(at, :utf8)))
  lines = timing.inputs(positions.map(at => string.line_of(at)))
  locations = timing.inputs(positions.map(at => string.location_of(at, :utf16)))
  (once, key) = (timing.inputs([0]), String.of_text("x"))
  times = timing.run(timing.Options { time_per_case: 300ms, rounds: 5 }, (edit bench) => {
    bench.time("line_count", places, _ => string.line_count())
    bench.time("line_start", lines, line => string.line_start(line))
    bench.time("line_end", lines, line => string.line_end(line))
    bench.time("line", lines, line => string.line(line).size())
    bench.time("line_of", places, at => string.line_of(at))
    bench.time("size_in", places, _ => string.size_in(:utf8))
    bench.time("offset_of", places, at => string.offset_of(at, :utf16))
    bench.time("position_of", offsets, offset => string.position_of(offset, :utf8))
    bench.time("location_of", places, at => string.location_of(at, :utf16))
    bench.time("position_at", locations, at => string.position_at(at.line, at.column, :utf16))
    bench.time("a key, then line_of and offset_of at the end", places, _ => {
      typed.insert(cursor, key)
      cursor += 1
      typed.line_of(typed.size() - 1) + typed.offset_of(typed.size() - 1, :utf16)
    })

    bench.time("lines", once, _ => string.lines().count())
  })

  Console.print("{name}: {string.line_count()} lines")
  Console.print(times.text())
}

fn main() {
  for language in languages {
    if language.name is "English" | "Chat" | "Chinese" {
      report(language.name, language.document(size))
    }
  }

  report("One line", languages[0].document(size).replace("\n", " "))
}
