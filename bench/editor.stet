// Times an editor's work on six documents, as README.md in this folder describes it.
//
//     editor [CHARACTERS [LANGUAGE]]
//
// The times go to standard error. Standard output has a digest of the answers, so two builds can be
// compared by it.
import io
import narrow { String }
import random { Rng }
import xxh
import ./documents { Language, languages }

const emoji: u32 = 0x1_f600
const undo_depth = 1000

// Collects the time that each part of the work takes, and a digest of its answers.
type Meter { last: MonotonicTime, laps: List<(Text, Duration)> = [], digest: u64 = 0 }

fn Meter.lap(edit self, name: Str) {
  now = Clock.monotonic()
  @laps.push((name, now - @last))
  @last = now
}

fn Meter.note(edit self, answer: u64) { @digest = (@digest *% 0x100_0000_01b3) ^ answer }

// Returns the copies that were kept for undo.
fn type_in_bursts(edit document: String, keys: [u32], edit rng: Rng) -> Deque<String> {
  var history = Deque<String>(), left = 1_000_000
  while left > 0 {
    var cursor = rng.below(document.size() + 1)
    burst = min(rng.between(10, 30), left)
    left -= burst
    first_key = rng.below(keys.size - burst)
    for key in keys[first_key..first_key + burst] {
      roll = rng.below(200)
      if roll >= 20 {
        code = if roll < 22 { emoji } else { key }
        document.insert(cursor, String.of_codes([code]))
        cursor += 1
      }

      if roll <= 20 and cursor > 0 {
        document.remove_range(cursor - 1, cursor)
        cursor -= 1
      }
    }

    if history.size == undo_depth { _ = history.pop_front() }
    history.push_back(document)
  }

  history
}

fn cut_and_paste(edit document: String, edit rng: Rng) {
  for _ in 0..20_000 {
    size = min(rng.between(10, 100_000), document.size())
    start = rng.below(document.size() - size + 1)
    clipboard = document.slice(start, start + size)
    document.remove_range(start, start + size)
    document.insert(rng.below(document.size() + 1), clipboard)
  }
}

fn read_at_random(document: String, edit rng: Rng) -> u64 {
  var sum = u64(0)
  for _ in 0..1_000_000 { sum += document.at(rng.below(document.size())) }
  sum
}

fn read_screens(document: String, edit rng: Rng) -> u64 {
  var sum = u64(0)
  for _ in 0..10_000 {
    start = rng.below(document.size() - 4000)
    for code in document.slice(start, start + 4000).iter() { sum += code }
  }

  sum
}

fn split_lines(document: String, newline: String) -> List<String> {
  var lines = List<String>(), start = 0
  while document.find(newline, start) is some(end) {
    lines.push(document.slice(start, end))
    start = end + 1
  }

  lines.push(document.slice(start, document.size()))
  lines
}

fn sort_lines(edit document: String, edit meter: Meter) {
  newline = String.of_text("\n")
  var lines = split_lines(document, newline)
  meter.lap("split")
  for line in lines { meter.note(line.hash()) }
  meter.lap("hashes")
  lines.sort_with((a, b) => a.compare(b) == :less)
  meter.lap("sort")
  document = narrow.join(lines, newline)
}

fn build_by_character(keys: [u32]) -> String {
  var built = String.new()
  for _ in 0..5_000_000 / keys.size {
    for code in keys { built.push(code) }
  }

  built
}

fn work_on(language: Language, size: Int) -> Meter {
  text = language.document(size)
  keys = text.first_chars(100_000).chars.map(char => u32(char))
  var rng = random.new(2), meter = Meter { last: Clock.monotonic() }
  var document = String.of_text(text)
  _ = take text
  meter.lap("load")
  history = type_in_bursts(edit document, keys, edit rng)
  meter.lap("type")
  cut_and_paste(edit document, edit rng)
  meter.lap("paste")
  meter.note(read_at_random(document, edit rng))
  meter.lap("index")
  meter.note(read_screens(document, edit rng))
  meter.lap("screens")
  for i, word in language.words_to_replace() {
    new = if i == 2 { "🦊" } else { "{word}{word}" }
    document = document.replace(String.of_text(word), String.of_text(new))
  }

  meter.lap("replace")
  sort_lines(edit document, edit meter)
  meter.lap("join")
  meter.note(build_by_character(keys).hash())
  meter.lap("push")
  memory = document.memory()
  meter.lap("report")
  saved = document.to_text()
  meter.lap("save")
  fresh = String.of_text(saved)
  meter.lap("reload")
  meter.note(u64(document == fresh and document.compare(fresh) == :equal))
  meter.lap("compare")
  meter.note(document.hash() +% fresh.hash())
  meter.lap("hash")
  meter.note(xxh.xxh64(saved.bytes) ^ history[0].hash())
  each_character = F64(memory.total_bytes()) / F64(document.size())
  io.print_error("{language.name}: {each_character.to_fixed(2)} bytes a character")
  meter
}

fn log_row(name: Str, times: [Duration]) {
  var row = name.pad_end(8), total = 0s
  for time in times {
    row.add("{time.ms()}".pad_start(7))
    total += time
  }

  io.print_error("{row}{"{total.ms()}".pad_start(8)} ms")
}

fn main() {
  args = Env.args()
  size = if args.get(0) is some(arg) { arg.to_int() else panic("not a size") } else { 32_000_000 }
  var meters = List<Meter>()
  for language in languages {
    if args.size > 1 and args[1] != language.name { continue }
    meter = work_on(language, size)
    Console.print("{language.name} {meter.digest.hex(16)}")
    meters.push(meter)
  }

  for i, (name, _) in meters[0].laps { log_row(name, meters.map(meter => meter.laps[i].1)) }
  log_row("total", meters.map(meter => meter.laps.sum(lap => lap.1)))
}
