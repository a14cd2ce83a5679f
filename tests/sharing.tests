// A call only copies the text near it, even in a string that repeats one piece.
import random
import sim
import /core/plain { run_of }
import /core/width { Width }
import /narrow { String, expect_holds, join }
import ./helpers/calls { Call }
import ./helpers/making { Assembly, doubled_to }
import ./helpers/twins { Steps, Twins }

// Returns wide characters with narrower ones on each side, few enough to be stored with them.
// Every letter has a case, and some change width with it.
fn random_field(edit rng: random.Rng) -> List<u32> {
  kinds: List<(u32, u32, Int)> = [
    ('a', 0x436, 256),
    (0xff, 0x130, 256),
    ('a', 0x1_0428, 85),
    (0x131, 0x1_0400, 128),
  ]
  (narrow, wide, most) = kinds[rng.below(kinds.size)]
  (before, after) = (rng.between(most / 3, most), rng.between(most / 3, most))
  [narrow].repeat(before) + [wide].repeat(rng.between(1, most)) + [narrow].repeat(after)
}

fn random_piece(edit rng: random.Rng) -> List<u32> {
  List.filled_by(rng.between(1, 2), _ => random_field(edit rng)).flatten()
}

// The ways that make a string longer by one edit after another.
const repetitions: [Assembly] = [:append, :prepend, :insert_in_middle, :push]

type Repetition = Assembly where repetitions.has(it)

// The calls whose time mustn't depend on how much text there is around them.
const local_calls: [Call] = [
  :remove_range,
  :insert,
  :set,
  :head,
  :tail,
  :append_tail,
  :paste_itself,
  :uppercase_range,
  :lowercase_range,
]

test "copies of a new string, and joins of a long one, share its characters" {
  (medium, long) = (String.of_codes(run_of(:one, 2000)), String.of_codes(run_of(:one, 40_000)))
  var copies = List<String>(), joined = String.new()
  allocated = sim.bytes_allocated(() => {
    copies = List.filled(100, medium)
    joined = join(List.filled(10, long))
  })

  expect allocated < 100_000
  expect_holds(copies[99], run_of(:one, 2000))
  expect_holds(joined, run_of(:one, 40_000).repeat(10))
}

test "edits to a string that repeats agree with a plain list, and are laid out well" (
  seed: u16,
  repetition: Repetition,
  steps: Steps,
) {
  set_time_limit(120s)
  var rng = random.new(seed)
  piece = random_piece(edit rng)
  string = repetition.make(List.filled(6, String.of_codes(piece)))
  var twins = Twins { string, model: piece.repeat(6) }
  for (step, _) in steps { twins.apply(step) }
}

// Text can't be laid out again without being copied, so the bytes that a call allocates show both
// its work and what it stops sharing, on any machine.
test "a small edit or a slice only copies the text near it, whatever a string repeats" {
  set_time_limit(120s)
  var rng = random.new(each(0..300))
  piece = String.of_codes(random_piece(edit rng))
  repetition = repetitions[rng.below(repetitions.size)]
  original = doubled_to(2_000_000, repetition.make(List.filled(1 << rng.below(4), piece)))
  for call in local_calls {
    start = original.size() / 2 + rng.below(8 * piece.size())
    end = start + rng.between(1, 300)
    new = String.of_codes(run_of(Width.all[rng.below(3)], 1 << rng.below(9)))
    var string = copy original
    expect sim.bytes_allocated(() => call.make(edit string, start, end, new)) < 200_000
  }
}

test "a third of the longest string is sliced out without going through the rest" {
  string = doubled_to(1 << 56, String.of_text("a"))
  third = string.size() / 3
  expect sim.bytes_allocated(() => { _ = string.slice(third, 2 * third) }) < 300_000
}

test "what a call copies goes by the logarithm of the string's size, whatever its range" {
  set_time_limit(120s)
  bits = each(20..=54)
  var rng = random.new(bits)
  original = doubled_to(1 << bits, String.of_codes(random_piece(edit rng)))
  for call in local_calls {
    (a, b) = (rng.below(original.size()), rng.below(original.size()))
    start = min(a, b)
    end = if call is :uppercase_range | :lowercase_range { start + 1 } else { max(a, b) }
    new = String.of_codes(random_field(edit rng))
    var string = copy original
    expect sim.bytes_allocated(() => call.make(edit string, start, end, new)) < 8000 * bits
  }
}
