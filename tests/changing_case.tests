// Putting a range in upper or lower case.
import sim
import /core/casing { Case }
import /core/plain { Length, codes_of, codes_of_text, in_case, width_changers }
import /core/rope { stale_bytes }
import /narrow { String, Unit, Usage, expect_at_most, expect_holds, shapes_of }
import ./helpers/counting { expect_counts_at, positions_near_seams }
import ./helpers/making { Runs, doubled_to, with_case }
import ./helpers/twins { Place, Twins }

fn expect_cases(codes: [u32], upper: [u32], lower: [u32]) {
  string = String.of_codes(codes)
  expect_holds(with_case(string, :upper, 0, codes.size), upper)
  expect_holds(with_case(string, :lower, 0, codes.size), lower)
}

fn expect_text_cases(text: Str, upper: Str, lower: Str) {
  expect_cases(codes_of_text(text), codes_of_text(upper), codes_of_text(lower))
}

// Picks a character whose case matters. Most mistakes would be at those that change width.
type Cased = changer(u8) | steady(u8)

const steady_codes: [u32] = [0x0a, 0x0d, 0xe9, 0xc9, 0x23a, 0x2c65, 0x436, 0x1_0400, 0x1_0428]

fn Cased.code(self) -> u32 {
  match self {
    :changer(number) => width_changers[Int(number) % width_changers.size]
    :steady(number) => steady_codes[Int(number) % steady_codes.size]
  }
}

// One of those characters, and how many ASCII letters follow it.
type Phrase { first: Cased, length: Length, extra: u8 }
type Phrases = List<Phrase> where it.size <= 8

fn Phrase.codes(self) -> List<u32> {
  size = @length.size - 1 + Int(@extra % 8)
  [@first.code()] + List.filled_by(size, i => u32("aBcDe".bytes[i % 5]))
}

type CaseSteps = List<(Place, Phrase, Place, Place, Case)> where 1 <= it.size <= 3

// A character whose case matters, and where it's typed.
type Sprinkles = List<(Cased, u32)> where it.size <= 4

test "a range is put in upper or lower case, and the rest is left alone" {
  expect_text_cases("Hello, Wörld!", "HELLO, WÖRLD!", "hello, wörld!")
  string = String.of_text("Hello, Wörld!")
  expect with_case(string, :upper, 7, 10) == String.of_text("Hello, WÖRld!")
  expect with_case(string, :upper, 5, 5) == string
  expect_text_cases("", "", "")
}

test "the characters beside the letters have no case" {
  expect_cases(
    [0x40, 0x41, 0x5a, 0x5b, 0x60, 0x61, 0x7a, 0x7b, 0xd7, 0xf7],
    [0x40, 0x41, 0x5a, 0x5b, 0x60, 0x41, 0x5a, 0x7b, 0xd7, 0xf7],
    [0x40, 0x61, 0x7a, 0x5b, 0x60, 0x61, 0x7a, 0x7b, 0xd7, 0xf7],
  )
}

test "one character becomes one character, whatever its neighbors" {
  expect_text_cases("Straße ΟΔΟΣ ёж", "STRAßE ΟΔΟΣ ЁЖ", "straße οδοσ ёж")
  expect_cases([0x1c5], [0x1c4], [0x1c6])
}

test "a number that isn't Unicode has no case, even in a pair of surrogates" {
  string = String.of_codes([0x1_0428, 0x1_f389, 0x4e2d, 0xd801, 0xdc28, 0x11_0061, 0x61])
  expect_holds(with_case(string, :upper, 0, 7), [
    0x1_0400, 0x1_f389, 0x4e2d, 0xd801, 0xdc28, 0x11_0061, 0x41,
  ])
}

test "changing case around an emoji leaves the report as it was" {
  var string = String.of_text("a".repeat(10_000))
  string.insert(5000, String.of_text("🎉"))
  upper = with_case(string, :upper, 1, 10_000)
  expect_holds(upper, codes_of_text("a" + "A".repeat(4999) + "🎉" + "A".repeat(4999) + "a"))
  expect upper.memory() == string.memory()
}

test "case is changed at the end of the longest string" {
  var string = doubled_to(1 << 56, String.of_text("ab\r\n"))
  string.uppercase_range((1 << 56) - 4, 1 << 56)
  expect string.size() == 1 << 56 and string.line_count() == (1 << 54) + 1
  expect string.line((1 << 54) - 1) == String.of_text("AB")
  for line in [0, (1 << 54) - 2] { expect string.line(line) == String.of_text("ab") }
}

// Closing this chunk in the usual way would cut the letters from the wide character.
test "letters that were typed after a wide character keep their width when the case changes" {
  var string = String.of_text(each("", "a".repeat(5000)))
  (wide, count) = each((u32(0x1_f389), 120), (0x436, 256))
  for _ in 0..100 { string.push(wide) }
  for _ in 0..count { string.push('a') }
  size = Int(string.size())
  for (start, end) in [(0, 1), (0, size), (size - 1, size)] {
    expect shapes_of(with_case(string, :upper, start, end)) == shapes_of(string)
  }
}

test "a character whose other case has another width leaves its chunk at the narrowest" {
  expect_text_cases("µÿ", "\u{39c}Ÿ", "µÿ")
  expect_text_cases("ıſ", "IS", "ıſ")
  expect_text_cases("İŸẞ\u{212a}\u{212b}", "İŸẞ\u{212a}\u{212b}", "iÿßkå")
  string = String.of_text("a".repeat(1000) + "ÿ" + "a".repeat(999))
  upper = with_case(string, :upper, 0, 2000)
  expect shapes_of(upper) == [(:one, 1000), (:two, 1), (:one, 999)]
  expect shapes_of(with_case(upper, :lower, 0, 2000)) == [(:one, 2000)]
}

test "the report follows the characters that widen in upper case" {
  set_time_limit(120s)
  string = String.of_text(("a".repeat(99) + "µ").repeat(10_000))
  expect string.memory().total_bytes() == 1_000_000
  upper = with_case(string, :upper, 0, 1_000_000)
  expect upper == String.of_text(("A".repeat(99) + "\u{39c}").repeat(10_000))
  expect upper.memory().two_byte.characters >= 10_000 and upper.memory().four_byte == Usage {}
}

test "letters don't stay wide once all but one of the wide characters among them have narrowed" {
  text = "ж" + ("a".repeat(99) + "ı").repeat(9)
  upper = with_case(String.of_text(text), :upper, 0, 901)
  expect_at_most(257, :two, upper, "Ж" + ("A".repeat(99) + "I").repeat(9))
}

test "the UTF-8 offsets follow a character whose other case has another size" {
  string = with_case(String.of_text("Ⱥ\r\n".repeat(2000)), :lower, 3, 6000)
  expect string.size_in(:utf8) == 9999 and string.offset_of(6, :utf8) == 9
}

// Typing leaves chunks that `of_codes` wouldn't make, and one of them open.
test "changing case agrees with a list, and keeps the report if it can, after typing" (
  phrases: Phrases,
  steps: CaseSteps,
  unit: Unit,
) {
  set_time_limit(120s)
  codes = phrases.flat_map(phrase => phrase.codes())
  var twins = Twins { string: String.of_codes(codes), model: codes }
  for (place, phrase, a, b, case) in steps {
    cursor = twins.position(place)
    for index, code in phrase.codes().first_items(300) {
      twins.replace_range(cursor + index, cursor + index, [code])
    }

    twins.keep_version()
    twins.apply(:change_case(a, b, case))
  }

  expect_counts_at(twins.string, twins.model, positions_near_seams(twins.string), [unit])
  twins.expect_versions_unchanged()
}

test "changing case only takes memory near the characters that change" (
  runs: Runs,
  sprinkles: Sprinkles,
  margins: (u16, u16),
  case: Case,
) {
  set_time_limit(120s)
  filler = codes_of(runs) + ['.']
  var original = doubled_to(140_000, String.of_codes(in_case(filler, 0, filler.size, case)))
  (start, end) = (Int(margins.0), original.size() - margins.1)
  var changes = 0
  for (cased, place) in sprinkles {
    (index, code) = (Int(place) % original.size(), cased.code())
    original.set(index, code)
    if start <= index < end and in_case([code], 0, 1, case) != [code] { changes += 1 }
  }

  // The chunk that was edited last may have to be put back in its page.
  pages = changes + Int(stale_bytes(original.rope) > 0)
  allocated = sim.bytes_allocated(() => { _ = with_case(original, case, start, end) })
  expect allocated <= 1000 + 50_000 * pages
}
