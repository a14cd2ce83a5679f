// Finding and replacing patterns.
import /core/builder { min_shared_size }
import /core/plain { Run, codes_of, found_in, replaced_in, run_of }
import /narrow { String, expect_holds, shapes_of }
import ./helpers/making { Assembly, Runs, pieces_of }
import ./helpers/twins { Place, Twins }

fn expect_search(string: String, pattern: [u32], new: [u32], start: Int) {
  codes = string.to_codes()
  expect string.find(String.of_codes(pattern), start) == found_in(codes, pattern, start)
  replaced = string.replace(String.of_codes(pattern), String.of_codes(new))
  expect_holds(replaced, replaced_in(codes, pattern, new))
}

// With so few letters, patterns often overlap themselves. The wide ones have the low bytes of `a`.
table Letter | code: u32 {
  a          | 0x61
  b          | 0x62
  a_two      | 0x161
  a_four     | 0x1_0061
}

test "replacing every emoji leaves narrow text" {
  replaced = String.of_text("a😀😀b😀").replace(String.of_text("😀"), String.of_text(":)"))
  expect replaced.to_text() == "a:):)b:)" and shapes_of(replaced) == [(:one, 8)]
}

test "matches don't overlap, and an empty pattern replaces nothing" {
  string = String.of_text("aaaaa")
  expect string.replace(String.of_text("aa"), String.of_text("b")) == String.of_text("bba")
  expect string.replace(String.new(), String.of_text("b")) == string
  expect string.find(String.new(), 5) == 5 and string.find(String.of_text("a"), 5) is none
}

test "searching agrees with a list" (text: List<Letter>, pattern: List<Letter>, start: u8) {
  codes = text.map(letter => letter.code)
  sought = pattern.first_items(4).map(letter => letter.code)
  expect_search(String.of_codes(codes), sought, [0x3b1], Int(start) % (codes.size + 1))
}

test "one character is found wherever it is, and not by its low bytes" {
  (filler, sought) = (each(Letter.all).code, each(Letter.all).code)
  if filler == sought { return }
  for index in [0, 1, 30, 31, 32, 33, 63, 64, 69, 2099] {
    var codes = List.filled(index + 1 + index % 7, filler)
    codes[index] = sought
    for start in [0, index / 2, index, index + 1] {
      expect_search(String.of_codes(codes), [sought], [0x3b1], start)
    }
  }
}

test "every short pattern of two letters is found where a list has it" {
  // Between them, the numbers' bits have every sequence of up to eight.
  codes = List.filled_by(256, n => List.filled_by(8, bit => u32((n >> bit) & 1))).flatten()
  string = String.of_codes(codes + [2])
  size = each(1..=8)
  for n in 0..1 << size {
    pattern = List.filled_by(size, bit => u32((n >> bit) & 1))
    expect string.find(String.of_codes(pattern)) == found_in(codes, pattern, 0)
  }
}

test "a match is found across seams" (runs: Runs, place: Place, before: u8, size: u16, new: Run) {
  codes = codes_of(runs)
  twins = Twins { string: Assembly.prepend.make(pieces_of(codes, 300)), model: codes }
  start = max(twins.position(place) - before, 0)
  pattern = twins.model[start..].first_items(Int(size) % 3000)
  expect_search(twins.string, pattern, codes_of([new]), start)
}

test "long stretches between matches, and a long replacement" {
  long = run_of(:two, min_shared_size + 600)
  expect_search(String.of_codes([u32(1)] + long + [1, 2, 1] + long), [1], long, 1)
}

test "replacing doesn't search its own output" {
  twice = String.of_text("a🎉a").replace(String.of_text("a"), String.of_text("aa"))
  expect twice.to_text() == "aa🎉aa"
  string = String.of_text("a\r\r\nb")
  shorter = string.replace(String.of_text("\r\n"), String.of_text("\n"))
  expect shorter.to_text() == "a\r\nb"
  expect string.line_count() == 3 and shorter.line_count() == 2
}
