// Converting to and from UTF-8.
import /core/builder { batch_bytes }
import /core/plain { codes_of_text }
import /narrow { NotUnicode, String, expect_holds }

fn expect_round_trip(text: Str) {
  string = String.of_text(text)
  expect_holds(string, codes_of_text(text))
  expect string.to_text() == text and string.to_text_lossy() == text and "{string}" == text
}

test "any text comes back as it went in" (parts: List<(Text, u8)>) {
  expect_round_trip(parts.first_items(6).map(((text, count)) => text + "a".repeat(count)).join(""))
}

test "characters at the limits of each size of UTF-8, at each place in a block" {
  char = each(
    "\u{7f}",
    "\u{80}",
    "\u{ff}",
    "\u{100}",
    "\u{7ff}",
    "\u{800}",
    "\u{d7ff}",
    "\u{e000}",
    "\u{fffd}",
    "\u{ffff}",
    "\u{10000}",
    "\u{10ffff}",
  )
  for before in 0..35 {
    expect_round_trip("a".repeat(before) + char + "b".repeat(35 - before))
  }

  expect_round_trip(char.repeat(100))
}

// Runs of every size of UTF-8 take turns, at lengths around those where the decoder changes course.
test "mixed text of any lengths comes back as it went in" (runs: List<(u8, u8)>) {
  kinds = ["a", "é", "ж", "中", "😀", "ab é", "ж中 ", "😀a", "ж😀中", "\u{0}é", "\u{0}中"]
  lengths = [1, 2, 7, 15, 16, 17, 31, 32, 33, 64, 255, 256, 341, 342, 511, 512, 1023, 1030]
  var text = ""
  for (kind, length) in runs.first_items(6) {
    text.add(kinds[Int(kind) % kinds.size].repeat(lengths[Int(length) % lengths.size]))
  }

  expect_round_trip(text)
}

test "every character of a plane comes back as it went in" {
  plane = each(0, 1, 16)
  expect_round_trip(
    Text.from_chars(
      List.filled_by(0x1_0000, i => u32(plane * 0x1_0000 + i)).filter_map(code => Char.of(code))
    )
  )
}

test "the shortest texts come back as they went in" {
  chars = ["", "a", "é", "中", "😀"]
  for first in chars {
    for second in chars { expect_round_trip(first + second) }
  }
}

test "a character that crosses the end of a batch, between batches of ASCII" {
  expect_round_trip("a".repeat(2 * batch_bytes - each(1..=4)) + "😀" + "b".repeat(2 * batch_bytes))
}

test "a number that isn't Unicode is kept, and only refused as text" {
  code: u32 = each(0xd800, 0xdfff, 0x11_0000, 0xffff_ffff)
  var string = String.of_text("a".repeat(3000))
  string.push(code)
  string.push(0xd801)
  expect string.at(3000) == code
  expect string.to_text() fails NotUnicode { index: 3000, .. }
  expect string.to_text_lossy() == "a".repeat(3000) + "\u{fffd}\u{fffd}"
}

test "a number that isn't Unicode is refused at each place in a vector" {
  code: u32 = each(0xd800, 0xdfff, 0x11_0000, 0x20_0061, 0x41_0000, 0x401_0000, 0xffff_ffff)
  for index in 0..70 {
    var codes = List.filled(70, u32(0x4e00))
    codes[index] = code
    string = String.of_codes(codes)
    refused_at = {
      _ = string.to_text()
      -1
    } catch e {
      e.index
    }

    expect refused_at == index
    expect string.to_text_lossy() == "一".repeat(index) + "\u{fffd}" + "一".repeat(69 - index)
  }
}

test "a refusal names the character" {
  message = String.of_codes([0x61, 0xd800]).to_text() catch e { "{e}" }
  expect message == "character 1 is 0xd800, which UTF-8 can't hold"
}
