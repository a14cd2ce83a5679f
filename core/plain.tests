// Plain versions for the tests to compare with, which call none of the package's code.
import unicode
import ./casing { Case }
import ./width { Width }

// The numbers on each side of every change of width, and some whose low bytes look narrow.
pub const edge_codes: [u32] = [
  0, 0x61, 0xff, 0x100, 0x161, 0xfffe, 0xffff, 0x1_0000, 0x1_0061, 0xffff_ffff,
]

pub fn byte_count(width: Width) -> Int {
  match width {
    :one => 1
    :two => 2
    :four => 4
  }
}

pub fn narrowest_of(codes: [u32]) -> Width {
  largest = codes.max() else 0
  if largest < 256 { :one } else if largest < 65_536 { :two } else { :four }
}

pub fn holds(width: Width, codes: [u32]) -> Bool {
  byte_count(narrowest_of(codes)) <= byte_count(width)
}

pub fn encoded(codes: [u32], width: Width) -> List<u8> {
  var bytes = List<u8>()
  for code in codes { bytes.extend(code.le_bytes()[..byte_count(width)]) }
  bytes
}

// Returns characters that all need the given width, and that differ from their neighbors.
pub fn run_of(width: Width, size: Int, first: Int = 0) -> List<u32> {
  base = match width {
    :one => 0x20
    :two => 0x4e00
    :four => 0x1_f600
  }

  List.filled_by(size, i => u32(base + (first + i) % 211))
}

// A recipe for a run of characters. Its sizes cluster around the limits that the layout has.
pub data Run { width: Width, length: Length, extra: u8 }

pub table Length | size: Int {
  single         | 1
  short          | 28
  mergeable      | 82
  barely_apart   | 253
  full_if_four   | 509
  full_if_two    | 1021
  full_if_one    | 2045
}

pub fn codes_of(runs: [Run]) -> List<u32> {
  runs.flat_map(run => run_of(run.width, run.length.size + Int(run.extra % 8), run.extra))
}

pub fn codes_of_text(text: Str) -> List<u32> { text.chars.map(char => u32(char)) }

// How many characters on each side of it a character of this width may widen.
pub table reach_of(width: Width) -> Int {
  :one  => 0
  :two  => 256
  :four => 128
}

// Returns how far a character can be from the nearest of those that need the width.
pub fn farthest_from_wide(width: Width, codes: [u32]) -> Int {
  if width is :one { return 0 }
  gaps = codes
    .split_where(code => code >= if width is :two { 256 } else { 65_536 })
    .map(gap => Int(gap.size))
  max(max(gaps[0], gaps[gaps.size - 1]), (gaps.max() else 0).ceil_div(2))
}

// Checks the chunks of one string against NOTES.md, given each one's width and characters.
pub fn expect_good_layout(chunks: [(Width, List<u32>)]) {
  for i, (width, codes) in chunks {
    expect width == narrowest_of(codes)
    expect 1 <= codes.size * byte_count(width) <= 2048
    expect farthest_from_wide(width, codes) <= reach_of(width)
    if i == 0 { continue }
    (left_width, left) = chunks[i - 1]
    apart = left.size * byte_count(left_width) + codes.size * byte_count(width)
    together = (left.size + codes.size) * max(byte_count(left_width), byte_count(width))
    expect together > 2048 or together - apart > 256
  }
}

pub fn decoded(bytes: [u8], width: Width) -> List<u32> {
  match width {
    :one => bytes.map(byte => u32(byte))
    :two => bytes.load_le16s(code => u32(code))
    :four => bytes.load_le32s(code => code)
  }
}

pub fn found_in(codes: [u32], pattern: [u32], start: Int) -> Int? {
  for index in start..=codes.size {
    if codes[index..].starts_with(pattern) { return index }
  }

  none
}

pub fn replaced_in(codes: [u32], pattern: [u32], new: [u32]) -> List<u32> {
  var output = List<u32>(), index = 0
  while index < codes.size {
    if pattern.size > 0 and codes[index..].starts_with(pattern) {
      output.extend(new)
      index += pattern.size
    } else {
      output.push(codes[index])
      index += 1
    }
  }

  output
}

// The bytes that a string's hash is the XXH64 of.
pub fn hashed_form(codes: [u32]) -> List<u8> {
  var form = List<u8>()
  for block in codes.chunks(2048) {
    form.push(u8(byte_count(narrowest_of(block))))
    form.append(encoded(block, narrowest_of(block)))
  }

  form
}

// The line breaks, some characters that could be taken for them, and the numbers on each side of
// every change of size in UTF-8 or UTF-16.
pub const counted_codes: [u32] = [
  0x0a, 0x0d, 0x0b, 0x0c, 0x85, 0x10a, 0x10d, 0xd0a, 0xa0d, 0x2028, 0x1_000a, 0x1_000d, 0, 0x7f,
  0x80, 0xff, 0x7ff, 0x800, 0xd83c, 0xdf89, 0xffff, 0x1_0000, 0x10_ffff, 0x11_0000, 0xffff_ffff,
]

pub fn utf8_size(code: u32) -> Int { (Char.of(code) else '\u{fffd}').utf8_size() }

pub fn utf16_size(code: u32) -> Int {
  if Int(Char.of(code) else '\u{fffd}') > 0xffff { 2 } else { 1 }
}

// Returns where each line starts, and where it ends, which is before its break.
pub fn line_ranges(codes: [u32]) -> List<(Int, Int)> {
  var ranges = List<(Int, Int)>(), start = 0, index = 0
  while index < codes.size {
    if codes[index] is 0x0a | 0x0d {
      ranges.push((start, index))
      index += if codes[index..].starts_with([0x0d, 0x0a]) { 2 } else { 1 }
      start = index
    } else {
      index += 1
    }
  }

  ranges.push((start, codes.size))
  ranges
}

// The only characters whose upper or lower case needs another width than they do.
pub const width_changers: [u32] = [0xb5, 0xff, 0x130, 0x131, 0x178, 0x17f, 0x1e9e, 0x212a, 0x212b]

pub fn in_case(codes: [u32], start: Int, end: Int, case: Case) -> List<u32> {
  var changed = copy codes
  for index in start..end {
    char = Char.of(codes[index]) else continue
    changed[index] = match case {
      :upper => u32(unicode.upper_char(char))
      :lower => u32(unicode.lower_char(char))
    }
  }

  changed
}
