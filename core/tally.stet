// Counts the line breaks in some characters, and their size in UTF-8 and in UTF-16.
must only panic explicitly

import masks
import ./span { Span, has_low_bytes, is_at_least }

pub const line_feed: u8 = 0x0a
pub const carriage_return: u8 = 0x0d

// The characters are counted as a string of their own. A CR at their end and an LF at the start of
// what follows have then each been counted as a break, so `then` has to know of those.
pub data Tally {
  breaks: Int = 0,
  utf8: Int = 0,
  utf16: Int = 0,
  starts_with_lf: Bool = false,
  ends_with_cr: Bool = false,
}

// Returns the tally of these characters followed by others, of which there's at least one.
pub inline fn Tally.then(self, next: Tally) -> Tally {
  Tally {
    breaks: @breaks + next.breaks - Int(@ends_with_cr & next.starts_with_lf),
    utf8: @utf8 + next.utf8,
    utf16: @utf16 + next.utf16,
    starts_with_lf: if @utf16 == 0 { next.starts_with_lf } else { @starts_with_lf },
    ends_with_cr: next.ends_with_cr,
  }
}

pub fn Tally.of(span: Span) -> Tally {
  proved require span.size() > 0

  match span.width {
    :one => tally_of<1>(span.bytes)
    :two => tally_of<2>(span.bytes)
    :four => tally_of<4>(span.bytes)
  }
}

simd fn tally_of<unit>(bytes: [u8]) -> Tally {
  proved require bytes.size >= unit

  size = bytes.size / unit
  starts_with_lf = has_low_bytes<unit>(bytes, 0, line_feed)
  first_break = Int(starts_with_lf or has_low_bytes<unit>(bytes, 0, carriage_return))
  later_breaks = count_where(size - 1, i => is_break_after<unit>(bytes, i))

  // Each of these takes one more byte of UTF-8. A character that UTF-8 can't hold is in the first
  // two and not the last, so it counts as U+FFFD does.
  over_one = count_where(size, i => is_at_least<unit>(bytes, i, 0x80))
  over_two = if unit < 2 { 0 } else { count_where(size, i => is_at_least<unit>(bytes, i, 0x800)) }
  over_three = if unit < 4 { 0 } else { count_where(size, i => is_supplementary(bytes, i)) }
  Tally {
    breaks: first_break + later_breaks,
    utf8: size + over_one + over_two + over_three,
    utf16: size + over_three,
    starts_with_lf,
    ends_with_cr: has_low_bytes<unit>(bytes, size - 1, carriage_return),
  }
}

// Whether the character after an index starts a line break.
inline fn is_break_after<unit>(bytes: [u8], index: Size) -> Bool {
  require (index + 2) * unit <= bytes.size

  is_after_cr = has_low_bytes<unit>(bytes, index, carriage_return)
  has_low_bytes<unit>(bytes, index + 1, carriage_return)
    | (has_low_bytes<unit>(bytes, index + 1, line_feed) & (not is_after_cr))
}

// Whether a character that's stored at four bytes takes a surrogate pair in UTF-16.
inline fn is_supplementary(bytes: [u8], index: Size) -> Bool {
  require (index + 1) * 4 <= bytes.size

  is_at_least<4>(bytes, index, 0x1_0000) & (not is_at_least<4>(bytes, index, 0x11_0000))
}

// Counts the indexes below `size` that pass a test. It tests 32 at a time, which is up to three
// times as fast as what the compiler makes of a plain loop.
inline fn count_where(size: Size, passes: fn(Size) -> Bool) -> Int {
  var count = 0, start: Size = 0
  if size < 32 {
    for index in 0..size { count += Int(passes(index)) }
    return count
  }

  while start + 32 < size {
    count += masks.bitmask_x32(k => passes(start + k)).count_ones()
    start += 32
  }

  // The last 32 overlap those before them, and drop the bits that they share.
  count + (masks.bitmask_x32(k => passes(size - 32 + k)) >> (start + 32 - size)).count_ones()
}
