// Counts the line breaks in some characters, and their size in UTF-8 and in UTF-16.
must only panic explicitly

import masks
import ./counts { breaks_before, breaks_of_part, is_cr, is_lf, offset_in, starts_break }
import ./lists { has_at }
import ./span { Span, codes_in, has_low_bytes, is_at_least }
import ./width { Width }

pub const line_feed: u8 = 0x0a
pub const carriage_return: u8 = 0x0d

// The characters are counted as a string of their own. A CR at their end and an LF at the start of
// what follows have then each been counted as a break, so `then` has to know of those.
pub data Tally {
  breaks: Int = 0,
  utf8: Int = 0,
  utf16: Int = 0,
  starts_with_lf: Bool = false,
  ends_with_cr: Bool = false,
}

// Whether this is the tally of the first `size` characters.
pub spec fn Tally.counts(self, codes: [u32], size: Int) -> Bool {
  opaque

  claim if result { 0 <= size <= codes.size and @is_for_at_most(size) }

  0 <= size <= codes.size
    and @breaks == breaks_before(codes, size)
    and @utf8 == offset_in(codes, size, :utf8)
    and @utf16 == offset_in(codes, size, :utf16)
    and @starts_with_lf == (size > 0 and is_lf(codes, 0))
    and @ends_with_cr == is_cr(codes, size - 1)
}

spec fn Tally.is_for_at_most(self, size: Int) -> Bool {
  0 <= @breaks <= size and 0 <= @utf8 <= 4 * size and 0 <= @utf16 <= 4 * size
}

// Returns the tally of these characters followed by others, of which there's at least one.
pub inline fn Tally.then(self, next: Tally) -> Tally {
  proved require @is_for_at_most(1 << 56), next.is_for_at_most(1 << 56)

  Tally {
    breaks: @breaks + next.breaks - Int(@ends_with_cr & next.starts_with_lf),
    utf8: @utf8 + next.utf8,
    utf16: @utf16 + next.utf16,
    starts_with_lf: if @utf16 == 0 { next.starts_with_lf } else { @starts_with_lf },
    ends_with_cr: next.ends_with_cr,
  }
}

pub proof fn tallies_add_up(codes: [u32], start: Int, part: [u32], before: Tally, next: Tally) {
  require has_at(codes, start, part), part.size > 0, codes.size <= 1 << 56
  require before.counts(codes, start), next.counts(part, part.size)
  claim before.then(next).counts(codes, start + part.size)

  breaks_of_part(codes, start, part, part.size)
}

pub fn Tally.of(span: Span) -> Tally {
  proved require span.size() > 0
  claim result.counts(span.codes(), span.size())

  match span.width {
    :one => tally_of<1>(span.bytes)
    :two => tally_of<2>(span.bytes)
    :four => tally_of<4>(span.bytes)
  }
}

simd fn tally_of<unit>(bytes: [u8]) -> Tally {
  spec codes = codes_at(bytes, unit)
  proved require bytes.size >= unit
  claim result.counts(codes, bytes.size / unit)

  size = bytes.size / unit
  proof sizes_by_limits(codes, size)

  // Each of these takes one more byte of UTF-8. A character that UTF-8 can't hold is in the first
  // two and not the last, so it counts as U+FFFD does.
  over_one = count_at_least<unit>(bytes, 0x80)
  over_two = count_at_least<unit>(bytes, 0x800)
  over_three = count_at_least<unit>(bytes, 0x1_0000) - count_at_least<unit>(bytes, 0x11_0000)
  Tally {
    breaks: count_breaks<unit>(bytes),
    utf8: size + over_one + over_two + over_three,
    utf16: size + over_three,
    starts_with_lf: has_low_bytes<unit>(bytes, 0, line_feed),
    ends_with_cr: has_low_bytes<unit>(bytes, size - 1, carriage_return),
  }
}

inline fn count_at_least<unit>(bytes: [u8], limit: u32) -> Int {
  spec codes = codes_at(bytes, unit)
  claim result == codes.count(code => code >= limit)

  if limit >= 1 << (8 * unit) { return 0 }
  answers: ProofOnly<List<Bool>> = proof_only(codes.map(code => code >= limit))
  count_where(bytes.size / unit, answers, i => is_at_least<unit>(bytes, i, limit))
}

inline fn count_breaks<unit>(bytes: [u8]) -> Int {
  spec codes = codes_at(bytes, unit)
  proved require bytes.size >= unit
  claim result == breaks_before(codes, codes.size)

  proof breaks_after_first(codes, codes.size)
  answers: ProofOnly<List<Bool>> =
    proof_only(range_list(1, codes.size).map(i => starts_break(codes, i)))
  Int(has_low_bytes<unit>(bytes, 0, line_feed) or has_low_bytes<unit>(bytes, 0, carriage_return))
    + count_where(bytes.size / unit - 1, answers, i => is_break_after<unit>(bytes, i))
}

// Whether the character after an index starts a line break.
inline fn is_break_after<unit>(bytes: [u8], index: Size) -> Bool {
  require (index + 2) * unit <= bytes.size

  is_after_cr = has_low_bytes<unit>(bytes, index, carriage_return)
  has_low_bytes<unit>(bytes, index + 1, carriage_return)
    | (has_low_bytes<unit>(bytes, index + 1, line_feed) & (not is_after_cr))
}

// Counts the indexes below `size` that pass a test. It tests 32 at a time, which is up to three
// times as fast as what the compiler makes of a plain loop. A lemma can't follow the test, so
// `answers` has what it gives, and takes no memory.
inline fn count_where(size: Size, answers: ProofOnly<List<Bool>>, passes: fn(Size) -> Bool) -> Int {
  proved require answers.size == size, every i in 0..size { passes(i) == answers[i] }
  claim result == answers.count(answer => answer)

  var count = 0, start: Size = 0
  if size < 32 {
    for index in 0..size { count += Int(passes(index)) }
    return count
  }

  while start + 32 < size {
    invariant start < size and count == answers[..start].count(answer => answer)

    found = masks.bitmask_x32(k => passes(start + k))
    proof bits_are_counted(found, answers[start..start + 32], 32)
    count += found.count_ones()
    start += 32
  }

  // The last 32 overlap those before them, and drop the bits that they share.
  last = masks.bitmask_x32(k => passes(size - 32 + k)) >> (start + 32 - size)
  proof bits_are_counted(last, answers[start..], 32)
  count + last.count_ones()
}

spec fn codes_at(bytes: [u8], unit: Int) -> [u32] {
  codes_in(bytes, if unit == 1 { Width.one } else if unit == 2 { :two } else { :four })
}

proof fn bits_are_counted(mask: u32, answers: [Bool], bits: Int) {
  require 0 <= bits <= 32, answers.size <= 32
  require every k in 0..32 { has_bit(mask, k) == (k < answers.size and answers[k]) }
  decreases bits
  claim answers[..min(bits, answers.size)].count(answer => answer)
    == range_list(0, bits).count(k => has_bit(mask, k))
  claim mask.count_ones() == range_list(0, 32).count(k => has_bit(mask, k))

  if bits > 0 { bits_are_counted(mask, answers, bits - 1) }
}

proof fn sizes_by_limits(codes: [u32], size: Int) {
  spec part = codes[..size]
  spec pairs = part.count(code => code >= 0x1_0000) - part.count(code => code >= 0x11_0000)

  require 0 <= size <= codes.size
  decreases size

  claim offset_in(codes, size, :utf8)
    == size + part.count(code => code >= 0x80) + part.count(code => code >= 0x800) + pairs
  claim offset_in(codes, size, :utf16) == size + pairs

  if size > 0 { sizes_by_limits(codes, size - 1) }
}

proof fn breaks_after_first(codes: [u32], size: Int) {
  require size > 0
  decreases size
  claim breaks_before(codes, size)
    == Int(starts_break(codes, 0)) + range_list(1, size).count(i => starts_break(codes, i))

  if size > 1 { breaks_after_first(codes, size - 1) }
}
