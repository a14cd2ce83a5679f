// What counting through a plain list gives, for the claims to compare with. Only Unit is compiled.
import ./lists { has_at }

// What an offset or a column counts: characters, bytes of UTF-8 or units of UTF-16.
pub type Unit = characters | utf8 | utf16

pub spec fn Unit.size_of(self, code: Int) -> Int {
  lossy = if 0xd800 <= code <= 0xdfff or code > 0x10_ffff { 0xfffd } else { code }
  match self {
    :characters => 1
    :utf8 => if lossy <= 0x7f {
      1
    } else if lossy <= 0x7ff {
      2
    } else if lossy <= 0xffff {
      3
    } else {
      4
    }
    :utf16 => if lossy <= 0xffff { 1 } else { 2 }
  }
}

// The size of the characters before a position.
pub spec fn offset_in(codes: [u32], position: Int, unit: Unit) -> Int {
  decreases position
  claim if 0 <= position <= codes.size { position <= result <= 4 * position }
  claim if 0 <= position <= codes.size and unit is :characters { result == position }

  if position <= 0 or position > codes.size { return 0 }
  offset_in(codes, position - 1, unit) + unit.size_of(codes[position - 1])
}

// Whether an offset is in the character at a position, or else is the last, and so is the position.
pub spec fn is_position_of(position: Int, codes: [u32], offset: Int, unit: Unit) -> Bool {
  if position == codes.size { return offset == offset_in(codes, position, unit) }
  0 <= position < codes.size
    and offset_in(codes, position, unit) <= offset < offset_in(codes, position + 1, unit)
}

pub spec fn is_cr(codes: [u32], index: Int) -> Bool {
  0 <= index < codes.size and codes[index] == 0x0d
}

pub spec fn is_lf(codes: [u32], index: Int) -> Bool {
  0 <= index < codes.size and codes[index] == 0x0a
}

// Whether a position is between a CR and its LF.
pub spec fn parts_break(codes: [u32], position: Int) -> Bool {
  is_cr(codes, position - 1) and is_lf(codes, position)
}

// Whether a character is the first of a line break.
pub spec fn starts_break(codes: [u32], index: Int) -> Bool {
  is_cr(codes, index) or (is_lf(codes, index) and not is_cr(codes, index - 1))
}

// How many line breaks start before a position.
pub spec fn breaks_before(codes: [u32], position: Int) -> Int {
  decreases position
  claim 0 <= result <= max(position, 0)

  if position <= 0 { return 0 }
  breaks_before(codes, position - 1) + Int(starts_break(codes, position - 1))
}

// Whether a character is the last of a line break.
pub spec fn ends_break(codes: [u32], index: Int) -> Bool {
  is_lf(codes, index) or (is_cr(codes, index) and not is_lf(codes, index + 1))
}

// The line that a position is on, which is how many breaks have ended before it.
pub spec fn line_in(codes: [u32], position: Int) -> Int {
  decreases position
  claim result == breaks_before(codes, position) - Int(parts_break(codes, position)) >= 0

  if position <= 0 { return 0 }
  line_in(codes, position - 1) + Int(ends_break(codes, position - 1))
}

pub spec fn line_count_in(codes: [u32]) -> Int { line_in(codes, codes.size) + 1 }

pub spec fn is_line_start(codes: [u32], line: Int, position: Int) -> Bool {
  0 <= position <= codes.size
    and line_in(codes, position) == line
    and (position == 0 or ends_break(codes, position - 1))
}

pub spec fn is_line_end(codes: [u32], line: Int, position: Int) -> Bool {
  0 <= position <= codes.size
    and line_in(codes, position) == line
    and (position == codes.size or starts_break(codes, position))
}

// These name the one position that passes each of those tests, for a line that's in bounds.

pub spec fn start_of_line(codes: [u32], line: Int) -> Int {
  opaque

  claim 0 <= result <= codes.size

  range_list(0, codes.size + 1).find_where(position => is_line_start(codes, line, position)) else 0
}

pub spec fn end_of_line(codes: [u32], line: Int) -> Int {
  opaque

  claim 0 <= result <= codes.size

  range_list(0, codes.size + 1).find_where(position => is_line_end(codes, line, position)) else 0
}

// Whether these are a line's characters, without its break.
pub spec fn is_line(part: [u32], codes: [u32], line: Int) -> Bool {
  (start, end) = (start_of_line(codes, line), end_of_line(codes, line))
  start <= end and part == codes[start..end]
}

// Whether two lists have the same size and number of lines, and each line has the same range.
pub spec fn have_same_lines(a: [u32], b: [u32]) -> Bool {
  a.size == b.size and line_count_in(a) == line_count_in(b) and every line in 0..line_count_in(a) {
    start_of_line(a, line) == start_of_line(b, line)
      and end_of_line(a, line) == end_of_line(b, line)
  }
}

pub proof fn offsets_rise(codes: [u32], unit: Unit) {
  claim every later in 0..=codes.size {
    every earlier in 0..later {
      offset_in(codes, earlier, unit) < offset_in(codes, later, unit)
    }
  }
}

// A part that starts with the LF of a break has counted that break again.
pub proof fn breaks_of_part(codes: [u32], start: Int, part: [u32], size: Int) {
  require has_at(codes, start, part), 0 < size <= part.size
  decreases size
  claim breaks_before(codes, start + size)
    == breaks_before(codes, start) + breaks_before(part, size) - Int(parts_break(codes, start))

  if size > 1 { breaks_of_part(codes, start, part, size - 1) }
}

proof fn breaks_rise(codes: [u32], earlier: Int, later: Int) {
  require earlier <= later
  decreases later - earlier
  claim breaks_before(codes, earlier) <= breaks_before(codes, later)
  claim line_in(codes, earlier) <= line_in(codes, later)

  if earlier < later { breaks_rise(codes, earlier, later - 1) }
}

pub proof fn line_has_one_start(codes: [u32], line: Int, start: Int) {
  require is_line_start(codes, line, start)
  claim start_of_line(codes, line) == start and line < line_count_in(codes)
  claim every position in 0..start { line_in(codes, position) < line }

  breaks_rise(codes, start, codes.size)

  // A break ends just before the start, so every position up to there is on an earlier line.
  prove every position in 0..start { line_in(codes, position) < line }
}

pub proof fn line_has_one_end(codes: [u32], line: Int, end: Int) {
  require is_line_end(codes, line, end)
  claim end_of_line(codes, line) == end
    and (end == codes.size) == (line + 1 == line_count_in(codes))
  claim every position in end + 1..=codes.size { breaks_before(codes, position) > line }

  prove every position in end + 1..=codes.size { breaks_before(codes, position) > line }

  prove every position in 0..end { not is_line_end(codes, line, position) }
}

pub proof fn next_line_starts(codes: [u32], line: Int, end: Int, size: Int, unit: Unit) {
  require is_line_end(codes, line, end), line + 1 < line_count_in(codes)
  require size == 1 + Int(parts_break(codes, end + 1))
  claim is_line_start(codes, line + 1, end + size) and start_of_line(codes, line + 1) == end + size
  claim offset_in(codes, end + size, unit) == offset_in(codes, end, unit) + size

  line_has_one_start(codes, line + 1, end + size)
}

pub proof fn line_goes_on(codes: [u32], start: Int, end: Int) {
  require 0 <= start <= end, every i in start..end { not is_cr(codes, i) and not is_lf(codes, i) }
  decreases end - start
  claim line_in(codes, end) == line_in(codes, start)

  if start < end { line_goes_on(codes, start, end - 1) }
}

pub proof fn inside_line(codes: [u32], line: Int, start: Int, position: Int, end: Int) {
  require is_line_start(codes, line, start), is_line_end(codes, line, end), start <= position <= end
  claim line_in(codes, position) == line and not parts_break(codes, position)
}

pub spec fn have_same_breaks(a: [u32], b: [u32]) -> Bool {
  a.size == b.size
    and every i in 0..a.size { is_cr(a, i) == is_cr(b, i) and is_lf(a, i) == is_lf(b, i) }
}

pub proof fn breaks_decide_lines(a: [u32], b: [u32]) {
  require have_same_breaks(a, b)
  claim have_same_lines(a, b)

  prove every position in 0..=a.size { line_in(a, position) == line_in(b, position) } by {
    breaks_decide_line(a, b, position)
  }
}

proof fn breaks_decide_line(a: [u32], b: [u32], position: Int) {
  require have_same_breaks(a, b), 0 <= position <= a.size
  decreases position
  claim line_in(a, position) == line_in(b, position)

  if position > 0 { breaks_decide_line(a, b, position - 1) }
}
