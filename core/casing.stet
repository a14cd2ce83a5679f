// Puts characters in upper or lower case, by Unicode's simple case mapping.
must only panic explicitly

import unicode
import ./chunk { Chunk }
import ./counts { breaks_decide_lines, have_same_lines }
import ./span { Span, code_at, load, store }

pub type Case = upper | lower

// Copies a span into a chunk, with the case changed in a range, which may reach past either end.
//
// A few mappings need another width than their characters did, so the chunk's may differ too.
pub fn chunk_in_case(span: Span, start: Int, end: Int, case: Case) -> Chunk {
  claim result.codes() == recased(span.codes(), start, end, case)

  var chunk = Chunk.of(span)
  (first, last) = (max(start, 0), min(end, span.size()))
  if first >= last { return chunk }
  part = span.slice(first, last)
  var mapped = List.filled(4 * part.size(), u8(0))
  match part.width {
    :one => map_case<1>(part.bytes, edit mapped, case)
    :two => map_case<2>(part.bytes, edit mapped, case)
    :four => map_case<4>(part.bytes, edit mapped, case)
  }

  chunk.splice(first, last, Span { width: :four, bytes: mapped })
  chunk
}

// Fills the target with the characters' mappings, at four bytes each.
fn map_case<unit>(source: [u8], edit target: [u8], case: Case) {
  require target.size == source.size / unit * 4
  claim every i in 0..source.size / unit {
    code_at(target, 4, i) == case.mapping_of(code_at(source, unit, i))
  }

  for i in 0..source.size / unit { store<4>(edit target, i, case.map(load<unit>(source, i))) }
}

// Returns the index of the first character that a case changes, or else the span's size.
pub fn find_change(span: Span, case: Case) -> Size {
  spec codes = span.codes()
  claim result <= span.size() and every i in 0..result { case.mapping_of(codes[i]) == codes[i] }
  claim result == span.size() or case.mapping_of(codes[result]) != codes[result]

  match span.width {
    :one => count_unchanged<1>(span.bytes, case)
    :two => count_unchanged<2>(span.bytes, case)
    :four => count_unchanged<4>(span.bytes, case)
  }
}

fn count_unchanged<unit>(bytes: [u8], case: Case) -> Size {
  claim result <= bytes.size / unit
  claim every i in 0..result {
    case.mapping_of(code_at(bytes, unit, i)) == code_at(bytes, unit, i)
  }

  claim result == bytes.size / unit
    or case.mapping_of(code_at(bytes, unit, result)) != code_at(bytes, unit, result)

  for i in 0..bytes.size / unit {
    code = load<unit>(bytes, i)
    if case.map(code) != code { return i }
  }

  bytes.size / unit
}

// The lemmas below are proved from this body and Unicode's tables, and aren't if it has a claim.
inline fn Case.map(self, code: u32) -> u32 {
  char = Char.of(code) else return code
  u32(if self is :upper { unicode.upper_char(char) } else { unicode.lower_char(char) })
}

// The claims are written in these terms, which are never compiled.

// What a character becomes. A number that isn't Unicode stays as it is.
pub spec fn Case.mapping_of(self, code: Int) -> Int {
  opaque

  claim if 0 <= code < 1 << 32 { 0 <= result < 1 << 32 }

  if code < 0 or 0xd800 <= code <= 0xdfff or code > 0x10_ffff { return code }
  char = Char.of(u32(code)) else never
  match self {
    :upper => Int(unicode.upper_char(char))
    :lower => Int(unicode.lower_char(char))
  }
}

// The list with each character from `start` up to `end` mapped, and the others as they were.
pub spec fn recased(codes: [u32], start: Int, end: Int, case: Case) -> [u32] {
  opaque

  claim result.size == codes.size
  claim every i in 0..codes.size {
    result[i] == if start <= i < end { case.mapping_of(codes[i]) } else { codes[i] }
  }

  range_list(0, codes.size)
    .map(i => if start <= i < end { u32(case.mapping_of(codes[i])) } else { codes[i] })
}

pub proof fn recasing_keeps_lines(codes: [u32], start: Int, end: Int, case: Case) {
  claim have_same_lines(recased(codes, start, end, case), codes)

  prove every i in 0..codes.size { case.keeps_breaks_at(codes[i]) } by {
    mapping_keeps_breaks(case, codes[i])
  }

  breaks_decide_lines(recased(codes, start, end, case), codes)
}

// Whether a character maps to a CR or an LF only if it is one, and then to itself.
spec fn Case.keeps_breaks_at(self, code: u32) -> Bool {
  (@map(code) == 0x0a) == (code == 0x0a) and (@map(code) == 0x0d) == (code == 0x0d)
}

// The search through the tables only succeeds if they're split up like this.
proof fn mapping_keeps_breaks(case: Case, code: u32) {
  claim case.keeps_breaks_at(code)

  if code < 0x1_0000 {
    upper_keeps_breaks(code)
    lower_keeps_breaks(code)
  } else {
    later_planes_keep_breaks(case, code)
  }
}

proof fn upper_keeps_breaks(code: u32) {
  require code < 0x1_0000
  claim Case.upper.keeps_breaks_at(code)
}

proof fn lower_keeps_breaks(code: u32) {
  require code < 0x1_0000
  claim Case.lower.keeps_breaks_at(code)
}

proof fn later_planes_keep_breaks(case: Case, code: u32) {
  require code >= 0x1_0000
  claim case.keeps_breaks_at(code)
}
