// What counting through a plain list gives, for the claims to compare with. Only Unit is compiled.
import ./lists { has_at }

// What an offset or a column counts: characters, bytes of UTF-8 or units of UTF-16.
pub type Unit = characters | utf8 | utf16

pub spec fn Unit.size_of(self, code: Int) -> Int {
  lossy = if 0xd800 <= code <= 0xdfff or code > 0x10_ffff { 0xfffd } else { code }
  match self {
    :characters => 1
    :utf8 => if lossy <= 0x7f {
      1
    } else if lossy <= 0x7ff {
      2
    } else if lossy <= 0xffff {
      3
    } else {
      4
    }
    :utf16 => if lossy <= 0xffff { 1 } else { 2 }
  }
}

// The size of the characters before a position.
pub spec fn offset_in(codes: [u32], position: Int, unit: Unit) -> Int {
  decreases position
  claim if 0 <= position <= codes.size { position <= result <= 4 * position }
  claim if 0 <= position <= codes.size and unit is :characters { result == position }

  if position <= 0 or position > codes.size { return 0 }
  offset_in(codes, position - 1, unit) + unit.size_of(codes[position - 1])
}

// Whether an offset is in the character at a position, or else is the last, and so is the position.
pub spec fn is_position_of(position: Int, codes: [u32], offset: Int, unit: Unit) -> Bool {
  if position == codes.size { return offset == offset_in(codes, position, unit) }
  0 <= position < codes.size
    and offset_in(codes, position, unit) <= offset < offset_in(codes, position + 1, unit)
}

pub spec fn is_cr(codes: [u32], index: Int) -> Bool {
  0 <= index < codes.size and codes[index] == 0x0d
}

pub spec fn is_lf(codes: [u32], index: Int) -> Bool {
  0 <= index < codes.size and codes[index] == 0x0a
}

// Whether a position is between a CR and its LF.
pub spec fn parts_break(codes: [u32], position: Int) -> Bool {
  is_cr(codes, position - 1) and is_lf(codes, position)
}

// Whether a character is the first of a line break.
pub spec fn starts_break(codes: [u32], index: Int) -> Bool {
  is_cr(codes, index) or (is_lf(codes, index) and not is_cr(codes, index - 1))
}

// How many line breaks start before a position.
pub spec fn breaks_before(codes: [u32], position: Int) -> Int {
  decreases position
  claim 0 <= result <= max(position, 0)

  if position <= 0 { return 0 }
  breaks_before(codes, position - 1) + Int(starts_break(codes, position - 1))
}

pub proof fn offsets_rise(codes: [u32], unit: Unit) {
  claim every later in 0..=codes.size {
    every earlier in 0..later {
      offset_in(codes, earlier, unit) < offset_in(codes, later, unit)
    }
  }
}

pub proof fn offset_of_part(codes: [u32], start: Int, part: [u32], size: Int, unit: Unit) {
  require has_at(codes, start, part), 0 <= size <= part.size
  decreases size
  claim offset_in(codes, start + size, unit)
    == offset_in(codes, start, unit) + offset_in(part, size, unit)

  if size > 0 { offset_of_part(codes, start, part, size - 1, unit) }
}

pub proof fn breaks_of_part(codes: [u32], start: Int, part: [u32], size: Int) {
  require has_at(codes, start, part), 0 < size <= part.size
  decreases size
  claim breaks_before(codes, start + size)
    == breaks_before(codes, start) + breaks_before(part, size) - Int(parts_break(codes, start))

  if size > 1 { breaks_of_part(codes, start, part, size - 1) }
}
