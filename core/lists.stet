// The plain lists of character numbers that the claims compare with. None of this is compiled.

// The list with `new` in place of a range.
pub spec fn spliced(codes: [u32], start: Int, end: Int, new: [u32]) -> [u32] {
  require 0 <= start <= end <= codes.size

  codes[..start] + new + codes[end..]
}

// Whether a list has a part at a position.
pub spec fn has_at(codes: [u32], start: Int, part: [u32]) -> Bool {
  0 <= start and start + part.size <= codes.size and codes[start..start + part.size] == part
}
