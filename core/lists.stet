// The plain lists of character numbers that the claims compare with. None of this is compiled.

// The list with `new` in place of a range.
pub spec fn spliced(codes: [u32], start: Int, end: Int, new: [u32]) -> [u32] {
  require 0 <= start <= end <= codes.size

  codes[..start] + new + codes[end..]
}

// Whether a list has a part at a position.
pub spec fn has_at(codes: [u32], start: Int, part: [u32]) -> Bool {
  0 <= start and start + part.size <= codes.size and codes[start..start + part.size] == part
}

// Whether no match of a pattern starts in a range.
pub spec fn has_no_match(codes: [u32], pattern: [u32], start: Int, end: Int) -> Bool {
  every i in start..end { not has_at(codes, i, pattern) }
}

// Whether a search from `start` should give this answer.
pub spec fn is_first_match(found: Size?, codes: [u32], pattern: [u32], start: Int) -> Bool {
  index = found else return has_no_match(codes, pattern, start, codes.size + 1)
  start <= index and has_at(codes, index, pattern) and has_no_match(codes, pattern, start, index)
}

// The list from `start` on, with `new` in place of each match, taken from left to right.
pub spec fn replaced(codes: [u32], pattern: [u32], new: [u32], start: Int) -> [u32] {
  require 0 <= start <= codes.size
  decreases codes.size - start

  if start == codes.size { return [] }
  if pattern.size > 0 and has_at(codes, start, pattern) {
    new + replaced(codes, pattern, new, start + pattern.size)
  } else {
    [codes[start]] + replaced(codes, pattern, new, start + 1)
  }
}

pub proof fn unmatched_part_is_kept(
  codes: [u32],
  pattern: [u32],
  new: [u32],
  start: Int,
  end: Int,
) {
  require 0 <= start <= end <= codes.size
  require pattern.size == 0 or has_no_match(codes, pattern, start, end)
  decreases end - start
  claim replaced(codes, pattern, new, start)
    == codes[start..end] + replaced(codes, pattern, new, end)

  if start < end { unmatched_part_is_kept(codes, pattern, new, start + 1, end) }
}
