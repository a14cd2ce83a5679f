// Finds a pattern in a rope, across chunks of any widths.
//
// A vector loop skips to each place where the pattern's first and last characters both appear.
// From there the search is Knuth, Morris and Pratt's, so it takes linear time on any input.
import ./rope { Reader, Rope }

// Returns where a character first appears, at or after `start`. Unlike a Pattern, this allocates
// nothing, which counts when it's called for each line.
pub simd fn find_code(rope: Rope, code: u32, start: Size) -> Size? {
  var position = start
  for span in rope.spans(start, rope.size()) {
    // With no gap, this stops at a match and nowhere else.
    index = span.skip_to_pair(code, code, 0)
    if index < span.size() { return position + index }
    position += span.size()
  }

  none
}

// `borders[n]` is the size of the longest proper prefix of `codes[..n]` that also ends it.
pub type Pattern { codes: List<u32>, borders: List<Size> }

pub fn Pattern.new(take codes: List<u32>) -> Pattern {
  require codes.size > 0

  var pattern = Pattern { borders: List.filled(codes.size, Size(0)), codes }
  for n in 2..pattern.codes.size {
    pattern.borders[n] = pattern.matched_after(pattern.borders[n - 1], pattern.codes[n - 1])
  }

  pattern
}

// Returns the position of the first match that starts at or after `start`.
pub simd fn Pattern.find(self, edit reader: Reader, start: Size) -> Size? {
  gap = @codes.size - 1
  var matched: Size = 0, span_start = start
  while span_start < reader.rope.size() {
    span = reader.first_span(span_start, reader.rope.size())
    var index: Size = 0
    while index < span.size() {
      if matched == 0 {
        index += span.slice(index, span.size()).skip_to_pair(@codes[0], @codes[gap], gap)
        if index == span.size() { break }
      }

      matched = @matched_after(matched, span.at(index))
      index += 1
      if matched == @codes.size { return span_start + index - matched }
    }

    span_start += span.size()
  }

  none
}

// Given how much of the pattern had matched, returns how much does after one more character.
inline fn Pattern.matched_after(self, matched: Size, code: u32) -> Size {
  var size = matched
  while size > 0 and @codes[size] != code { size = @borders[size] }
  if @codes[size] == code { size + 1 } else { 0 }
}
