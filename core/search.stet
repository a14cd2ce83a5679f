// Finds a pattern in a rope, across chunks of any widths.
//
// A vector loop skips to each place where the pattern's first and last characters both appear.
// From there the search is Knuth, Morris and Pratt's, so it takes linear time on any input.
must only panic explicitly

import ./lists { has_at, has_no_match, is_first_match }
import ./rope { Reader, Rope }

// Returns where a character first appears, at or after `start`. Unlike a Pattern, this allocates
// nothing, which counts when it's called for each line.
pub simd fn find_code(rope: Rope, code: u32, start: Size) -> Size? {
  proved require start <= rope.size()
  claim is_first_match(result, rope.codes(), [code], start)

  var position = start
  for span in rope.spans(start, rope.size()) {
    invariant start <= position <= rope.size() and _rest.codes() == rope.codes()[position..]
    invariant every i in start..position { rope.codes()[i] != code }

    prove every i in position..position + span.size() {
      rope.codes()[i] == span.codes()[i - position]
    }

    // With no gap, this stops at a match and nowhere else.
    index = span.skip_to_pair(code, code, 0)
    if index < span.size() { return position + index }
    position += span.size()
  }

  none
}

// `borders[n]` is the size of the longest proper prefix of `codes[..n]` that also ends it.
pub type Pattern { pub readonly codes: List<u32>, borders: List<Size> }
  claim @borders.size == @codes.size > 0 and are_borders(@borders, @codes, @codes.size)

pub fn Pattern.new(take codes: List<u32>) -> Pattern {
  require codes.size > 0
  claim result.codes == codes

  var borders = List.filled(codes.size, Size(0))
  for n in 2..codes.size {
    invariant borders.size == codes.size and are_borders(borders, codes, min(n, codes.size))

    border = matched_after(codes, borders, borders[n - 1], codes[n - 1])
    proof next_border(codes, n - 1, borders[n - 1], border)
    borders[n] = border
  }

  Pattern { codes, borders }
}

// Returns the position of the first match that starts at or after `start`.
pub simd fn Pattern.find(self, edit reader: Reader, start: Size) -> Size? {
  spec text = (old reader).rope.codes()
  proved require start <= reader.rope.size()
  claim identical(reader.rope, old reader.rope) and is_first_match(result, text, @codes, start)

  gap = @codes.size - 1
  var matched: Size = 0, span_start = start
  while span_start < reader.rope.size() {
    invariant identical(reader.rope, old reader.rope) and matched < @codes.size
    invariant has_searched(text, @codes, start, span_start, matched)

    span = reader.first_span(span_start, reader.rope.size())
    var index: Size = 0
    while index < span.size() {
      invariant has_searched(text, @codes, start, span_start + index, matched)

      if matched == 0 {
        rest = span.slice(index, span.size())
        skipped = rest.skip_to_pair(@codes[0], @codes[gap], gap)
        proof skipping_misses_nothing(text, @codes, span_start + index, rest.codes(), skipped)
        index += skipped
        if index == span.size() { break }
      }

      spec before = matched
      matched = matched_after(@codes, @borders, matched, span.at(index))
      proof search_advances(text, @codes, start, span_start + index, before, matched)
      index += 1
      if matched == @codes.size { return span_start + index - matched }
    }

    span_start += span.size()
  }

  none
}

// Given how much of the pattern had matched, returns how much does after one more character.
inline fn matched_after(codes: [u32], borders: [Size], matched: Size, code: u32) -> Size {
  proved require matched < codes.size and are_borders(borders, codes, matched + 1)
  claim is_longest_after(codes, matched, code, result)

  var size = matched
  while size > 0 and codes[size] != code {
    // This goes through the borders from the longest down, and none so far goes on with `code`.
    invariant is_border(codes, matched, size)
      and every n in size + 1..=matched { not (is_border(codes, matched, n) and codes[n] == code) }

    size = borders[size]
  }

  if codes[size] == code { size + 1 } else { 0 }
}

// Whether the first `size` characters also come just before `end`.
spec fn is_border(codes: [u32], end: Int, size: Int) -> Bool {
  opaque

  claim if result { 0 <= size <= end <= codes.size }
  claim if 0 <= end <= codes.size and (size == 0 or size == end) { result }

  0 <= size <= end <= codes.size and codes[..size] == codes[end - size..end]
}

spec fn is_longest_border(codes: [u32], end: Int, size: Int) -> Bool {
  size < end
    and is_border(codes, end, size)
    and every n in size + 1..end { not is_border(codes, end, n) }
}

spec fn are_borders(borders: [Size], codes: [u32], count: Int) -> Bool {
  count <= borders.size and every n in 1..count { is_longest_border(codes, n, borders[n]) }
}

// Whether `size` is the most of the pattern that ends with `codes[..matched] + [code]`.
spec fn is_longest_after(codes: [u32], matched: Int, code: u32, size: Int) -> Bool {
  0 <= matched < codes.size
    and size >= 0
    and (size == 0 or (is_border(codes, matched, size - 1) and codes[size - 1] == code))
    and every n in size..=matched { not (is_border(codes, matched, n) and codes[n] == code) }
}

// Whether the text before a position ends with `matched` characters of the pattern, and has no
// match from `start` up to those.
spec fn has_searched(text: [u32], codes: [u32], start: Int, position: Int, matched: Int) -> Bool {
  0 <= matched <= codes.size
    and start <= position - matched
    and has_at(text, position - matched, codes[..matched])
    and has_no_match(text, codes, start, position - matched)
}

proof fn next_border(codes: [u32], end: Int, border: Int, next: Int) {
  require end < codes.size, is_longest_border(codes, end, border)
  require is_longest_after(codes, border, codes[end], next)
  claim is_longest_border(codes, end + 1, next)

  prove every n in 1..=end {
    is_border(codes, end + 1, n) == (is_border(codes, end, n - 1) and codes[n - 1] == codes[end])
  }
}

proof fn skipping_misses_nothing(text: [u32], codes: [u32], start: Int, rest: [u32], skipped: Int) {
  spec gap = codes.size - 1

  require codes.size > 0, has_at(text, start, rest), 0 <= skipped <= rest.size
  require every i in 0..skipped {
    rest[i] != codes[0] or (i + gap < rest.size and rest[i + gap] != codes[gap])
  }

  claim has_no_match(text, codes, start, start + skipped)
}

proof fn search_advances(
  text: [u32],
  codes: [u32],
  start: Int,
  position: Int,
  matched: Int,
  next: Int,
) {
  require has_searched(text, codes, start, position, matched), 0 <= position < text.size
  require is_longest_after(codes, matched, text[position], next)
  claim has_searched(text, codes, start, position + 1, next)
}
