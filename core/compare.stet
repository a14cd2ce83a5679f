// Compares and hashes ropes by their characters, whatever their chunks are.
import xxh
import ./rope { Rope, max_short_size }
import ./span { Span }
import ./width { Width, wider }

// Changing this changes every hash of a longer string.
const hash_block_size = 2048

// Returns how many characters the ropes have in common at their starts.
pub fn common_prefix_size(a: Rope, b: Rope) -> Size {
  limit = min(a.size(), b.size())
  if a.only_span() is some(left) and b.only_span() is some(right) {
    return left.slice(0, limit).common_prefix_size(right.slice(0, limit))
  }

  var left = a.reader(), right = b.reader(), matched: Size = 0
  while matched < limit {
    left_span = left.first_span(matched, limit)
    right_span = right.first_span(matched, matched + left_span.size())
    same = left_span.slice(0, right_span.size()).common_prefix_size(right_span)
    matched += same
    if same < right_span.size() { break }
  }

  matched
}

// Hashes a form that only depends on the characters: blocks of a fixed size, each written as a byte
// for its narrowest width and then its characters at that width. No two strings have the same form.
pub fn hash(rope: Rope, seed: u64) -> u64 {
  if rope.only_span() is some(span) and 0 < span.size() <= max_short_size {
    var form = [u8(0); 1 + 4 * max_short_size]
    form[0] = u8(span.width.bytes())
    form[1..1 + span.bytes.size].copy_from(span.bytes)
    return xxh.xxh64(form[..1 + span.bytes.size], seed)
  }

  hash_by_blocks(rope, seed)
}

fn hash_by_blocks(rope: Rope, seed: u64) -> u64 {
  var hasher = xxh.Xxh64.new(seed), reader = rope.reader(), spans = List<Span>()
  var form = List.filled(1 + 4 * min(rope.size(), hash_block_size), u8(0))
  for start in 0..rope.size() by hash_block_size {
    end = min(start + hash_block_size, rope.size())
    var width = Width.one, position = start
    spans.clear()
    while position < end {
      span = reader.first_span(position, end)
      if span.width.bytes() > width.bytes() { width = wider(width, span.narrowest()) }
      spans.push(span)
      position += span.size()
    }

    form[0] = u8(width.bytes())
    var used: Size = 1
    for span in spans {
      span.write(edit form[used..used + span.size() * width.bytes()], width)
      used += span.size() * width.bytes()
    }

    hasher.add(form[..used])
  }

  hasher.digest()
}
