// Compares and hashes ropes by their characters, whatever their chunks are.
import xxh
import ./rope { Rope }
import ./width { Width, wider }

// Changing this changes every hash of a longer string.
const hash_block_size = 2048

// Returns how many characters the ropes have in common at their starts.
pub fn common_prefix_size(a: Rope, b: Rope) -> Size {
  limit = min(a.size(), b.size())
  var left = a.reader(), right = b.reader(), matched: Size = 0
  while matched < limit {
    left_span = left.first_span(matched, limit)
    right_span = right.first_span(matched, matched + left_span.size())
    same = left_span.slice(0, right_span.size()).common_prefix_size(right_span)
    matched += same
    if same < right_span.size() { break }
  }

  matched
}

// Hashes a form that only depends on the characters: blocks of a fixed size, each written as a byte
// for its narrowest width and then its characters at that width. No two strings have the same form.
pub fn hash(rope: Rope, seed: u64) -> u64 {
  var hasher = xxh.Xxh64.new(seed), block = List<u8>()
  for start in 0..rope.size() by hash_block_size {
    end = min(start + hash_block_size, rope.size())
    var width = Width.one
    for span in rope.spans(start, end) { width = wider(width, span.narrowest()) }
    block.clear()
    block.reserve(1 + (end - start) * width.bytes())
    block.push(u8(width.bytes()))
    for span in rope.spans(start, end) { span.append_to(edit block, width) }
    hasher.add(block)
  }

  hasher.digest()
}
