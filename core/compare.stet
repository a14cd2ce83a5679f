// Compares and hashes trees by their characters, whatever their chunks are.
import xxh
import ./span { Span }
import ./tree { Tree }
import ./width { Width, wider }

// Changing this changes every hash of a longer string.
const hash_block_size = 2048

// Returns how many characters the trees have in common at their starts.
pub fn common_prefix_size(a: Tree, b: Tree) -> Size {
  limit = min(a.size, b.size)
  var others = b.spans(0, limit), other = Span.empty(), matched: Size = 0
  for span in a.spans(0, limit) {
    var rest = span
    while rest.size() > 0 {
      if other.size() == 0 {
        other = others.next() else panic("both ranges have the same size")
      }

      size = min(rest.size(), other.size())
      same = rest.slice(0, size).common_prefix_size(other.slice(0, size))
      matched += same
      if same < size { return matched }
      rest = rest.slice(size, rest.size())
      other = other.slice(size, other.size())
    }
  }

  matched
}

// Hashes a form that only depends on the characters: blocks of a fixed size, each written as a byte
// for its narrowest width and then its characters at that width. No two strings have the same form.
pub fn hash(tree: Tree, seed: u64) -> u64 {
  var hasher = xxh.Xxh64.new(seed), block = List<u8>()
  for start in 0..tree.size by hash_block_size {
    end = min(start + hash_block_size, tree.size)
    var width = Width.one
    for span in tree.spans(start, end) { width = wider(width, span.narrowest()) }
    block.clear()
    block.reserve(1 + (end - start) * width.bytes())
    block.push(u8(width.bytes()))
    for span in tree.spans(start, end) { span.append_to(edit block, width) }
    hasher.add(block)
  }

  hasher.digest()
}
