// Builds a rope from left to right.
import ./edits
import ./layout
import ./page { Packer }
import ./rope { Reader, Rope }
import ./span { Span }
import ./tree { Tree }
import ./utf8

// Characters wait in batches, which are small enough to stay in the processor's cache while they're
// measured and narrowed.
pub const batch_size = 8 * layout.target_chunk_bytes

// The characters that are pending take four bytes each.
pub type Builder { done: Tree = Tree.empty(), pending: List<u8> = [] }

pub fn Builder.new() -> Builder { Builder {} }

pub fn Builder.add_codes(edit self, codes: [u32]) {
  for batch in codes.chunks(batch_size) {
    @pending.put_le32s(batch, code => code)
    @flush_if_full()
  }
}

pub fn Builder.add_text(edit self, text: Str) {
  var rest = text
  while not rest.is_empty() {
    batch = rest.first_bytes(batch_size)
    rest = rest[batch.size..]
    if batch.bytes.is_ascii() {
      // It's already in its narrowest form.
      @flush()
      append_span(edit @done, Span { width: :one, bytes: batch.bytes })
    } else {
      utf8.decode(batch, edit @pending)
      @flush_if_full()
    }
  }
}

// Adds a range of a rope. A long one is shared, and not copied.
pub fn Builder.add_range(edit self, edit source: Reader, start: Size, end: Size) {
  if end - start >= batch_size {
    @flush()
    edits.append(edit @done, source.rope.tree_of(start, end))
  } else {
    var position = start
    while position < end {
      span = source.first_span(position, end)
      span.append_to(edit @pending, :four)
      position += span.size()
    }

    @flush_if_full()
  }
}

pub fn Builder.finish(take self) -> Rope {
  var builder = self
  builder.flush()
  Rope.of_tree(builder.done)
}

fn Builder.flush_if_full(edit self) {
  if @pending.size >= 4 * batch_size { @flush() }
}

fn Builder.flush(edit self) {
  append_span(edit @done, Span { width: :four, bytes: @pending })
  @pending.clear()
}

fn append_span(edit tree: Tree, span: Span) {
  var packer = Packer.new()
  packer.add_span(span)
  edits.append(edit tree, Tree.over(edits.leaves_of(packer)))
}
