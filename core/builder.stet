// Builds a rope from left to right.
import ./chunk { Chunk }
import ./edits
import ./layout { target_chunk_bytes }
import ./page { Packer }
import ./rope { Reader, Rope, max_short_size }
import ./span { Span }
import ./tree { Tree }
import ./width { Width }

// Characters wait in batches, which are small enough to stay in the processor's cache while they're
// measured and copied into pages.
pub const batch_bytes = 32 * target_chunk_bytes

// A range with this many characters is quicker to share than to copy.
pub const min_shared_size = 16 * 1024

// A whole rope doesn't have to be sliced, so it's worth sharing sooner.
const min_shared_whole_size = 4 * 1024

// So few characters are quicker to widen than to start a run for.
const max_widened_size = 2

// `pending` has the characters of `runs`, and then more at `width`.
pub type Builder {
  done: Tree = Tree.empty(),
  pending: List<u8> = [],
  runs: List<Run> = [],
  width: Width = :one,
}

// Characters that are stored at one width, and the offset in `pending` at which they end.
type Run { width: Width, end: Size }

pub fn Builder.new() -> Builder { Builder {} }

// Adds characters at a width, which `write` appends to the bytes that it's given.
pub inline fn Builder.add_with(edit self, width: Width, write: fn(edit List<u8>)) {
  if width != @width {
    @runs.push(Run { width: @width, end: @pending.size })
    @width = width
  }

  write(edit @pending)
  if @pending.size >= batch_bytes { @flush() }
}

pub inline fn Builder.add_span(edit self, span: Span) {
  if span.width.bytes() < @width.bytes() and span.size() <= max_widened_size {
    width = @width
    @add_with(width, (edit bytes) => {
      for index in 0..span.size() {
        end = bytes.size + width.bytes()
        bytes.put_le32(span.at(index))
        bytes.truncate(end)
      }
    })
  } else {
    @add_with(span.width, (edit bytes) => bytes.extend(span.bytes))
  }
}

// Adds many characters, without first copying them to `pending`.
pub fn Builder.add_batch(edit self, span: Span) {
  var packer = Packer.new()
  packer.add_span(span)
  @add_tree(Tree.over(edits.leaves_of(packer)))
}

pub fn Builder.add_codes(edit self, codes: [u32]) {
  for batch in codes.chunks(batch_bytes / 4) {
    @add_with(:four, (edit bytes) => bytes.put_le32s(batch, code => code))
  }
}

pub inline fn Builder.add_rope(edit self, rope: Rope) {
  if rope.only_span() is some(span) { return @add_span(span) }
  @add_long_rope(rope)
}

fn Builder.add_long_rope(edit self, rope: Rope) {
  if rope.size() >= min_shared_whole_size { return @add_tree(rope.tree_of(0, rope.size())) }
  for span in rope.spans(0, rope.size()) { @add_span(span) }
}

fn Builder.add_tree(edit self, take tree: Tree) {
  @flush()
  edits.append(edit @done, tree)
}

pub fn Builder.add_range(edit self, edit source: Reader, start: Size, end: Size) {
  if end - start >= min_shared_size { return @add_tree(source.rope.tree_of(start, end)) }
  var position = start
  while position < end {
    span = source.first_span(position, end)
    @add_span(span)
    position += span.size()
  }
}

pub fn Builder.finish(take self) -> Rope {
  if @done.size == 0 and @runs.all(run => run.end == 0) {
    only = Span { width: @width, bytes: @pending }
    if only.size() <= max_short_size { return Rope.of_chunk(Chunk.of(only)) }
  }

  var builder = self
  builder.flush()
  Rope.of_tree(builder.done)
}

fn Builder.flush(edit self) {
  @runs.push(Run { width: @width, end: @pending.size })
  var packer = Packer.new(), start: Size = 0
  for run in @runs {
    packer.add_span(Span { width: run.width, bytes: @pending[start..run.end] })
    start = run.end
  }

  leaves = edits.leaves_of(packer)
  edits.append(edit @done, Tree.over(leaves))
  @pending.clear()
  @runs.clear()
}
