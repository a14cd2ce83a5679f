// Decides where one chunk ends and the next begins.
import ./chunk { Chunk }
import ./span { Span }
import ./width { Width, wider }

// This bounds the cost of an edit, and how much text one wide character can widen.
pub const max_chunk_bytes = 2048

// Widening text by this much costs about the same as the bookkeeping of keeping it apart, which
// usually takes two more chunks.
const max_merge_waste = 256

// A long run is cut into chunks of this size. If they were full, typing a letter and deleting it
// would split a chunk and merge it again. If they were much smaller, the allocator would round them
// up. At each width, this has to be a whole number of the blocks that `first_run` measures.
pub const target_chunk_bytes = max_chunk_bytes - 128

// All that the layout needs to know about a chunk.
pub data Shape { width: Width, size: Size }

pub fn Shape.of(span: Span) -> Shape { Shape { width: span.width, size: span.size() } }

fn Shape.bytes(self) -> Int { @size * @width.bytes() }

// Whether two neighbors belong in one chunk. No string keeps a pair for which this is true.
pub fn should_merge(left: Shape, right: Shape) -> Bool {
  merged_bytes = (left.size + right.size) * wider(left.width, right.width).bytes()
  merged_bytes <= max_chunk_bytes and merged_bytes - left.bytes() - right.bytes() <= max_merge_waste
}

// This is why an edit that only grows a chunk needn't look at its neighbors.
pub proof fn growing_never_calls_for_a_merge(before: Shape, after: Shape, neighbor: Shape) {
  require after.width == before.width, after.size >= before.size
  claim if should_merge(after, neighbor) { should_merge(before, neighbor) }
  claim if should_merge(neighbor, after) { should_merge(neighbor, before) }
}

// Copies characters into chunks, so that wide ones are kept apart from long runs of narrow ones.
pub fn cut(span: Span) -> List<Chunk> {
  var chunks = List<Chunk>(), start: Size = 0
  for shape in plan(span) {
    chunks.push(Chunk.of(span.slice(start, start + shape.size)))
    start += shape.size
  }

  chunks
}

// Whole runs are found before any are merged. Otherwise a wide chunk would swallow a long narrow
// run, one cheap block at a time.
fn plan(span: Span) -> List<Shape> {
  var shapes = List<Shape>(), start: Size = 0
  while start < span.size() {
    (width, run_size) = span.slice(start, span.size()).first_run()
    part_size = width.characters_in(target_chunk_bytes)
    for offset in 0..run_size by part_size {
      push_merging(edit shapes, Shape { width, size: min(part_size, run_size - offset) })
    }

    start += run_size
  }

  shapes
}

fn push_merging(edit shapes: List<Shape>, shape: Shape) {
  var merged = shape
  while shapes.last() is some(last) and should_merge(last, merged) {
    merged = Shape { width: wider(last.width, merged.width), size: last.size + merged.size }
    shapes.pop()
  }

  shapes.push(merged)
}
