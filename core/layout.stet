// Decides where one chunk ends and the next begins.
import ./runs { first_run }
import ./span { Span }
import ./width { Width, wider }

// This bounds the cost of an edit, and how much text one wide character can widen.
pub const max_chunk_bytes = 2048

// Widening text by this much costs about the same as the bookkeeping of keeping it apart, which
// usually takes two more chunks.
const max_merge_waste = 256

// A long run is cut into chunks of this size. If they were full, typing a letter and deleting it
// would split a chunk and merge it again. If they were much smaller, the allocator would round them
// up. It has to be more than the gaps that `first_run` allows, so that each part needs its width.
pub const target_chunk_bytes = max_chunk_bytes - 128

// All that the layout needs to know about a chunk.
pub data Shape { width: Width, size: Size }

pub fn Shape.of(span: Span) -> Shape { Shape { width: span.width, size: span.size() } }

pub fn Shape.bytes(self) -> Int { @size * @width.bytes() }

// Whether two neighbors belong in one chunk. No string keeps a pair for which this is true.
pub fn should_merge(left: Shape, right: Shape) -> Bool {
  merged_bytes = (left.size + right.size) * wider(left.width, right.width).bytes()
  merged_bytes <= max_chunk_bytes and merged_bytes - left.bytes() - right.bytes() <= max_merge_waste
}

// This is why an edit that only grows a chunk needn't look at its neighbors.
pub proof fn growing_never_calls_for_a_merge(before: Shape, after: Shape, neighbor: Shape) {
  require after.width == before.width, after.size >= before.size
  claim if should_merge(after, neighbor) { should_merge(before, neighbor) }
  claim if should_merge(neighbor, after) { should_merge(neighbor, before) }
}

// Lays out chunks from left to right, so that wide characters are kept apart from long runs of
// narrow ones.
//
// `last` waits until its run has ended. Otherwise a wide chunk would swallow a long narrow run, one
// cheap piece at a time.
pub type Plan { shapes: List<Shape> = [], last: Shape = Shape { width: :one, size: 0 } }

pub fn Plan.new() -> Plan { Plan {} }

// Adds characters that need their width, and fit in a chunk.
pub inline fn Plan.add_chunk(edit self, shape: Shape) {
  if shape.width == @last.width and should_merge(@last, shape) {
    @last.size += shape.size
  } else {
    if @last.size > 0 { push_merging(edit @shapes, @last) }
    @last = shape
  }
}

// Adds any characters, at the widths that they need.
pub fn Plan.add_span(edit self, span: Span) {
  var start: Size = 0
  while start < span.size() {
    (width, run_size) = first_run(span.slice(start, span.size()), max_merge_waste)
    part_size = width.characters_in(target_chunk_bytes)
    var left = run_size
    while left > part_size {
      @add_chunk(Shape { width, size: part_size })
      left -= part_size
    }

    @add_chunk(Shape { width, size: left })
    start += run_size
  }
}

pub fn Plan.finish(take self) -> List<Shape> {
  var shapes = take @shapes
  if @last.size > 0 { push_merging(edit shapes, @last) }
  shapes
}

fn push_merging(edit shapes: List<Shape>, shape: Shape) {
  var merged = shape
  while shapes.last() is some(last) and should_merge(last, merged) {
    merged = Shape { width: wider(last.width, merged.width), size: last.size + merged.size }
    shapes.pop()
  }

  shapes.push(merged)
}
