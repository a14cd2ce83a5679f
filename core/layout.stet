// Decides where one chunk ends and the next begins. reach.stet says when that has to be done again.
must only panic explicitly

import ./runs { block_size, first_run, part_of_run_is_narrowest }
import ./span { Span }
import ./width { Width, wider }

// This bounds the cost of an edit.
pub const max_chunk_bytes = 2048

// Widening text by this much costs about the same as the bookkeeping of keeping it apart, which
// usually takes two more chunks.
pub const max_merge_waste = 256

// A long run is cut into chunks of this size. If they were full, typing a letter and deleting it
// would split a chunk and merge it again. If they were much smaller, the allocator would round them
// up. It has to be more than the gaps that `first_run` allows, so that each part needs its width.
pub const target_chunk_bytes = max_chunk_bytes - 128

// Whether an edit may cut chunks afresh, which parts wide characters from long runs of narrow ones,
// and may change the memory report. A chunk that's left uncut has to keep the rule in reach.stet
// already. Either way, it's merged with a neighbor if it should be.
pub type Cutting = afresh | uncut

// All that the layout needs to know about a chunk.
pub data Shape { width: Width, size: Size }

pub fn Shape.of(span: Span) -> Shape { Shape { width: span.width, size: span.size() } }

pub fn Shape.bytes(self) -> Int { @size * @width.bytes() }

// Whether these characters make a chunk of this shape, at their narrowest and within the limit.
pub spec fn Shape.suits(self, codes: [u32]) -> Bool {
  codes.size == @size
    and 0 < @size * @width.bytes() <= max_chunk_bytes
    and @width.is_narrowest_for(codes)
}

// Whether the shapes cut the characters into chunks that they suit.
pub spec fn lays_out(shapes: [Shape], codes: [u32]) -> Bool {
  decreases shapes.size

  last = shapes.last() else return codes.size == 0
  last.size <= codes.size
    and last.suits(codes[codes.size - last.size..])
    and lays_out(shapes[..shapes.size - 1], codes[..codes.size - last.size])
}

// A plan grows at its end, and is carried out from its start.
pub proof fn first_of_layout(shapes: [Shape], codes: [u32]) {
  require lays_out(shapes, codes), shapes.size > 0
  decreases shapes.size
  claim shapes[0].size <= codes.size and shapes[0].suits(codes[..shapes[0].size])
  claim lays_out(shapes[1..], codes[shapes[0].size..])

  if shapes.size > 1 {
    before = codes[..codes.size - shapes[shapes.size - 1].size]
    first_of_layout(shapes[..shapes.size - 1], before)
  }
}

// Whether two neighbors belong in one chunk. No string keeps a pair for which this is true.
pub fn should_merge(left: Shape, right: Shape) -> Bool {
  merged_bytes = (left.size + right.size) * wider(left.width, right.width).bytes()
  merged_bytes <= max_chunk_bytes and merged_bytes - left.bytes() - right.bytes() <= max_merge_waste
}

// This is why an edit that only grows a chunk needn't look at its neighbors.
pub proof fn growing_never_calls_for_a_merge(before: Shape, after: Shape, neighbor: Shape) {
  require after.width == before.width, after.size >= before.size
  claim if should_merge(after, neighbor) { should_merge(before, neighbor) }
  claim if should_merge(neighbor, after) { should_merge(neighbor, before) }
}

// Lays out chunks from left to right, so that wide characters are kept apart from long runs of
// narrow ones.
//
// `last` waits until its run has ended. Otherwise a wide chunk would swallow a long narrow run, one
// cheap piece at a time. For the same reason, nothing is widened to four bytes until `finish`, when
// the pieces of one and two bytes have been merged with each other.
pub type Plan {
  shapes: List<Shape> = [],
  last: Shape = Shape { width: :one, size: 0 },
  pub readonly codes: ProofOnly<List<u32>> = proof_only([]),
}
  claim @last.size <= @codes.size and lays_out(@shapes, @codes[..@codes.size - @last.size])
  claim @last.size == 0 or @last.suits(@codes[@codes.size - @last.size..])

pub fn Plan.new() -> Plan {
  claim result.codes == []

  Plan {}
}

// Adds characters that need their width, and fit in a chunk.
pub inline fn Plan.add_uncut(edit self, shape: Shape, codes: ProofOnly<List<u32>>) {
  proved require shape.suits(codes)
  claim @codes == old @codes + codes

  spec all = @codes + codes
  if shape.width == @last.width and should_merge(@last, shape) {
    @last.size += shape.size
  } else {
    if @last.size > 0 { push_merging(edit @shapes, @last, :two, @codes) }
    @last = shape
  }

  @codes = proof_only(all)
}

// Adds any characters, at the widths that they need.
pub fn Plan.add_afresh(edit self, span: Span) {
  claim @codes == old @codes + span.codes()

  var start: Size = 0
  while start < span.size() {
    invariant start <= span.size() and @codes == old @codes + span.codes()[..start]

    (width, run_size) = first_run(span.slice(start, span.size()), max_merge_waste)
    part_size = width.characters_in(target_chunk_bytes)
    spec run = span.codes()[start..start + run_size]
    spec spacing = max_merge_waste + block_size
    var left = run_size

    // What fits in a chunk is left whole, so cutting a full chunk afresh doesn't shift the next.
    while left > width.characters_in(max_chunk_bytes) {
      invariant 0 < left <= run_size
        and @codes == old @codes + span.codes()[..start + run_size - left]

      spec done = run_size - left
      proof part_of_run_is_narrowest(run, width, spacing, done, done + part_size)
      @add_uncut(Shape { width, size: part_size }, proof_only(run[done..done + part_size]))
      left -= part_size
    }

    proof part_of_run_is_narrowest(run, width, spacing, run_size - left, run_size)
    @add_uncut(Shape { width, size: left }, proof_only(run[run_size - left..]))
    start += run_size
  }
}

pub fn Plan.finish(take self) -> List<Shape> {
  claim lays_out(result, @codes)

  spec codes = @codes

  var planned = take @shapes
  if @last.size > 0 { push_merging(edit planned, @last, :two, proof_only(codes)) }
  if planned.all(shape => shape.width != :four) { return planned }
  var shapes = List<Shape>()
  shapes.reserve_exact(planned.size)
  spec var done = 0
  for _index, shape in planned {
    // The merged shapes lay out the first `done` characters, and those to come lay out the rest.
    invariant 0 <= done <= codes.size
      and lays_out(shapes, codes[..done])
      and lays_out(planned[_index..], codes[done..])

    proof first_of_layout(planned[_index..], codes[done..])
    spec done = done + shape.size
    push_merging(edit shapes, shape, :four, proof_only(codes[..done]))
  }

  shapes
}

// Only makes merges whose result is no wider than `widest`.
fn push_merging(
  edit shapes: List<Shape>,
  shape: Shape,
  widest: Width,
  codes: ProofOnly<List<u32>>,
) {
  proved require shape.size <= codes.size
    and shape.suits(codes[codes.size - shape.size..])
    and lays_out(shapes, codes[..codes.size - shape.size])
  claim lays_out(shapes, codes)

  var merged = shape
  while shapes.last() is some(last) and should_merge(last, merged) {
    invariant merged.size <= codes.size and merged.suits(codes[codes.size - merged.size..])
    invariant lays_out(shapes, codes[..codes.size - merged.size])

    width = wider(last.width, merged.width)
    if width.bytes() > widest.bytes() { break }
    merged = Shape { width, size: last.size + merged.size }
    shapes.pop()
  }

  shapes.push(merged)
}
