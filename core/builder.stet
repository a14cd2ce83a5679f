// Builds a rope from left to right.
must only panic explicitly

import ./chunk { Chunk }
import ./edits
import ./layout { target_chunk_bytes }
import ./leaves { leaves_of }
import ./page { Packer }
import ./reach { max_short_size }
import ./rope { Reader, Rope }
import ./span { Span, codes_in, codes_of_joined_bytes }
import ./tree { Tree }
import ./width { Width }

// Characters wait in batches, which are small enough to stay in the processor's cache while they're
// measured and copied into pages.
pub const batch_bytes = 32 * target_chunk_bytes

// A range with this many characters is quicker to share than to copy.
pub const min_shared_size = 16 * 1024

// A whole rope doesn't have to be sliced, so it's worth sharing sooner.
const min_shared_whole_size = 4 * 1024

// So few characters are quicker to widen than to start a run for.
const max_widened_size = 2

// `pending` has the characters of `runs`, and then more at `width`.
pub type Builder {
  done: Tree = Tree.empty(),
  pending: List<u8> = [],
  runs: List<Run> = [],
  width: Width = :one,
}
  claim @done.is_tidy_or_empty() and are_runs(@pending, @runs, @width)

pub spec fn Builder.codes(self) -> [u32] { @done.codes + codes_of_runs(@pending, @runs, @width) }

// Characters that are stored at one width, and the offset in `pending` at which they end.
type Run { width: Width, end: Size }

pub fn Builder.new() -> Builder {
  claim result.codes() == []

  Builder {}
}

// Starts a run, unless the last one has this width.
inline fn Builder.use_width(edit self, width: Width) {
  claim @width == width and @codes() == (old self).codes()

  if width != @width {
    @runs.push(Run { width: @width, end: @pending.size })
    @width = width
  }
}

inline fn Builder.flush_if_full(edit self) {
  claim @codes() == (old self).codes()

  if @pending.size >= batch_bytes { @flush() }
}

pub inline fn Builder.add_span(edit self, span: Span) {
  claim @codes() == (old self).codes() + span.codes()

  if span.width.bytes() >= @width.bytes() or span.size() > max_widened_size {
    return @add_at_own_width(span)
  }

  for index in 0..span.size() { @put(span.at(index)) }
  @flush_if_full()
}

pub inline fn Builder.add_at_own_width(edit self, span: Span) {
  claim @codes() == (old self).codes() + span.codes()

  @use_width(span.width)
  spec before = @pending
  @pending.extend(span.bytes)
  proof last_run_grows(before, @pending, @runs, @width, span.codes())
  @flush_if_full()
}

// Adds one character at four bytes.
pub inline fn Builder.add_code(edit self, code: u32) {
  claim @codes() == (old self).codes() + [code]

  @use_width(:four)
  @put(code)
  @flush_if_full()
}

inline fn Builder.put(edit self, code: u32) {
  proved require @width.holds(code)
  claim @codes() == (old self).codes() + [code] and @width == old @width

  spec before = @pending
  end = @pending.size + @width.bytes()
  @pending.put_le32(code)
  @pending.truncate(end)
  proof last_run_grows(before, @pending, @runs, @width, [code])
}

// Adds characters at two bytes each.
pub inline fn Builder.add_units(edit self, units: [u16]) {
  claim @codes() == (old self).codes() + units.map(unit => u32(unit))

  @use_width(:two)
  @pending.put_le16s(units, unit => unit)
  @flush_if_full()
}

// Adds many characters, without first copying them to `pending`.
pub fn Builder.add_batch(edit self, span: Span) {
  claim @codes() == (old self).codes() + span.codes()

  var packer = Packer.new()
  packer.add_span(span, :afresh)
  @add_tree(Tree.over(leaves_of(packer)))
}

pub fn Builder.add_codes(edit self, codes: [u32]) {
  claim @codes() == (old self).codes() + codes

  for batch in codes.chunks(batch_bytes / 4) {
    invariant @codes() + _rest.remaining().flat_map(later => later) == (old self).codes() + codes

    @use_width(:four)
    spec before = @pending
    @pending.put_le32s(batch, code => code)
    proof last_run_grows(before, @pending, @runs, @width, batch)
    @flush_if_full()
  }
}

pub inline fn Builder.add_rope(edit self, rope: Rope) {
  claim @codes() == (old self).codes() + rope.codes()

  if rope.only_span() is some(span) { return @add_span(span) }
  @add_long_rope(rope)
}

fn Builder.add_long_rope(edit self, rope: Rope) {
  claim @codes() == (old self).codes() + rope.codes()

  if rope.size() >= min_shared_whole_size { return @add_tree(rope.tree_of(0, rope.size())) }
  for span in rope.spans(0, rope.size()) {
    invariant @codes() + _rest.codes() == (old self).codes() + rope.codes()

    @add_span(span)
  }
}

fn Builder.add_tree(edit self, take tree: Tree) {
  proved require tree.is_tidy_or_empty()
  claim @codes() == (old self).codes() + tree.codes

  @flush()
  edits.append(edit @done, tree)
}

pub fn Builder.add_range(edit self, edit source: Reader, start: Size, end: Size) {
  proved require start <= end <= source.rope.size()
  claim identical(source.rope, old source.rope)
  claim @codes() == (old self).codes() + source.rope.codes()[start..end]

  if end - start >= min_shared_size { return @add_tree(source.rope.tree_of(start, end)) }
  var position = start
  while position < end {
    invariant start <= position <= end and identical(source.rope, old source.rope)

    span = source.first_span(position, end)
    @add_span(span)
    position += span.size()
  }
}

pub fn Builder.finish(take self) -> Rope {
  claim result.codes() == @codes()

  if @done.size == 0 and @runs.all(run => run.end == 0) {
    only = Span { width: @width, bytes: @pending }
    if only.size() <= max_short_size { return Rope.of_chunk(Chunk.of(only)) }
  }

  var builder = self
  builder.flush()
  Rope.of_tree(builder.done, :afresh)
}

fn Builder.flush(edit self) {
  claim @done.codes == (old self).codes() and @codes() == @done.codes

  @runs.push(Run { width: @width, end: @pending.size })
  var packer = Packer.new(), start: Size = 0
  for _index, run in @runs {
    invariant start == end_of(@runs[.._index]) and start <= @pending.size
    invariant packer.codes() == codes_of_runs(@pending[..start], @runs[.._index], :one)

    proof next_run(@pending, @runs, :one, _index)
    packer.add_span(Span { width: run.width, bytes: @pending[start..run.end] }, :afresh)
    start = run.end
  }

  leaves = leaves_of(packer)
  edits.append(edit @done, Tree.over(leaves))
  @pending.clear()
  @runs.clear()
}

spec fn end_of(runs: [Run]) -> Int { runs.last()?.end else 0 }

// Whether the bytes are these runs, and then more characters at a width.
spec fn are_runs(bytes: [u8], runs: [Run], width: Width) -> Bool {
  decreases runs.size

  last = runs.last() else return bytes.size % width.bytes() == 0
  last.end <= bytes.size
    and (bytes.size - last.end) % width.bytes() == 0
    and are_runs(bytes[..last.end], runs[..runs.size - 1], last.width)
}

spec fn codes_of_runs(bytes: [u8], runs: [Run], width: Width) -> [u32] {
  decreases runs.size
  claim result.size <= bytes.size

  last = runs.last() else return codes_in(bytes, width)
  if last.end > bytes.size { return [] }
  codes_of_runs(bytes[..last.end], runs[..runs.size - 1], last.width)
    + codes_in(bytes[last.end..], width)
}

proof fn last_run_grows(before: [u8], after: [u8], runs: [Run], width: Width, more: [u32]) {
  require are_runs(before, runs, width), after.size == before.size + more.size * width.bytes()
  require after[..before.size] == before, codes_in(after[before.size..], width) == more
  claim are_runs(after, runs, width)
  claim codes_of_runs(after, runs, width) == codes_of_runs(before, runs, width) + more

  start = end_of(runs)
  codes_of_joined_bytes(before[start..], after[before.size..], width)
}

proof fn next_run(bytes: [u8], runs: [Run], width: Width, index: Int) {
  spec (start, run) = (end_of(runs[..index]), runs[index])

  require are_runs(bytes, runs, width), 0 <= index < runs.size
  decreases runs.size

  claim start <= run.end <= bytes.size and (run.end - start) % run.width.bytes() == 0
  claim codes_of_runs(bytes[..run.end], runs[..index + 1], :one)
    == codes_of_runs(bytes[..start], runs[..index], :one)
      + codes_in(bytes[start..run.end], run.width)

  last = runs[runs.size - 1]
  if index < runs.size - 1 {
    next_run(bytes[..last.end], runs[..runs.size - 1], last.width, index)
  }
}
