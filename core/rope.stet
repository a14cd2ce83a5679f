// A tree of chunks, one of which may be open for editing.
//
// An edit to a tree rebuilds a node at each level. So the chunk that was edited last is kept
// outside the tree, until an edit somewhere else closes it, or it has to be cut or merged. A short
// string is just an open chunk.
must only panic explicitly

import ./case_edits
import ./casing { Case, chunk_in_case, recased }
import ./chunk { Chunk }
import ./cursor { Cursor, Mark, Metric }
import ./edits
import ./layout { Cutting, Shape, max_chunk_bytes, should_merge }
import ./leaves { leaves_of_chunk }
import ./lists { has_at, spliced }
import ./page { Located, Page, is_valid_chunk }
import ./reach { keeps_layout, max_short_size, should_cut }
import ./span { Span, codes_in, codes_of_joined_bytes }
import ./tree { Tree, checked_size }
import ./width { Width }

// A copy of a rope copies its open chunk, so a new rope with a larger chunk starts with it closed.
const max_unshared_bytes = 4 * max_short_size

// If `open` is empty, no chunk is open.
pub type Rope { open: Chunk, rest: Box<Rest>? }
  claim @open.span().bytes.size <= max_chunk_bytes
  claim if @rest is some(rest) {
    rest.tree.is_tidy()
      and rest.size == rest.tree.size - rest.stale.size + @open.size()
      and if @open.size() > 0 {
        rest.tree.has_chunk(rest.open_start, rest.open_start + rest.stale.size)
      } else {
        rest.open_start == 0 and rest.stale.size == 0
      }
  }

pub spec fn Rope.codes(self) -> [u32] {
  opaque

  claim result.size == @size()

  rest = @rest else return @open.codes()
  spliced(rest.tree.codes, rest.open_start, rest.open_start + rest.stale.size, @open.codes())
}

// The tree still has the open chunk as it was, at `open_start`, and `stale` is that one's shape.
type Rest {
  tree: Tree,
  size: Size,
  open_start: Size = 0,
  stale: Shape = Shape { width: :one, size: 0 },
}

pub fn Rope.empty() -> Rope {
  claim result.codes() == []

  Rope.of_chunk(Chunk.empty())
}

pub inline fn Rope.of_chunk(take chunk: Chunk) -> Rope {
  proved require chunk.span().bytes.size <= max_chunk_bytes
  claim result.codes() == chunk.codes()

  if chunk.span().bytes.size <= max_unshared_bytes { return Rope { open: chunk, rest: none } }
  closed(Tree.over(leaves_of_chunk(chunk, :afresh)))
}

// Undoes `take_tree`. One small chunk needs no tree, so it's handed to `of_chunk`. That may cut it
// unless the string is short, so less counts as small if it has to stay uncut.
pub inline fn Rope.of_tree(take tree: Tree, cutting: Cutting) -> Rope {
  proved require tree.is_tidy_or_empty()
  claim result.codes() == tree.codes

  if tree.size == 0 { return Rope.empty() }
  max_small_size = if cutting is :afresh { max_unshared_bytes } else { max_short_size }
  if tree.size <= max_small_size {
    first = tree.locate(0).span
    if first.size() == tree.size { return Rope.of_chunk(Chunk.of(first)) }
  }

  closed(tree)
}

fn closed(take tree: Tree) -> Rope {
  proved require tree.is_tidy()
  claim result.codes() == tree.codes

  Rope { open: Chunk.empty(), rest: Box.of(Rest { size: tree.size, tree }) }
}

pub fn Rope.size(self) -> Size {
  if @rest is some(rest) { rest.size } else { @open.size() }
}

// Returns the characters, if they're all in the open chunk.
pub fn Rope.only_span(self) -> Span? {
  claim if result is some(span) {
    span.codes() == @codes() and (span.size() == 0 or is_valid_chunk(span))
  }

  if @rest is none { @open.span() } else { none }
}

// Starts to load a short string's characters from memory.
pub fn Rope.prefetch(self) {
  bytes = @open.span().bytes
  for offset in [0, bytes.size / 3, 2 * bytes.size / 3, bytes.size - 1] { bytes.prefetch(offset) }
}

pub inline fn Rope.at(self, position: Size) -> u32 {
  proved require position < @size()
  claim result == @codes()[position]

  rest = @rest else return @open.span().at(position)
  if @is_open_at(rest, position) { return @open.span().at(position - rest.open_start) }
  rest.tree.at(position - rest.shift_at(position))
}

// Finds the chunk that holds a character.
inline fn Rope.locate(self, position: Size) -> Located {
  proved require position < @size()
  claim result.is_around(position, @codes())

  rest = @rest else return Located { start: 0, span: @open.span() }
  if @is_open_at(rest, position) {
    return Located { start: rest.open_start, span: @open.span() }
  }

  shift = rest.shift_at(position)
  found = rest.tree.locate(position - shift)
  Located { start: found.start + shift, span: found.span }
}

// This takes one jump, where two comparisons would often mispredict the first.
inline fn Rope.is_open_at(self, rest: Rest, position: Size) -> Bool {
  claim result == (rest.open_start <= position < rest.open_start + @open.size())

  u64.wrap(position - rest.open_start) < u64(@open.size())
}

// Returns how far the open chunk's edits have moved a character that's outside it.
fn Rest.shift_at(self, position: Size) -> Int {
  (@size - @tree.size) * Int(position >= @open_start)
}

// Returns the last position before which a metric is within a limit.
//
// The open chunk is counted here, each time, so that an edit to it has no tally to keep up.
pub fn Rope.seek(self, metric: Metric, limit: Int) -> Mark {
  proved require limit >= 0
  claim result.is_in(@codes()) and metric.before(@codes(), result.position) <= limit
  claim result.position == @size() or metric.before(@codes(), result.position + 1) > limit

  var cursor = Cursor.new(metric, limit, proof_only(@codes()))
  _ = if @rest is some(rest) {
    rest.tree.advance(edit cursor, 0, rest.open_start)
      and cursor.pass(@open.span())
      and rest.tree.advance(edit cursor, rest.open_start + rest.stale.size, rest.tree.size)
  } else {
    cursor.pass(@open.span())
  }

  cursor.mark
}

pub fn Rope.mark_at(self, position: Size) -> Mark {
  proved require position <= @size()
  claim result.position == position and result.is_in(@codes())

  @seek(:size(:characters), position)
}

pub fn Rope.slice(self, start: Size, end: Size) -> Rope {
  proved require start <= end <= @size()
  claim result.codes() == @codes()[start..end]

  if start == end { return Rope.empty() }
  if end - start == @size() { return self }
  found = @locate(start)
  if end <= found.end() {
    return Rope.of_chunk(Chunk.of(found.span.slice(start - found.start, end - found.start)))
  }

  if end - start <= max_short_size { return Rope.of_chunk(@gather(start, end)) }
  Rope.of_tree(@tree_of(start, end), :afresh)
}

fn Rope.gather(self, start: Size, end: Size) -> Chunk {
  proved require start <= end <= @size(), end - start <= max_short_size
  claim result.codes() == @codes()[start..end]

  var wide = [u8(0); 4 * max_short_size], used: Size = 0
  for span in @spans(start, end) {
    invariant codes_in(wide[..used], :four) + _rest.codes() == @codes()[start..end]

    spec before = wide[..used]
    span.write(edit wide[used..used + 4 * span.size()], :four)
    proof codes_of_joined_bytes(before, wide[used..used + 4 * span.size()], :four)
    used += 4 * span.size()
  }

  Chunk.of(Span { width: :four, bytes: wide[..used] })
}

// Returns a range that isn't empty as a tree, with no chunk open.
pub fn Rope.tree_of(self, start: Size, end: Size) -> Tree {
  proved require start < end <= @size()
  claim result.is_tidy_or_empty() and result.codes == @codes()[start..end]

  if @rest is some(rest) and (end <= rest.open_start or start >= rest.open_start + @open.size()) {
    shift = rest.shift_at(start)
    return edits.slice(rest.tree, start - shift, end - shift)
  }

  var spare = copy self
  edits.slice(spare.take_tree(:afresh), start, end)
}

pub inline fn Rope.replace_range(edit self, start: Size, end: Size, new: Rope) {
  proved require start <= end <= @size()
  claim @codes() == spliced((old self).codes(), start, end, new.codes())

  span = new.only_span() else return @replace_with_tree(start, end, new)
  if start == end and span.size() == 1 { return @insert_code(start, span.at(0)) }
  @splice(start, end, span)
}

// Most keystrokes only add to the open chunk, which never makes it one that should be merged.
pub inline fn Rope.insert_code(edit self, position: Size, code: u32) {
  proved require position <= @size()
  claim @codes() == spliced((old self).codes(), position, position, [code])

  index = position - @open_start()
  if 0 <= index <= @open.size() and 0 < @open.span().bytes.size < max_chunk_bytes {
    if Width.of(code) == @open.width { return @insert_in_open(index, code) }
    if code <= @open.width.max_code() { return @insert_narrower(index, code) }
  }

  @splice_code(position, position, code)
}

inline fn Rope.insert_in_open(edit self, index: Int, code: u32) {
  spec position = (old self).open_start() + index
  proved require 0 <= index <= @open.size(), 0 < @open.span().bytes.size < max_chunk_bytes
  proved require code <= @open.width.max_code()
  claim @codes() == spliced((old self).codes(), position, position, [code])

  @open.insert(index, code)
  if edit @rest is some(rest) { rest.size = checked_size(rest.size + 1) }
}

// A character that's narrower than the chunk may be one too many to keep at its width.
fn Rope.insert_narrower(edit self, index: Int, code: u32) {
  spec position = (old self).open_start() + index
  proved require 0 <= index <= @open.size(), 0 < @open.span().bytes.size < max_chunk_bytes
  proved require code <= @open.width.max_code()
  claim @codes() == spliced((old self).codes(), position, position, [code])

  @insert_in_open(index, code)
  if should_cut(@open.span()) { @close() }
}

pub fn Rope.splice_code(edit self, start: Size, end: Size, code: u32) {
  proved require start <= end <= @size()
  claim @codes() == spliced((old self).codes(), start, end, [code])

  width = Width.of(code)
  bytes = code.le_bytes()
  @splice(start, end, Span { width, bytes: bytes[..width.bytes()] })
}

fn Rope.replace_with_tree(edit self, start: Size, end: Size, new: Rope) {
  proved require start <= end <= @size(), new.size() > 0
  claim @codes() == spliced((old self).codes(), start, end, new.codes())

  var tree = @take_tree(:afresh)
  edits.replace_range(edit tree, start, end, new.tree_of(0, new.size()))
  self = Rope.of_tree(tree, :afresh)
}

// Replaces a range with at most a chunk's worth of characters, which are at their narrowest.
pub fn Rope.splice(edit self, start: Size, end: Size, new: Span) {
  proved require start <= end <= @size(), new.bytes.size <= max_chunk_bytes
  claim @codes() == spliced((old self).codes(), start, end, new.codes())

  if start == end and new.size() == 0 { return }
  if @size() == 0 {
    self = Rope.of_chunk(Chunk.of(new))
    return
  }

  if not can_splice(Located { start: @open_start(), span: @open.span() }, start, end, new) {
    var tree = @take_tree(:afresh)

    // An insertion at a seam goes on the left, so typing keeps to one chunk.
    position = if start == end and start > 0 { start - 1 } else { start }
    if not can_splice(tree.locate(position), start, end, new) {
      edits.splice(edit tree, start, end, new)
      self = Rope.of_tree(tree, :afresh)
      return
    }

    self = opened_at(tree, position)
  }

  prove @codes() == (old self).codes()
  prove @open_start() <= start and end <= @open_start() + @open.size() and @open.size() > 0
  spec size = @open.size() - (end - start) + new.size()
  prove 0 < size * max(@open.width.bytes(), new.width.bytes()) <= max_chunk_bytes
  offset = start - @open_start()
  @open.splice(offset, offset + (end - start), new)
  if edit @rest is some(rest) {
    rest.size = checked_size(rest.size + new.size() - (end - start))
  }

  prove @codes() == spliced((old self).codes(), start, end, new.codes())

  if @should_close() { @close() }
}

// Cutting a chunk afresh would change the memory report, so this only does where it has to.
pub fn Rope.change_case(edit self, start: Size, end: Size, case: Case) {
  proved require start <= end <= @size()
  claim @codes() == recased((old self).codes(), start, end, case)

  if start == end { return }
  offset = @open_start()
  if offset <= start and end <= offset + @open.size() {
    chunk = chunk_in_case(@open.span(), start - offset, end - offset, case)
    if keeps_layout(@open.span(), chunk.span()) {
      @open = chunk
      return
    }
  }

  var tree = @take_tree(:uncut)
  case_edits.change_case(edit tree, start, end, case)
  self = Rope.of_tree(tree, :uncut)
}

// Whether a range is within a chunk, which would be worth keeping as one after the edit.
inline fn can_splice(chunk: Located, start: Size, end: Size, new: Span) -> Bool {
  proved require start <= end, chunk.start + chunk.span.size() <= 1 << 56

  if start < chunk.start or end > chunk.end() { return false }
  kept = Shape { width: chunk.span.width, size: chunk.span.size() - (end - start) }
  chunk.span.size() > 0 and kept.size + new.size() > 0 and should_merge(kept, Shape.of(new))
}

fn Rope.open_start(self) -> Size { @rest?.open_start else 0 }

fn opened_at(take tree: Tree, position: Size) -> Rope {
  spec chunk = (old tree).locate(position)
  proved require tree.is_tidy_or_empty(), position < tree.size
  claim result.codes() == tree.codes
  claim result.open_start() == chunk.start and result.open.size() == chunk.span.size()
  claim result.open.width.bytes() <= chunk.span.width.bytes()

  found = tree.locate(position)
  (open, open_start, stale) = (Chunk.of(found.span), found.start, Shape.of(found.span))
  Rope { open, rest: Box.of(Rest { size: tree.size, tree, open_start, stale }) }
}

// Whether the open chunk should be cut or merged, both of which closing it does.
inline fn Rope.should_close(self) -> Bool {
  span = @open.span()
  if should_cut(span) { return true }
  rest = @rest else return false
  open = Shape.of(span)

  // Growing never makes a chunk one that should be merged.
  if open.width == rest.stale.width and open.size >= rest.stale.size { return false }
  (start, end) = (rest.open_start, rest.open_start + rest.stale.size)
  (start > 0 and should_merge(Shape.of(rest.tree.locate(start - 1).span), open))
    or (end < rest.tree.size and should_merge(open, Shape.of(rest.tree.locate(end).span)))
}

fn Rope.close(edit self) {
  claim @codes() == (old self).codes()

  self = Rope.of_tree(@take_tree(:afresh), :afresh)
}

// Closes the open chunk, and moves all of the characters out.
fn Rope.take_tree(edit self, cutting: Cutting) -> Tree {
  claim result.is_tidy_or_empty() and result.codes == (old self).codes()

  open = replace(edit @open, Chunk.empty())
  if @rest.take() is some(rest) {
    (start, end) = (rest.open_start, rest.open_start + rest.stale.size)
    var tree = take rest.value.tree
    if open.size() > 0 { edits.set_chunk(edit tree, start, end, open, cutting) }
    return tree
  }

  if open.size() == 0 { Tree.empty() } else { Tree.over(leaves_of_chunk(open, cutting)) }
}

// Reads a rope, and only searches it again for a position outside the page that it last read.
pub type Reader { pub readonly rope: read Rope, chunk: Located, window: Window? }
  claim has_at(@rope.codes(), @chunk.start, @chunk.span.codes())
  claim @chunk.span.size() == 0 or is_valid_chunk(@chunk.span)
  claim if @window is some(window) { window.shows(@rope.codes()) }

// The positions from `first` up to `end` are in a page, which starts at `start`. That's all of the
// page, unless the open chunk stands in for part of it.
type Window { page: read Page, start: Int, first: Size, end: Size }

// Whether the window is onto whole chunks of its page, which have their part of these characters.
spec fn Window.shows(self, codes: [u32]) -> Bool {
  @start <= @first <= @end <= @start + @page.codes.size
    and has_at(codes, @first, @page.codes[@first - @start..@end - @start])
    and @page.is_cut(@first - @start)
    and @page.is_cut(@end - @start)
}

pub inline fn Rope.reader(self) -> Reader {
  claim identical(result.rope, self)

  Reader { rope: self, chunk: Located { start: @open_start(), span: @open.span() }, window: none }
}

// Returns the start of a range that isn't empty, as far as it's in one chunk.
pub inline fn Reader.first_span(edit self, start: Size, end: Size) -> Span {
  proved require start < end <= @rope.size()
  claim identical(@rope, old @rope) and 0 < result.size() <= end - start
  claim has_at(@rope.codes(), start, result.codes())
  claim result.bytes.size <= max_chunk_bytes and result.width.is_needed_in(@rope.codes())

  if start < @chunk.start or start >= @chunk.end() { @move_to(start) }
  @chunk.span.slice(start - @chunk.start, min(end, @chunk.end()) - @chunk.start)
}

inline fn Reader.move_to(edit self, position: Size) {
  proved require position < @rope.size()
  claim identical(@rope, old @rope) and @chunk.is_around(position, @rope.codes())

  if not (@window is some(last) and last.first <= position < last.end) {
    @window = @rope.window_at(position)
  }

  @chunk = if @window is some(window) {
    found = window.page.locate(position - window.start)
    Located { start: window.start + found.start, span: found.span }
  } else {
    Located { start: @rope.open_start(), span: @rope.open.span() }
  }
}

// Returns none for a position in the open chunk.
fn Rope.window_at(self, position: Size) -> Window? {
  proved require position < @size()
  claim if result is some(window) {
    window.shows(@codes()) and window.first <= position < window.end
  } else {
    @open_start() <= position < @open_start() + @open.size()
  }

  rest = try @rest
  if @is_open_at(rest, position) { return none }
  shift = rest.shift_at(position)
  (leaf_start, leaf) = rest.tree.leaf_to_read_at(position - shift)
  start = leaf_start + shift
  if position < rest.open_start {
    Window { page: leaf.page(), start, first: start, end: min(start + leaf.size, rest.open_start) }
  } else {
    first = max(start, rest.open_start + @open.size())
    Window { page: leaf.page(), start, first, end: start + leaf.size }
  }
}

// Yields the characters of a range, a chunk at a time.
pub type Spans { reader: Reader, position: Size, end: Size }
  claim @position <= @end <= @reader.rope.size()

// The characters that are still to come.
pub spec fn Spans.codes(self) -> [u32] { @all_codes()[@position..@end] }

pub spec fn Spans.all_codes(self) -> [u32] { @reader.rope.codes() }

pub fn Rope.spans(self, start: Size, end: Size) -> Spans {
  require start <= end <= @size()
  claim result.codes() == @codes()[start..end] and result.all_codes() == @codes()

  Spans { reader: @reader(), position: start, end }
}

pub Spans is Iterator {
  inline fn next(edit self) -> Span? {
    claim @all_codes() == (old self).all_codes()
    claim if result is some(span) {
      (old self).codes() == span.codes() + @codes()
        and 0 < span.bytes.size <= max_chunk_bytes
        and span.width.is_needed_in(@all_codes())
    } else {
      (old self).codes() == [] and @codes() == []
    }

    if @position == @end { return none }
    span = @reader.first_span(@position, @end)
    @position += span.size()
    span
  }
}
