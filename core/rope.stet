// A tree of chunks, one of which may be open for editing.
//
// An edit to a tree rebuilds a node at each level. So the chunk that was edited last is kept
// outside the tree, until an edit somewhere else closes it. A short string is just an open chunk.
import ./chunk { Chunk }
import ./edits
import ./layout { Shape, max_chunk_bytes, should_merge }
import ./page { Located, Page }
import ./span { Span }
import ./tree { Tree }
import ./width { Width }

// A new string of up to this many characters is one chunk, whatever their widths. Keeping its wide
// ones apart would take a page and a tree, which cost about as much as they'd save.
pub const max_short_size = 128

// A copy of a rope copies its open chunk, so a new rope with a larger chunk starts with it closed.
const max_unshared_bytes = 4 * max_short_size

// If `open` is empty, no chunk is open.
pub type Rope { open: Chunk, rest: Box<Rest>? }

// The tree still has the open chunk as it was, at `open_start`, and `stale` is that one's shape.
type Rest {
  tree: Tree,
  size: Size,
  open_start: Size = 0,
  stale: Shape = Shape { width: :one, size: 0 },
}

pub fn Rope.empty() -> Rope { Rope.of_chunk(Chunk.empty()) }

pub inline fn Rope.of_chunk(take chunk: Chunk) -> Rope {
  if chunk.span().bytes.size <= max_unshared_bytes { return Rope { open: chunk, rest: none } }
  closed(Tree.leaf(Page.of_chunk(chunk)))
}

pub fn Rope.of_tree(take tree: Tree) -> Rope {
  if tree.size == 0 { return Rope.empty() }
  if tree.size <= max_unshared_bytes {
    first = tree.locate(0).span
    if first.size() == tree.size { return Rope.of_chunk(Chunk.of(first)) }
  }

  closed(tree)
}

fn closed(take tree: Tree) -> Rope {
  Rope { open: Chunk.empty(), rest: Box.of(Rest { size: tree.size, tree }) }
}

pub fn Rope.size(self) -> Size {
  if @rest is some(rest) { rest.size } else { @open.size() }
}

// Returns the characters, if they're all in the open chunk.
pub fn Rope.only_span(self) -> Span? {
  if @rest is none { @open.span() } else { none }
}

// Starts to load a short string's characters from memory.
pub fn Rope.prefetch(self) {
  bytes = @open.span().bytes
  for offset in [0, bytes.size / 3, 2 * bytes.size / 3, bytes.size - 1] { bytes.prefetch(offset) }
}

pub inline fn Rope.at(self, position: Size) -> u32 {
  rest = @rest else return @open.span().at(position)
  if @is_open_at(rest, position) { return @open.span().at(position - rest.open_start) }
  rest.tree.at(position - rest.shift_at(position))
}

// Finds the chunk that holds a character.
inline fn Rope.locate(self, position: Size) -> Located {
  rest = @rest else return Located { start: 0, span: @open.span() }
  if @is_open_at(rest, position) {
    return Located { start: rest.open_start, span: @open.span() }
  }

  shift = rest.shift_at(position)
  found = rest.tree.locate(position - shift)
  Located { start: found.start + shift, span: found.span }
}

// This takes one jump, where two comparisons would often mispredict the first.
inline fn Rope.is_open_at(self, rest: Rest, position: Size) -> Bool {
  u64.wrap(position - rest.open_start) < u64(@open.size())
}

// Returns how far the open chunk's edits have moved a character that's outside it.
fn Rest.shift_at(self, position: Size) -> Int {
  (@size - @tree.size) * Int(position >= @open_start)
}

pub fn Rope.slice(self, start: Size, end: Size) -> Rope {
  if start == end { return Rope.empty() }
  if end - start == @size() { return self }
  found = @locate(start)
  if end <= found.end() {
    return Rope.of_chunk(Chunk.of(found.span.slice(start - found.start, end - found.start)))
  }

  if end - start <= max_short_size { return Rope.of_chunk(@gather(start, end)) }
  Rope.of_tree(@tree_of(start, end))
}

fn Rope.gather(self, start: Size, end: Size) -> Chunk {
  var wide = [u8(0); 4 * max_short_size], used: Size = 0
  for span in @spans(start, end) {
    span.write(edit wide[used..used + 4 * span.size()], :four)
    used += 4 * span.size()
  }

  Chunk.of(Span { width: :four, bytes: wide[..used] })
}

// Returns a range as a tree, with no chunk open.
pub fn Rope.tree_of(self, start: Size, end: Size) -> Tree {
  if @rest is some(rest) and (end <= rest.open_start or start >= rest.open_start + @open.size()) {
    shift = rest.shift_at(start)
    return edits.slice(rest.tree, start - shift, end - shift)
  }

  var spare = copy self
  edits.slice(spare.take_tree(), start, end)
}

pub inline fn Rope.replace_range(edit self, start: Size, end: Size, new: Rope) {
  span = new.only_span() else return @replace_with_tree(start, end, new)
  if start == end and span.size() == 1 { return @insert_code(start, span.at(0)) }
  @splice(start, end, span)
}

// Most keystrokes only add to the open chunk, which never makes it one that should be merged.
pub inline fn Rope.insert_code(edit self, position: Int, code: u32) {
  index = position - @open_start()
  if 0 <= index <= @open.size() and @open_has_room_for(code) {
    @open.insert(index, code)
    if edit @rest is some(rest) { rest.size += 1 }
  } else {
    @splice_code(position, position, code)
  }
}

inline fn Rope.open_has_room_for(self, code: u32) -> Bool {
  0 < @open.span().bytes.size < max_chunk_bytes and code <= @open.width.max_code()
}

pub fn Rope.splice_code(edit self, start: Size, end: Size, code: u32) {
  width = Width.of(code)
  bytes = code.le_bytes()
  @splice(start, end, Span { width, bytes: bytes[..width.bytes()] })
}

fn Rope.replace_with_tree(edit self, start: Size, end: Size, new: Rope) {
  var tree = @take_tree()
  edits.replace_range(edit tree, start, end, new.tree_of(0, new.size()))
  self = Rope.of_tree(tree)
}

// Replaces a range with at most a chunk's worth of characters, which are at their narrowest.
pub fn Rope.splice(edit self, start: Size, end: Size, new: Span) {
  if start == end and new.size() == 0 { return }
  if @size() == 0 {
    self = Rope.of_chunk(Chunk.of(new))
    return
  }

  if not can_splice(Located { start: @open_start(), span: @open.span() }, start, end, new) {
    var tree = @take_tree()

    // An insertion at a seam goes on the left, so typing keeps to one chunk.
    position = if start == end and start > 0 { start - 1 } else { start }
    if not can_splice(tree.locate(position), start, end, new) {
      edits.splice(edit tree, start, end, new)
      self = Rope.of_tree(tree)
      return
    }

    self = opened_at(tree, position)
  }

  offset = start - @open_start()
  @open.splice(offset, offset + (end - start), new)
  edit rest = @rest else return
  rest.size += new.size() - (end - start)

  // Closing a chunk merges it.
  if @should_merge_open() { self = Rope.of_tree(@take_tree()) }
}

// Whether a range is within a chunk, which would be worth keeping as one after the edit.
inline fn can_splice(chunk: Located, start: Size, end: Size, new: Span) -> Bool {
  if start < chunk.start or end > chunk.end() { return false }
  kept = Shape { width: chunk.span.width, size: chunk.span.size() - (end - start) }
  chunk.span.size() > 0 and kept.size + new.size() > 0 and should_merge(kept, Shape.of(new))
}

fn Rope.open_start(self) -> Size { @rest?.open_start else 0 }

fn opened_at(take tree: Tree, position: Size) -> Rope {
  found = tree.locate(position)
  (open, open_start, stale) = (Chunk.of(found.span), found.start, Shape.of(found.span))
  Rope { open, rest: Box.of(Rest { size: tree.size, tree, open_start, stale }) }
}

inline fn Rope.should_merge_open(self) -> Bool {
  rest = @rest else return false
  open = Shape.of(@open.span())

  // Growing never makes a chunk one that should be merged.
  if open.width == rest.stale.width and open.size >= rest.stale.size { return false }
  (start, end) = (rest.open_start, rest.open_start + rest.stale.size)
  (start > 0 and should_merge(Shape.of(rest.tree.locate(start - 1).span), open))
    or (end < rest.tree.size and should_merge(open, Shape.of(rest.tree.locate(end).span)))
}

// Closes the open chunk, and moves all of the characters out.
fn Rope.take_tree(edit self) -> Tree {
  open = replace(edit @open, Chunk.empty())
  if @rest.take() is some(rest) {
    (start, end) = (rest.open_start, rest.open_start + rest.stale.size)
    var tree = take rest.value.tree
    if open.size() > 0 { edits.set_chunk(edit tree, start, end, open) }
    return tree
  }

  if open.size() == 0 { Tree.empty() } else { Tree.leaf(Page.of_chunk(open)) }
}

// Reads a rope, and only searches it again for a position outside the page that it last read.
pub type Reader { pub readonly rope: read Rope, chunk: Located, window: Window? }

// The positions from `first` up to `end` are in a page, which starts at `start`. That's all of the
// page, unless the open chunk stands in for part of it.
type Window { page: read Page, start: Int, first: Size, end: Size }

pub inline fn Rope.reader(self) -> Reader {
  Reader { rope: self, chunk: Located { start: @open_start(), span: @open.span() }, window: none }
}

// Returns the start of a range that isn't empty, as far as it's in one chunk.
pub inline fn Reader.first_span(edit self, start: Size, end: Size) -> Span {
  if start < @chunk.start or start >= @chunk.end() { @move_to(start) }
  @chunk.span.slice(start - @chunk.start, min(end, @chunk.end()) - @chunk.start)
}

inline fn Reader.move_to(edit self, position: Size) {
  if not (@window is some(last) and last.first <= position < last.end) {
    @window = @rope.window_at(position)
  }

  @chunk = if @window is some(window) {
    found = window.page.locate(position - window.start)
    Located { start: window.start + found.start, span: found.span }
  } else {
    Located { start: @rope.open_start(), span: @rope.open.span() }
  }
}

// Returns none for a position in the open chunk.
fn Rope.window_at(self, position: Size) -> Window? {
  rest = try @rest
  if @is_open_at(rest, position) { return none }
  shift = rest.shift_at(position)
  (leaf_start, leaf) = rest.tree.leaf_to_read_at(position - shift)
  start = leaf_start + shift
  if position < rest.open_start {
    Window { page: leaf.page(), start, first: start, end: min(start + leaf.size, rest.open_start) }
  } else {
    first = max(start, rest.open_start + @open.size())
    Window { page: leaf.page(), start, first, end: start + leaf.size }
  }
}

// Yields the characters of a range, a chunk at a time.
pub type Spans { reader: Reader, position: Size, end: Size }

pub fn Rope.spans(self, start: Size, end: Size) -> Spans {
  require start <= end <= @size()

  Spans { reader: @reader(), position: start, end }
}

pub Spans is Iterator {
  inline fn next(edit self) -> Span? {
    if @position == @end { return none }
    span = @reader.first_span(@position, @end)
    @position += span.size()
    span
  }
}
