// A few neighboring chunks, stored one after another in one block of memory.
//
// Text with scattered wide characters has many small chunks. Pages save each of them from needing
// its own allocations and its own place in the tree.
import masks
import ./chunk { Chunk }
import ./layout { Plan, Shape, max_chunk_bytes }
import ./span { Span }
import ./width { Width }

// With this many, a page's fields and its reference count fill one cache line.
const max_chunks = 7

// Larger pages make the tree smaller, but an edit copies a whole one.
const max_page_bytes = 2 * max_chunk_bytes

// For each chunk, `starts` has the position of its first character. `places` has four times the
// offset of its first byte, plus its width's number. The entries after those mark the page's end.
pub type Page { bytes: List<u8>, starts: [u16; max_chunks + 1], places: [u16; max_chunks + 1] }

// A chunk's characters, and the position of the first.
pub data Located { start: Size, span: Span }

pub fn Located.end(self) -> Size { @start + @span.size() }

pub fn Page.of_chunk(take chunk: Chunk) -> Page {
  shape = Shape.of(chunk.span())
  page_of(chunk.into_bytes(), [shape])
}

fn page_of(take bytes: List<u8>, shapes: [Shape]) -> Page {
  require shapes.size <= max_chunks

  var starts = [u16(shapes.sum(shape => shape.size)); max_chunks + 1]
  var places = [u16(4 * bytes.size); max_chunks + 1], start = 0, offset = 0
  for index, shape in shapes {
    starts[index] = u16(start)
    places[index] = u16(4 * offset + Int(shape.width))
    start += shape.size
    offset += shape.bytes()
  }

  Page { bytes, starts, places }
}

pub fn Page.size(self) -> Size { @starts[max_chunks] }

pub fn Page.has_one_chunk(self) -> Bool { @starts[1] == @size() }

// Finds the chunk that holds a character.
pub inline fn Page.locate(self, position: Int) -> Located {
  index = @index_at(position)
  Located { start: @starts[index], span: @span(index) }
}

pub inline fn Page.at(self, position: Int) -> u32 {
  index = @index_at(position)
  (first, offset) = (Int(@places[index] / 4), position - @starts[index])
  match @width(index) {
    :one => u32(@bytes[first + offset])
    :two => u32(@bytes.load_le16(first + 2 * offset))
    :four => @bytes.load_le32(first + 4 * offset)
  }
}

pub inline fn Page.prefetch_fields(self) { @starts.prefetch(0) }

// The processor fetches the rest by itself, once the first are being read in order.
pub inline fn Page.prefetch_characters(self) {
  for offset in 0..min(@bytes.size, 512) by 64 { @bytes.prefetch(offset) }
}

pub inline fn Page.first_shape(self) -> Shape { @shape(0) }

pub inline fn Page.last_shape(self) -> Shape { @shape(@index_at(@size() - 1)) }

inline fn Page.index_at(self, position: Int) -> Size {
  require 0 <= position < @size()

  sought = u16(position)
  masks.first_set_bit(masks.bitmask_x16(k => k < 8 and @starts[k % 8] > sought)) - 1
}

inline fn Page.shape(self, index: Size) -> Shape {
  Shape { width: @width(index), size: @starts[index + 1] - @starts[index] }
}

inline fn Page.span(self, index: Size) -> Span {
  Span { width: @width(index), bytes: @bytes[@places[index] / 4..@places[index + 1] / 4] }
}

inline fn Page.width(self, index: Size) -> Width {
  number = @places[index] % 4
  if number == 0 { :one } else if number == 1 { :two } else { :four }
}

// Collects characters, and then copies them into pages of well laid out chunks.
pub type Packer { spans: List<Span> = [], plan: Plan = Plan.new() }

pub fn Packer.new() -> Packer { Packer {} }

// Adds characters that are already a chunk, so they're only merged and never cut.
pub fn Packer.add_chunk(edit self, take span: Span) {
  @plan.add_chunk(Shape.of(span), proof_only(span.codes()))
  @spans.push(span)
}

pub fn Packer.add_span(edit self, take span: Span) {
  if span.size() == 0 { return }
  @plan.add_span(span)
  @spans.push(span)
}

// Cutting part of a chunk afresh also frees any narrow runs that were typed into it.
pub fn Packer.add_range(edit self, page: Page, start: Size, end: Size) {
  from page

  var position = start
  while position < end {
    found = page.locate(position)
    if position == found.start and found.end() <= end {
      @add_chunk(found.span)
    } else {
      @add_span(found.span.slice(position - found.start, min(end, found.end()) - found.start))
    }

    position = found.end()
  }
}

// Passes each page to `emit`, in order.
pub fn Packer.finish(take self, emit: fn(take Page)) {
  shapes = (take @plan).finish()
  var source = Source { spans: @spans, current: Span.empty() }, first: Size = 0
  while first < shapes.size {
    var end = first + 1, size = shapes[first].bytes()
    while end < min(shapes.size, first + max_chunks)
        and size + shapes[end].bytes() <= max_page_bytes {
      size += shapes[end].bytes()
      end += 1
    }

    var bytes = List<u8>()
    bytes.reserve_exact(size)
    for shape in shapes[first..end] { source.move_to(edit bytes, shape) }
    emit(page_of(bytes, shapes[first..end]))
    first = end
  }
}

// The characters that are still to be copied are those of `current`, and then those of `spans`.
type Source { spans: [Span], current: Span }

inline fn Source.move_to(edit self, edit bytes: List<u8>, shape: Shape) {
  var left = shape.size
  while left > 0 {
    if @current.size() == 0 { (@current, @spans) = (@spans[0], @spans[1..]) }
    count = min(left, @current.size())
    @current.slice(0, count).append_to(edit bytes, shape.width)
    @current = @current.slice(count, @current.size())
    left -= count
  }
}
