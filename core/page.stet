// A few neighboring chunks, stored one after another in one block of memory.
//
// Text with scattered wide characters has many small chunks. Pages save each of them from needing
// its own allocations and its own place in the tree.
must only panic explicitly

import masks
import ./chunk { Chunk }
import ./cursor { Cursor }
import ./layout { Cutting, Plan, Shape, first_of_layout, lays_out, max_chunk_bytes }
import ./lists { has_at }
import ./reach { has_narrow_end }
import ./span { Span, codes_in, codes_of_joined_bytes, codes_of_spans }
import ./tally { Tally, tallies_add_up }
import ./width { Width }

// With this many, a page's fields and its reference count fill one cache line.
const max_chunks = 7

// Larger pages make the tree smaller, but an edit copies a whole one.
const max_page_bytes = 2 * max_chunk_bytes

// For each chunk, `starts` has the position of its first character. `places` has four times the
// offset of its first byte, plus its width's number. The entries after those mark the page's end.
pub type Page {
  bytes: List<u8>,
  starts: [u16; max_chunks + 1],
  places: [u16; max_chunks + 1],
  pub readonly codes: ProofOnly<List<u32>>,
}
  claim @starts[0] == 0 and @starts[max_chunks] == @codes.size > 0
  claim every j in 0..=max_chunks {
    every i in 0..j { @starts[i] <= @starts[j] }
  }
  // The chunks that aren't in use come last.
  claim every k in 0..max_chunks { @starts[k] < @starts[k + 1] or @starts[k] == @codes.size }
  // Every chunk has its part of the characters, at the narrowest width that holds them.
  claim every k in 0..max_chunks {
    stores(@bytes, @places[k], @places[k + 1], @codes[@starts[k]..@starts[k + 1]])
  }

// Whether the bytes between two places are a chunk of these characters, or there are none of
// either.
spec fn stores(bytes: [u8], place: Int, next: Int, codes: [u32]) -> Bool {
  width: Width = if place % 4 == 0 { :one } else if place % 4 == 1 { :two } else { :four }
  0 <= place / 4 <= next / 4 <= bytes.size
    and next / 4 - place / 4 == codes.size * width.bytes() <= max_chunk_bytes
    and codes_in(bytes[place / 4..next / 4], width) == codes
    and width.is_narrowest_for(codes)
}

// Whether a chunk starts or ends at a position.
pub spec fn Page.is_cut(self, position: Int) -> Bool {
  any k in 0..=max_chunks { @starts[k] == position }
}

// Whether a range is exactly one of the chunks.
pub spec fn Page.is_chunk(self, start: Int, end: Int) -> Bool {
  @is_cut(start) and @is_cut(end) and every p in start + 1..end { not @is_cut(p) }
}

// A chunk's characters, and the position of the first.
pub data Located { start: Size, span: Span }

pub fn Located.end(self) -> Size {
  proved require @start + @span.size() <= 1 << 56

  @start + @span.size()
}

// Whether this is a chunk of the characters, at its narrowest, that has a position in it.
pub spec fn Located.is_around(self, position: Int, codes: [u32]) -> Bool {
  @start <= position < @start + @span.size()
    and has_at(codes, @start, @span.codes())
    and is_valid_chunk(@span)
}

// Whether a span can be stored as a chunk: it isn't empty or too large, and is at its narrowest.
pub spec fn is_valid_chunk(span: Span) -> Bool {
  0 < span.bytes.size <= max_chunk_bytes and span.width.is_narrowest_for(span.codes())
}

pub fn Page.of_chunk(take chunk: Chunk) -> Page {
  proved require 0 < chunk.span().bytes.size <= max_chunk_bytes
  claim result.codes == chunk.codes()

  shape = Shape.of(chunk.span())
  spec codes = chunk.codes()
  page_of(chunk.into_bytes(), [shape], proof_only(codes))
}

fn page_of(take bytes: List<u8>, shapes: [Shape], take codes: ProofOnly<List<u32>>) -> Page {
  require shapes.size <= max_chunks
  proved require shapes.size > 0, bytes.size <= max_page_bytes, packs(bytes, shapes, codes)
  claim result.codes == codes

  proof totals_of_packed(bytes, shapes, codes)
  var starts = [u16(shapes.sum(shape => shape.size)); max_chunks + 1]
  var places = [u16(4 * bytes.size); max_chunks + 1], start = 0, offset = 0
  for index, shape in shapes {
    invariant start == size_of(shapes[..index]) and offset == bytes_of(shapes[..index])
    invariant every k in 0..=max_chunks {
      starts[k] == if k < index { size_of(shapes[..k]) } else { codes.size }
    }

    invariant every k in 0..=max_chunks {
      places[k]
        == if k < index { 4 * bytes_of(shapes[..k]) + Int(shapes[k].width) } else { 4 * bytes.size }
    }

    proof chunk_of_packed(bytes, shapes, codes, index)
    starts[index] = u16(start)
    places[index] = u16(4 * offset + Int(shape.width))
    start += shape.size
    offset += shape.bytes()
  }

  prove every k in 0..max_chunks {
    starts[k] <= starts[k + 1] <= codes.size
      and (starts[k] < starts[k + 1] or starts[k] == codes.size)
      and stores(bytes, places[k], places[k + 1], codes[starts[k]..starts[k + 1]])
  } by {
    if k < shapes.size {
      chunk_of_packed(bytes, shapes, codes, k)
      prove starts[k + 1] == size_of(shapes[..k + 1])
        and places[k + 1] / 4 == bytes_of(shapes[..k + 1])
      prove starts[k] == size_of(shapes[..k])
        and places[k] / 4 == bytes_of(shapes[..k])
        and places[k] % 4 == Int(shapes[k].width)
    }
  }

  Page { bytes, starts, places, codes }
}

pub fn Page.size(self) -> Size {
  claim result == @codes.size > 0 and @is_cut(0) and @is_cut(result)

  @starts[max_chunks]
}

pub fn Page.has_one_chunk(self) -> Bool {
  claim if result { @is_chunk(0, @codes.size) }

  @starts[1] == @size()
}

// Finds the chunk that holds a character.
pub inline fn Page.locate(self, position: Int) -> Located {
  proved require 0 <= position < @codes.size
  claim result.is_around(position, @codes)
    and @is_chunk(result.start, result.start + result.span.size())

  index = @index_at(position)
  Located { start: @starts[index], span: @span(index) }
}

pub inline fn Page.at(self, position: Int) -> u32 {
  proved require 0 <= position < @codes.size
  claim result == @codes[position]

  index = @index_at(position)
  (first, offset) = (Int(@places[index] / 4), position - @starts[index])
  prove @codes[position] == @span(index).codes()[offset]
  match @width(index) {
    :one => u32(@bytes[first + offset])
    :two => u32(@bytes.load_le16(first + 2 * offset))
    :four => @bytes.load_le32(first + 4 * offset)
  }
}

// As much of one chunk as is in a range, and the position at which that starts.
pub data Piece { start: Size, span: Span, is_all_of_chunk: Bool }

// Yields a range of a page, a chunk at a time. The next starts at `position`, in chunk `index`.
pub type Pieces {
  pub readonly page: read Page,
  pub readonly position: Size,
  pub readonly end: Size,
  index: Size,
}
  claim @position <= @end <= @page.codes.size
  claim if @position < @end {
    @index < max_chunks and @page.starts[@index] <= @position < @page.starts[@index + 1]
  }

pub inline fn Page.pieces(self, start: Size, end: Size) -> Pieces {
  proved require start <= end <= @codes.size
  claim identical(result.page, self) and result.position == start and result.end == end

  Pieces {
    page: self,
    position: start,
    end,
    index: if 0 < start < end { @index_at(start) } else { 0 },
  }
}

pub Pieces is Iterator {
  inline fn next(edit self) -> Piece? {
    claim identical(@page, old @page) and @end == old @end
    claim if result is some(piece) {
      old @position == piece.start < @position
        and piece.span.codes() == @page.codes[piece.start..@position]
        and piece.is_all_of_chunk == (@page.is_cut(piece.start) and @page.is_cut(@position))
        and (not piece.is_all_of_chunk or is_valid_chunk(piece.span))
    } else {
      old @position == @position == @end
    }

    start = @position
    if start >= @end { return none }
    chunk = @page.span(@index)
    (first, last) = (@page.starts[@index], @page.starts[@index + 1])
    (@position, @index) = (min(@end, last), @index + 1)
    if start == first and @position == last {
      return Piece { start, span: chunk, is_all_of_chunk: true }
    }

    Piece { start, span: chunk.slice(start - first, @position - first), is_all_of_chunk: false }
  }
}

// Reads all of the characters, so the tree keeps the answer.
pub fn Page.tally(self) -> Tally {
  claim result.counts(@codes, @codes.size)

  var tally = Tally {}
  for index in 0..max_chunks {
    // The tally so far is of the chunks before this one. Those that aren't in use are empty.
    invariant tally.counts(@codes, @starts[index])

    if @starts[index] == @starts[index + 1] { continue }
    span = @span(index)
    next = Tally.of(span)
    proof tallies_add_up(@codes, @starts[index], span.codes(), tally, next)
    tally = tally.then(next)
  }

  tally
}

// Moves a cursor through a range, and returns whether it got to the end.
pub fn Page.advance(self, edit cursor: Cursor, start: Size, end: Size) -> Bool {
  proved require start <= end <= @codes.size, cursor.is_at(@codes[start..end])
  claim cursor.has_advanced(old cursor, end - start, result)

  for piece in @pieces(start, end) {
    invariant cursor.has_advanced(old cursor, _rest.position - start, true)

    if not cursor.pass(piece.span) { return false }
  }

  true
}

pub inline fn Page.prefetch_fields(self) { @starts.prefetch(0) }

// The processor fetches the rest by itself, once the first are being read in order.
pub inline fn Page.prefetch_characters(self) {
  for offset in 0..min(@bytes.size, 512) by 64 { @bytes.prefetch(offset) }
}

pub inline fn Page.first_shape(self) -> Shape { @shape(0) }

pub inline fn Page.last_shape(self) -> Shape { @shape(@index_at(@size() - 1)) }

inline fn Page.index_at(self, position: Int) -> Size {
  require 0 <= position < @size()
  claim result < max_chunks and @starts[result] <= position < @starts[result + 1]

  sought = u16(position)
  masks.first_set_bit(masks.bitmask_x16(k => k < 8 and @starts[k % 8] > sought)) - 1
}

inline fn Page.shape(self, index: Size) -> Shape {
  proved require index < max_chunks

  Shape { width: @width(index), size: @starts[index + 1] - @starts[index] }
}

inline fn Page.span(self, index: Size) -> Span {
  proved require index < max_chunks
  claim result.codes() == @codes[@starts[index]..@starts[index + 1]]
  claim result.bytes.size <= max_chunk_bytes and result.width.is_narrowest_for(result.codes())

  Span { width: @width(index), bytes: @bytes[@places[index] / 4..@places[index + 1] / 4] }
}

inline fn Page.width(self, index: Size) -> Width {
  proved require index < max_chunks

  number = @places[index] % 4
  if number == 0 { :one } else if number == 1 { :two } else { :four }
}

// Collects characters, and then copies them into pages of well laid out chunks.
pub type Packer { spans: List<Span> = [], plan: Plan = Plan.new() }
  claim @plan.codes == codes_of_spans(@spans)

pub spec fn Packer.codes(self) -> [u32] { @plan.codes }

pub fn Packer.new() -> Packer {
  claim result.codes() == []

  Packer {}
}

// Adds any characters to be cut afresh, or else one chunk as it is.
pub inline fn Packer.add_span(edit self, take span: Span, cutting: Cutting) {
  proved require cutting is :afresh or is_valid_chunk(span)
  claim @codes() == (old self).codes() + span.codes()

  if span.bytes.is_empty() { return }
  match cutting {
    :afresh => @plan.add_afresh(span)
    :uncut => @plan.add_uncut(Shape.of(span), proof_only(span.codes()))
  }

  @spans.push(span)
}

// Adds any range of a page to be cut afresh, or else some whole chunks as they are. A whole chunk
// with no narrow end never needs cutting, so it isn't read.
//
// This is `inline`, and calls `add_span` in two places, so that the tests of `cutting` compile
// away.
pub inline fn Packer.add_range(edit self, page: Page, start: Size, end: Size, cutting: Cutting) {
  from page
  proved require start <= end <= page.codes.size
  proved require cutting is :afresh or (page.is_cut(start) and page.is_cut(end))
  claim @codes() == (old self).codes() + page.codes[start..end]

  for piece in page.pieces(start, end) {
    invariant start <= _rest.position and (cutting is :afresh or page.is_cut(_rest.position))
    invariant @codes() == (old self).codes() + page.codes[start.._rest.position]

    needs_cutting = cutting is :afresh and (not piece.is_all_of_chunk or has_narrow_end(piece.span))
    if needs_cutting { @add_span(piece.span, :afresh) } else { @add_span(piece.span, :uncut) }
  }
}

// Returns the pages, which are made one at a time.
pub fn Packer.finish(take self) -> Pages {
  claim result.codes() == @codes()

  Packer { spans, plan } = take self
  Pages {
    shapes: plan.finish(),
    first: 0,
    source: Source { spans, next: 0, current: Span.empty() },
  }
}

// The pages that are still to be made, which are those for the shapes from `first` on.
pub type Pages { shapes: List<Shape>, first: Size, source: Source }
  claim @first <= @shapes.size and lays_out(@shapes[@first..], @source.codes())

pub spec fn Pages.codes(self) -> [u32] { @source.codes() }

pub inline fn Pages.next(edit self) -> Page? {
  claim if result is some(page) {
    (old self).codes() == page.codes + @codes()
  } else {
    (old self).codes() == []
  }

  first = @first
  if first == @shapes.size { return none }
  proof first_of_layout(@shapes[first..], @source.codes())
  var end = first + 1, size = @shapes[first].bytes()
  while end < min(@shapes.size, first + max_chunks)
      and size + @shapes[end].bytes() <= max_page_bytes {
    invariant size == bytes_of(@shapes[first..end]) <= max_page_bytes

    size += @shapes[end].bytes()
    end += 1
  }

  var bytes = List<u8>()
  spec var codes: [u32] = []
  bytes.reserve_exact(size)
  for index in first..end {
    invariant packs(bytes, @shapes[first..index], codes)
      and (old self).codes() == codes + @source.codes()

    proof first_of_layout(@shapes[index..], @source.codes())
    spec more = @source.codes()[..@shapes[index].size]
    @source.move_to(edit bytes, @shapes[index])
    spec codes = codes + more
  }

  @first = end
  proof totals_of_packed(bytes, @shapes[first..end], codes)
  page_of(bytes, @shapes[first..end], proof_only(codes))
}

// The characters that are still to be copied are those of `current`, and then those of the spans
// from `next` on.
type Source { spans: List<Span>, next: Size, current: Span }
  claim @next <= @spans.size

spec fn Source.codes(self) -> [u32] { @current.codes() + codes_of_spans(@spans[@next..]) }

inline fn Source.move_to(edit self, edit bytes: List<u8>, shape: Shape) {
  spec all = (old self).codes()
  proved require shape.size <= all.size and shape.suits(all[..shape.size])
  claim bytes.size == old bytes.size + shape.bytes() and bytes[..old bytes.size] == old bytes
  claim codes_in(bytes[old bytes.size..], shape.width) == all[..shape.size]
  claim @codes() == all[shape.size..]

  var left = shape.size
  while left > 0 {
    spec moved = shape.size - left

    invariant moved >= 0 and @codes() == all[moved..]
    invariant codes_in(bytes[old bytes.size..], shape.width) == all[..moved]

    if @current.size() == 0 {
      prove @next < @spans.size and @spans[@next..] == [@spans[@next]] + @spans[@next + 1..]
      (@current, @next) = (@spans[@next], @next + 1)
    }

    prove @codes() == all[moved..]
    count = min(left, @current.size())
    prove @current.codes()[..count] == all[..shape.size][moved..moved + count]
    spec before = bytes
    @current.slice(0, count).append_to(edit bytes, shape.width)
    proof codes_of_joined_bytes(before[old bytes.size..], bytes[before.size..], shape.width)
    @current = @current.slice(count, @current.size())
    left -= count
  }
}

// Whether the bytes are the characters, in chunks of these shapes that suit them.
spec fn packs(bytes: [u8], shapes: [Shape], codes: [u32]) -> Bool {
  decreases shapes.size

  last = shapes.last() else return bytes.size == 0 and codes.size == 0
  (offset, start) = (bytes.size - last.size * last.width.bytes(), codes.size - last.size)
  offset >= 0
    and start >= 0
    and last.suits(codes[start..])
    and codes_in(bytes[offset..], last.width) == codes[start..]
    and packs(bytes[..offset], shapes[..shapes.size - 1], codes[..start])
}

spec fn size_of(shapes: [Shape]) -> Int { shapes.sum(shape => shape.size) }

spec fn bytes_of(shapes: [Shape]) -> Int { shapes.sum(shape => shape.size * shape.width.bytes()) }

proof fn totals_of_packed(bytes: [u8], shapes: [Shape], codes: [u32]) {
  require packs(bytes, shapes, codes)
  decreases shapes.size
  claim size_of(shapes) == codes.size and bytes_of(shapes) == bytes.size
  claim shapes.size <= codes.size <= bytes.size

  if shapes.last() is some(last) {
    totals_of_packed(
      bytes[..bytes.size - last.size * last.width.bytes()],
      shapes[..shapes.size - 1],
      codes[..codes.size - last.size],
    )
  }
}

proof fn chunk_of_packed(bytes: [u8], shapes: [Shape], codes: [u32], k: Int) {
  spec (start, end) = (size_of(shapes[..k]), size_of(shapes[..k + 1]))
  spec (first, last) = (bytes_of(shapes[..k]), bytes_of(shapes[..k + 1]))

  require packs(bytes, shapes, codes), 0 <= k < shapes.size
  decreases shapes.size

  claim 0 <= start and end == start + shapes[k].size <= codes.size
  claim 0 <= first and last == first + shapes[k].size * shapes[k].width.bytes() <= bytes.size
  claim shapes[k].suits(codes[start..end])
    and codes_in(bytes[first..last], shapes[k].width) == codes[start..end]

  final = shapes[shapes.size - 1]
  fewer_bytes = bytes[..bytes.size - final.size * final.width.bytes()]
  (fewer_shapes, fewer_codes) = (shapes[..shapes.size - 1], codes[..codes.size - final.size])
  if k == shapes.size - 1 {
    totals_of_packed(fewer_bytes, fewer_shapes, fewer_codes)
  } else {
    chunk_of_packed(fewer_bytes, fewer_shapes, fewer_codes, k)
  }
}
