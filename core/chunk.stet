// A run of characters that owns its bytes, and keeps them at the narrowest width that holds them.
must only panic explicitly

import ./lists { spliced }
import ./span { Span, code_at, codes_in, store }
import ./width { Width, wider }

pub type Chunk { pub readonly width: Width, bytes: List<u8> }
  claim @bytes.size % @width.bytes() == 0
  claim @width.is_narrowest_for(codes_in(@bytes, @width))

pub spec fn Chunk.codes(self) -> [u32] { codes_in(@bytes, @width) }

// A chunk's memory grows and shrinks by this many bytes, so most keystrokes don't allocate, and a
// chunk never has this much to spare.
const growth_step = 64

pub fn Chunk.empty() -> Chunk { Chunk { width: :one, bytes: [] } }

pub inline fn Chunk.of_code(code: u32) -> Chunk {
  claim result.codes() == [code]

  width = Width.of(code)
  var bytes = List<u8>()
  bytes.put_le32(code)
  bytes.truncate(width.bytes())
  Chunk { width, bytes }
}

// Copies a span into a chunk.
pub fn Chunk.of(span: Span) -> Chunk {
  claim result.codes() == span.codes() and result.width.bytes() <= span.width.bytes()

  width = span.narrowest()
  var bytes = List<u8>()
  bytes.reserve_exact(span.size() * width.bytes())
  span.append_to(edit bytes, width)
  Chunk { width, bytes }
}

pub fn Chunk.span(self) -> Span { Span { width: @width, bytes: @bytes } }

pub fn Chunk.into_bytes(take self) -> List<u8> { @bytes }

pub inline fn Chunk.size(self) -> Size { @width.characters_in(@bytes.size) }

// Inserts a character that the chunk's width holds.
pub inline fn Chunk.insert(edit self, index: Int, code: u32) {
  require code <= @width.max_code()
  proved require 0 <= index <= @size()
  claim @width == old @width and @codes() == spliced((old self).codes(), index, index, [code])

  match @width {
    :one => insert_code<1>(edit @bytes, index, code)
    :two => insert_code<2>(edit @bytes, index, code)
    :four => insert_code<4>(edit @bytes, index, code)
  }
}

inline fn insert_code<unit>(edit bytes: List<u8>, index: Int, code: u32) {
  proved require bytes.size % unit == 0, 0 <= index <= bytes.size / unit, code < 1 << (8 * unit)
  claim is_inserted(bytes, old bytes, unit, index, code)

  old_size = bytes.size
  bytes.reserve_exact(growth_step - old_size % growth_step)
  if unit == 1 {
    bytes.push(u8.wrap(code))
  } else if unit == 2 {
    bytes.put_le16(u16.wrap(code))
  } else {
    bytes.put_le32(code)
  }

  if index * unit != old_size {
    bytes.copy_items(index * unit, (index + 1) * unit, old_size - index * unit)
    store<unit>(edit bytes, index, code)
  }
}

// Replaces a range of the characters, and widens or narrows the chunk to suit.
pub fn Chunk.splice(edit self, start: Size, end: Size, new: Span) {
  require start <= end <= @size()
  claim @codes() == spliced((old self).codes(), start, end, new.codes())
  claim @width.bytes() <= max((old @width).bytes(), new.width.bytes())

  width = width_after_splice(@span(), start, end, new)
  if width == @width {
    splice_in_place(edit @bytes, width, start, end, new)
  } else {
    self = Chunk { width, bytes: spliced_copy(@span(), width, start, end, new) }
  }
}

fn splice_in_place(edit bytes: List<u8>, width: Width, start: Size, end: Size, new: Span) {
  proved require bytes.size % width.bytes() == 0,
    start <= end <= bytes.size / width.bytes(),
    width.holds_all(new.codes())
  claim bytes.size % width.bytes() == 0
  claim codes_in(bytes, width) == spliced(codes_in(old bytes, width), start, end, new.codes())

  gap_start = start * width.bytes()
  gap_end = gap_start + new.size() * width.bytes()
  move_tail(edit bytes, end * width.bytes(), gap_end)
  new.write(edit bytes[gap_start..gap_end], width)
}

fn spliced_copy(span: Span, width: Width, start: Size, end: Size, new: Span) -> List<u8> {
  proved require start <= end <= span.size(),
    width.holds_all(spliced(span.codes(), start, end, new.codes()))
  claim result.size % width.bytes() == 0
  claim codes_in(result, width) == spliced(span.codes(), start, end, new.codes())

  var bytes = List<u8>()
  bytes.reserve_exact((span.size() - (end - start) + new.size()) * width.bytes())
  span.slice(0, start).append_to(edit bytes, width)
  new.append_to(edit bytes, width)
  span.slice(end, span.size()).append_to(edit bytes, width)
  bytes
}

fn width_after_splice(span: Span, start: Size, end: Size, new: Span) -> Width {
  proved require start <= end <= span.size(), span.width.is_needed_in(span.codes())
  claim result.is_narrowest_for(spliced(span.codes(), start, end, new.codes()))
  claim result.bytes() <= max(span.width.bytes(), new.width.bytes())

  added = new.narrowest()
  if added.bytes() >= span.width.bytes() { return added }

  // The rest of the chunk only has to be read if one of its widest characters is leaving.
  if span.slice(start, end).narrowest() != span.width { return span.width }
  before = span.slice(0, start).narrowest()
  if before == span.width { return span.width }
  wider(wider(before, added), span.slice(end, span.size()).narrowest())
}

// Moves the bytes from one offset onward so that they start at another, and resizes the list.
fn move_tail(edit bytes: List<u8>, source: Size, target: Size) {
  proved require source <= bytes.size
  claim bytes.size == target + old bytes.size - source
  claim every i in 0..min(source, target) { bytes[i] == (old bytes)[i] }
  claim every i in target..bytes.size { bytes[i] == (old bytes)[i - target + source] }

  old_size = bytes.size
  tail_size = old_size - source
  new_size = target + tail_size
  if target > source {
    bytes.reserve_exact(new_size.round_up(growth_step) - old_size)
    bytes.grow_to(new_size, 0)
    bytes.copy_items(source, target, tail_size)
  } else if target < source {
    bytes.copy_items(source, target, tail_size)
    bytes.truncate(new_size)
    if new_size.round_up(growth_step) < old_size { bytes.shrink_to_fit() }
  }
}

// Whether `after` has the characters of `before`, with one more at an index.
spec fn is_inserted(after: [u8], before: [u8], unit: Int, index: Int, code: Int) -> Bool {
  after.size == before.size + unit
    and 0 <= index <= before.size / unit
    and (every i in 0..index { code_at(after, unit, i) == code_at(before, unit, i) })
    and code_at(after, unit, index) == code
    and every i in index..before.size / unit {
      code_at(after, unit, i + 1) == code_at(before, unit, i)
    }
}
