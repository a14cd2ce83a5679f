// A run of characters that owns its bytes, and keeps them at the narrowest width that holds them.
import ./span { Span }
import ./width { Width, wider }

pub type Chunk { pub readonly width: Width, bytes: List<u8> }

// A chunk's memory grows and shrinks by this many bytes, so most keystrokes don't allocate, and a
// chunk never has this much to spare.
const growth_step = 64

// Copies the spans into one chunk.
pub fn Chunk.joined(spans: [Span]) -> Chunk {
  var width = Width.one
  for span in spans { width = wider(width, span.narrowest()) }
  Chunk.joined_at(width, spans)
}

fn Chunk.joined_at(width: Width, spans: [Span]) -> Chunk {
  var bytes = List<u8>()
  bytes.reserve_exact(spans.sum(span => Int(span.size())) * width.bytes())
  for span in spans { span.append_to(edit bytes, width) }
  Chunk { width, bytes }
}

pub fn Chunk.span(self) -> Span { Span { width: @width, bytes: @bytes } }

pub fn Chunk.size(self) -> Size { @span().size() }

// Replaces a range of the characters, and widens or narrows the chunk to suit.
pub fn Chunk.splice(edit self, start: Size, end: Size, new: Span) {
  require start <= end <= @size()

  width = @width_after_splice(start, end, new)
  if width != @width {
    self = Chunk.joined_at(width, [@span().slice(0, start), new, @span().slice(end, @size())])
    return
  }

  gap_start = start * width.bytes()
  gap_end = gap_start + new.size() * width.bytes()
  move_tail(edit @bytes, end * width.bytes(), gap_end)
  new.write(edit @bytes[gap_start..gap_end], width)
}

fn Chunk.width_after_splice(self, start: Size, end: Size, new: Span) -> Width {
  added = new.narrowest()
  if added.bytes() >= @width.bytes() { return added }

  // The rest of the chunk only has to be read if one of its widest characters is leaving.
  if @span().slice(start, end).narrowest() != @width { return @width }
  before = @span().slice(0, start).narrowest()
  if before == @width { return @width }
  wider(wider(before, added), @span().slice(end, @size()).narrowest())
}

// Moves the bytes from one offset onward so that they start at another, and resizes the list.
fn move_tail(edit bytes: List<u8>, source: Size, target: Size) {
  old_size = bytes.size
  tail_size = old_size - source
  new_size = target + tail_size
  if target > source {
    bytes.reserve_exact(new_size.round_up(growth_step) - old_size)
    bytes.grow_to(new_size, 0)
    bytes.copy_items(source, target, tail_size)
  } else if target < source {
    bytes.copy_items(source, target, tail_size)
    bytes.truncate(new_size)
    if new_size.round_up(growth_step) < old_size { bytes.shrink_to_fit() }
  }
}
