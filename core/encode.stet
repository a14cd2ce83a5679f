// Converts characters to UTF-8.
//
// The vector code gives each character a slot of two or four bytes, and then drops those that it
// didn't need. Only a slot's first byte can be a zero that's needed.
must only panic explicitly

import masks
import cpu/filters
import ./span { Span, load }

const block_size = 32

// Encodes chunks one after another. One that isn't ASCII goes through `scratch`.
pub type Encoder { text: Text, scratch: List<u8> }

pub fn Encoder.new(expected_bytes: Size) -> Encoder {
  var text = ""
  text.reserve(expected_bytes)
  Encoder { text, scratch: [] }
}

pub fn Encoder.finish(take self) -> Text { @text }

// Appends a chunk's characters. One that isn't a Unicode scalar value is written as U+FFFD, and the
// result is the index of the first such, if there is one.
pub fn Encoder.add(edit self, span: Span) -> Size? {
  claim if result is some(index) { index < span.size() }

  if span.width == :one and span.bytes.ascii() is some(ascii) {
    @text.add(ascii.as_str())
    return none
  }

  if span.size() >= block_size {
    // The last block is written whole, and each byte of a chunk makes at most two of UTF-8.
    @scratch.grow_to(2 * span.bytes.size + 8 * block_size, 0)
    size = match span.width {
      :one => encode_blocks<1>(span.bytes, edit @scratch)
      :two => encode_blocks<2>(span.bytes, edit @scratch)
      :four => encode_blocks<4>(span.bytes, edit @scratch)
    }

    if @scratch[..size].utf8() is some(text) {
      @text.add(text)
      return none
    }
  }

  encode_each(span, edit @text)
}

fn encode_each(span: Span, edit text: Text) -> Size? {
  claim if result is some(index) { index < span.size() }

  var first_invalid: Size? = none
  for index in 0..span.size() {
    if Char.of(span.at(index)) is some(char) {
      text.push_char(char)
    } else {
      text.add("\u{fffd}")
      if first_invalid is none { first_invalid = index }
    }
  }

  first_invalid
}

// Returns how many bytes it wrote. They're only valid UTF-8 if each character is a scalar value.
simd fn encode_blocks<unit>(bytes: [u8], edit output: [u8]) -> Int {
  require bytes.size >= block_size * unit
  proved require output.size >= 2 * bytes.size + 8 * block_size
  claim 0 <= result <= output.size

  size = bytes.size / unit
  var written = 0, done: Size = 0
  while done < size {
    // The last block overlaps the one before it, and skips the characters that they share.
    start = min(done, size - block_size)
    block = bytes[start * unit..(start + block_size) * unit]
    written = encode_block<unit>(block, done - start, edit output, written)
    done += block_size
  }

  written
}

inline fn encode_block<unit>(block: [u8], skipped: Size, edit output: [u8], at: Int) -> Int {
  require block.size == block_size * unit, skipped < block_size
  proved require 0 <= at <= output.size - 4 * block_size
  claim at <= result <= at + 2 * unit * block_size

  var slots = [u8(0); 64]
  if unit == 1 or masks.bitmask_x32(k => load<unit>(block, k) >= 0x800) == 0 {
    for k in 0..block_size {
      slots.store_le16(2 * k, short_slot(u16.wrap(load<unit>(block, k))))
    }

    needed = masks.bitmask_x64(k => slots[k] != 0) | 0x5555_5555_5555_5555
    return filters.append_selected_u8(
      slots,
      needed & (u64.max_value() <<% (2 * skipped)),
      edit output,
      at,
    )
  }

  var end = at
  for half in 0..2 {
    if skipped >= 16 * (half + 1) { continue }
    for k in 0..16 {
      slots.store_le32(4 * k, long_slot<unit>(load<unit>(block, 16 * half + k)))
    }

    needed = masks.bitmask_x64(k => slots[k] != 0) | 0x1111_1111_1111_1111
    fresh = u64.max_value() <<% (4 * max(skipped - 16 * half, 0))
    end = filters.append_selected_u8(slots, needed & fresh, edit output, end)
  }

  end
}

// Returns the UTF-8 for a character below U+0800, with its first byte lowest.
inline fn short_slot(code: u16) -> u16 {
  if code < 0x80 { code } else { 0x80c0 | (code >> 6) | ((code & 0x3f) << 8) }
}

// Returns the UTF-8 for a character, with its first byte lowest.
inline fn long_slot<unit>(code: u32) -> u32 {
  (low, middle, high) = (code & 0x3f, (code >> 6) & 0x3f, (code >> 12) & 0x3f)
  two = 0x80c0 | middle | (low << 8)
  three = 0x80_80e0 | high | (middle << 8) | (low << 16)

  // A number that's too large for four bytes gets a first byte that UTF-8 never has.
  four = 0x8080_80f0 | min(code >> 18, 0xf) | (high << 8) | (middle << 16) | (low << 24)
  wide = if unit < 4 or code < 0x1_0000 { three } else { four }
  if code < 0x80 { code } else if code < 0x800 { two } else { wide }
}
