// Converts UTF-8 to characters, at about the widths that they need.
//
// A Str is valid UTF-8, so a character's first byte is all that has to be tested.
must only panic explicitly

import masks
import cpu/filters
import ./builder { Builder, batch_bytes }
import ./chunk { Chunk }
import ./reach { max_short_size }
import ./rope { Rope }
import ./span { Span }

// The vector loops take this many bytes at a time.
const block_size = 32

// A shorter run of ASCII is decoded along with its neighbors, since it may be merged with them.
const min_ascii_run = 256

// After this many bytes at two bytes a character, it's worth looking for a run of ASCII again.
const stretch_size = 32 * block_size

pub fn decode(text: Str) -> Rope {
  input = text.bytes
  if input.size <= max_short_size and input.is_ascii() {
    return Rope.of_chunk(Chunk.of(Span { width: :one, bytes: input }))
  }

  if input.size <= 4 {
    (code, size) = decode_one(input, 0)
    if size == input.size { return Rope.of_chunk(Chunk.of_code(code)) }
  }

  decode_any(input)
}

simd fn decode_any(input: [u8]) -> Rope {
  proved require is_utf8(input)

  var builder = Builder.new(), rest = input, units = [u16(0); stretch_size + block_size]
  while not rest.is_empty() {
    // Each pass stops between two characters, so none of the reads below runs off the end.
    invariant is_utf8(rest)

    ascii = rest[..ascii_size(rest.first_items(batch_bytes))]
    if ascii.size == batch_bytes {
      builder.add_batch(Span { width: :one, bytes: ascii })
      rest = rest[ascii.size..]
    } else if is_four_byte_lead(rest[0]) {
      stretch = rest[..wide_stretch_size(rest)]
      add_wide(stretch, edit builder)
      rest = rest[stretch.size..]
    } else if ascii.size >= min_ascii_run
        or ascii.size == rest.size
        or is_four_byte_lead(rest[ascii.size]) {
      builder.add_at_own_width(Span { width: :one, bytes: ascii })
      rest = rest[ascii.size..]
    } else {
      (used, count) = decode_stretch(rest, edit units)
      builder.add_units(units[..count])
      rest = rest[used..]
    }
  }

  builder.finish()
}

// Returns how many bytes at the start are ASCII.
inline fn ascii_size(input: [u8]) -> Size {
  claim result <= input.size and every i in 0..result { input[i] < 0x80 }

  var at: Size = 0
  while at + 64 <= input.size {
    block = input[at..at + 64]
    others = masks.bitmask_x64(k => block[k] >= 0x80)
    if others != 0 { return at + masks.first_set_bit(others) }
    at += 64
  }

  while at < input.size and input[at] < 0x80 { at += 1 }
  at
}

// Decodes about `stretch_size` bytes, or up to a character that needs four. Returns how many bytes
// it used, and how many characters they made.
inline fn decode_stretch(
  input: [u8],
  edit units: [u16; stretch_size + block_size],
) -> (Size, Size) {
  proved require is_utf8(input)
  claim is_between_characters(input, result.0) and result.1 <= units.size

  var at: Size = 0, count = 0
  while at < stretch_size and at + block_size + 2 <= input.size {
    invariant 0 <= count <= at <= min(stretch_size, input.size) and at % block_size == 0

    // Each byte is decoded as if it started a character, and those that don't are then dropped.
    block = input[at..at + block_size + 2]
    var row = [u16(0); block_size]
    for k in 0..block_size {
      lead = u16(block[k])
      pair = ((lead & 0x1f) << 6) | (u16(block[k + 1]) & 0x3f)
      triple = (pair <<% 6) | (u16(block[k + 2]) & 0x3f)
      row[k] = if lead < 0x80 { lead } else if lead < 0xe0 { pair } else { triple }
    }

    leads = u64(masks.bitmask_x32(k => not is_continuation(block[k])))
    wide = masks.bitmask_x32(k => is_four_byte_lead(block[k]))
    if wide != 0 {
      stop = masks.first_set_bit(wide)
      before = leads & ((u64(1) << stop) - 1)
      return (at + stop, filters.append_selected_u16(row, before, edit units, count))
    }

    count = filters.append_selected_u16(row, leads, edit units, count)
    at += block_size
  }

  // The last block may have ended inside a character.
  while at < input.size and is_continuation(input[at]) { at += 1 }
  while at < min(stretch_size, input.size) and not is_four_byte_lead(input[at]) {
    (code, size) = decode_one(input, at)
    units[count] = u16(code)
    count += 1
    at += size
  }

  (at, count)
}

// Given a character that needs four bytes, returns the end of the last that follows it closely.
inline fn wide_stretch_size(input: [u8]) -> Size {
  proved require is_utf8(input), input.size > 0, is_four_byte_lead(input[0])
  claim result > 0 and is_between_characters(input, result)

  var end: Size = 4
  while end < stretch_size and end + block_size <= input.size {
    block = input[end..end + block_size]
    wide = masks.bitmask_x32(k => is_four_byte_lead(block[k]))
    if wide == 0 { break }
    prove is_four_byte_lead(input[end + wide.bit_width() - 1])
    proof character_is_whole(input, end + wide.bit_width() - 1)
    end += wide.bit_width() + 3
  }

  end
}

fn add_wide(input: [u8], edit builder: Builder) {
  proved require is_utf8(input)

  var at: Size = 0
  while at < input.size {
    (code, size) = decode_one(input, at)
    builder.add_code(code)
    at += size
  }
}

inline fn decode_one(input: [u8], at: Size) -> (u32, Size) {
  proved require is_utf8(input), at < input.size, is_between_characters(input, at)
  claim result.1 == utf8_width(input[at]) and is_between_characters(input, at + result.1)
  claim result.1 == 4 or result.0 <= 0xffff

  lead = u32(input[at])
  if lead < 0x80 { return (lead, 1) }
  second = u32(input[at + 1] & 0x3f)
  if lead < 0xe0 { return (((lead & 0x1f) << 6) | second, 2) }
  third = u32(input[at + 2] & 0x3f)
  if lead < 0xf0 { return (((lead & 0x0f) << 12) | (second << 6) | third, 3) }
  (((lead & 0x07) << 18) | (second << 12) | (third << 6) | u32(input[at + 3] & 0x3f), 4)
}

inline fn is_continuation(byte: u8) -> Bool { byte & 0xc0 == 0x80 }

inline fn is_four_byte_lead(byte: u8) -> Bool { byte >= 0xf0 }

spec fn is_between_characters(input: [u8], at: Int) -> Bool {
  0 <= at <= input.size and not is_continuation_byte(input, at)
}

proof fn character_is_whole(input: [u8], at: Int) {
  require is_utf8(input), at < input.size, is_between_characters(input, at)
  claim is_between_characters(input, at + utf8_width(input[at]))
}
