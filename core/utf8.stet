// Converts between UTF-8 and characters. Blocks of ASCII go through vector code.
import ./span { Span }

const block_size = 16

// Appends the text's characters, at four bytes each.
pub simd fn decode(text: Str, edit output: List<u8>) {
  input = text.bytes
  var read_at: Size = 0, write_at = output.size
  output.grow_by(4 * input.size, 0)
  while read_at < input.size {
    end = min(read_at + block_size, input.size)
    if end - read_at == block_size and is_ascii_block(input[read_at..end]) {
      block = input[read_at..read_at + block_size]
      edit widened = output[write_at..write_at + 4 * block_size]
      for k in 0..block_size { widened.store_le32(4 * k, u32(block[k])) }
      read_at += block_size
      write_at += 4 * block_size
      continue
    }

    while read_at < end {
      (code, size) = decode_one(input, read_at)
      output.store_le32(write_at, code)
      read_at += size
      write_at += 4
    }
  }

  output.truncate(write_at)
}

inline fn is_ascii_block(block: [u8]) -> Bool {
  require block.size == block_size

  (block.load_le64(0) | block.load_le64(8)) & 0x8080_8080_8080_8080 == 0
}

// A Str is valid UTF-8, so the first byte is all that has to be tested.
inline fn decode_one(input: [u8], at: Size) -> (u32, Size) {
  lead = u32(input[at])
  if lead < 0x80 { return (lead, 1) }
  second = u32(input[at + 1] & 0x3f)
  if lead < 0xe0 { return (((lead & 0x1f) << 6) | second, 2) }
  third = u32(input[at + 2] & 0x3f)
  if lead < 0xf0 { return (((lead & 0x0f) << 12) | (second << 6) | third, 3) }
  (((lead & 0x07) << 18) | (second << 12) | (third << 6) | u32(input[at + 3] & 0x3f), 4)
}

// Appends the characters to a text. One that isn't a Unicode scalar value is written as U+FFFD, and
// the result is the index of the first such, if there is one.
pub fn encode(span: Span, edit text: Text) -> Size? {
  if span.width == :one and span.bytes.ascii() is some(ascii) {
    text.add(ascii.as_str())
    return none
  }

  var first_invalid: Size? = none
  for index in 0..span.size() {
    if Char.of(span.at(index)) is some(char) {
      text.push_char(char)
    } else {
      text.add("\u{fffd}")
      if first_invalid is none { first_invalid = index }
    }
  }

  first_invalid
}
