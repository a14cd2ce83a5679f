// Finds where text changes from needing one width to needing another.
import masks
import ./span { Span, load }
import ./width { Width }

const block_size = 32

// Returns the width that a span's first character needs, and the size of the run that it starts.
//
// A run has no wider character, and ends with one that needs its width. Between those it may have
// gaps of narrower ones, each of which takes at most `max_gap_bytes` and two more blocks.
pub inline fn first_run(span: Span, max_gap_bytes: Size) -> (Width, Size) {
  match span.width {
    :one => (:one, span.bytes.size)
    :two => run_at_start<2>(span.bytes, max_gap_bytes)
    :four => run_at_start<4>(span.bytes, max_gap_bytes)
  }
}

simd fn run_at_start<unit>(bytes: [u8], max_gap_bytes: Size) -> (Width, Size) {
  size = bytes.size / unit
  width = Width.of(load<unit>(bytes, 0))
  (low, high, max_gap) = (width.min_code(), width.max_code(), width.characters_in(max_gap_bytes))
  var end = 0, seen = 0
  while seen < size and seen - end <= max_gap {
    (needing, wider) = sort_block<unit>(bytes, seen, low, high)

    // This keeps the bits below the first wider character's, and all of them if there's none.
    in_run = needing & (wider -% 1) & ~wider
    end = max(end, (seen + in_run.bit_width()) * Int(in_run != 0))
    if wider != 0 { break }
    seen += block_size
  }

  (width, end)
}

// Returns a bit for each character of a block that's at least `low`, and for each that's above
// `high`.
inline fn sort_block<unit>(bytes: [u8], start: Int, low: u32, high: u32) -> (u32, u32) {
  size = bytes.size / unit
  if size < block_size {
    var needing = u32(0), wider = u32(0)
    for k in 0..size {
      needing |= u32(load<unit>(bytes, k) >= low) << k
      wider |= u32(load<unit>(bytes, k) > high) << k
    }

    return (needing, wider)
  }

  // The last block overlaps the one before it, and drops the bits that they share.
  first = min(start, size - block_size)
  block = bytes[first * unit..(first + block_size) * unit]
  needing = masks.bitmask_x32(k => is_at_least<unit>(block, k, low))
  fitting = masks.bitmask_x32(k => is_at_most<unit>(block, k, high))
  (needing >> (start - first), ~fitting >> (start - first))
}

// These compare at the stored width, which fits the most characters in a vector. It holds the
// limit, since no character needs more than it's stored at.
inline fn is_at_least<unit>(bytes: [u8], index: Size, limit: u32) -> Bool {
  if unit == 2 {
    bytes.load_le16(2 * index) >= u16.wrap(limit)
  } else {
    bytes.load_le32(4 * index) >= limit
  }
}

inline fn is_at_most<unit>(bytes: [u8], index: Size, limit: u32) -> Bool {
  if unit == 2 {
    bytes.load_le16(2 * index) <= u16.wrap(limit)
  } else {
    bytes.load_le32(4 * index) <= limit
  }
}
