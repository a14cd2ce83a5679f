// Finds where text changes from needing one width to needing another.
must only panic explicitly

import masks
import ./span { Span, code_at, is_at_least, is_at_most, load }
import ./width { Width }

pub const block_size = 32

// Returns the width that a span's first character needs, and the size of the run that it starts.
//
// A run has no wider character, and ends with one that needs its width. Between those it may have
// gaps of narrower ones, each of which takes at most `max_gap_bytes` and one more block.
pub inline fn first_run(span: Span, max_gap_bytes: Size) -> (Width, Size) {
  proved require span.size() > 0
  claim 0 < result.1 <= span.size()
  claim is_run(span.codes()[..result.1], result.0, max_gap_bytes + block_size)

  match span.width {
    :one => (:one, span.bytes.size)
    :two => run_at_start<2>(span.bytes, max_gap_bytes)
    :four => run_at_start<4>(span.bytes, max_gap_bytes)
  }
}

simd fn run_at_start<unit>(bytes: [u8], max_gap_bytes: Size) -> (Width, Size) {
  proved require bytes.size >= unit
  claim starts_with_run(bytes, unit, result.0, result.1, max_gap_bytes) and result.1 > 0

  size = bytes.size / unit
  width = Width.of(load<unit>(bytes, 0))
  (low, high, max_gap) = (width.min_code(), width.max_code(), width.characters_in(max_gap_bytes))
  var end = 0, seen = 0
  while seen < size and seen - end <= max_gap {
    invariant 0 <= end <= seen and (seen == 0 or end > 0)
    invariant starts_with_run(bytes, unit, width, end, max_gap_bytes)
    invariant every i in 0..min(seen, size) { code_at(bytes, unit, i) <= high }

    (needing, wider) = sort_block<unit>(bytes, seen, low, high)

    // This keeps the bits below the first wider character's, and all of them if there's none.
    in_run = needing & (wider -% 1) & ~wider
    proof bits_of_run(needing, wider, in_run)
    spec last = seen + in_run.bit_width() - 1
    prove if in_run != 0 {
      last < size and width.is_needed_by(code_at(bytes, unit, last))
    }

    prove if in_run != 0 {
      every i in seen..=last { code_at(bytes, unit, i) <= high }
    }

    prove if seen == 0 { has_bit(needing, 0) and not has_bit(wider, 0) }
    end = max(end, (seen + in_run.bit_width()) * Int(in_run != 0))
    if wider != 0 { break }
    seen += block_size
  }

  (width, end)
}

// Returns a bit for each character of a block that's at least `low`, and for each that's above
// `high`.
inline fn sort_block<unit>(bytes: [u8], start: Int, low: u32, high: u32) -> (u32, u32) {
  proved require 0 <= start < bytes.size / unit, start % block_size == 0
  proved require low < 1 << (8 * unit), high < 1 << (8 * unit)
  claim every k in 0..block_size {
    has_bit(result.0, k)
      == (start + k < bytes.size / unit and code_at(bytes, unit, start + k) >= low)
  }

  claim every k in 0..block_size {
    has_bit(result.1, k)
      == (start + k < bytes.size / unit and code_at(bytes, unit, start + k) > high)
  }

  size = bytes.size / unit
  if size < block_size {
    var needing = u32(0), wider = u32(0)
    for k in 0..size {
      needing |= u32(load<unit>(bytes, k) >= low) << k
      wider |= u32(load<unit>(bytes, k) > high) << k
    }

    return (needing, wider)
  }

  // The last block overlaps the one before it, and drops the bits that they share.
  first = min(start, size - block_size)
  block = bytes[first * unit..(first + block_size) * unit]
  needing = masks.bitmask_x32(k => is_at_least<unit>(block, k, low))
  fitting = masks.bitmask_x32(k => is_at_most<unit>(block, k, high))
  (needing >> (start - first), ~fitting >> (start - first))
}

// Whether a width holds the characters, and each is less than `spacing` before one that needs it.
pub spec fn is_run(codes: [u32], width: Width, spacing: Int) -> Bool {
  width.holds_all(codes) and every i in 0..codes.size {
    any j in i..min(i + spacing, codes.size) { width.is_needed_by(codes[j]) }
  }
}

// This is why a run can be cut into chunks without reading it again.
pub proof fn part_of_run_is_narrowest(
  run: [u32],
  width: Width,
  spacing: Int,
  start: Int,
  end: Int,
) {
  require is_run(run, width, spacing), 0 <= start < end <= run.size
  require end == run.size or end - start >= spacing
  claim width.is_narrowest_for(run[start..end])
}

// The same, of the first `size` characters that some bytes hold.
spec fn starts_with_run(
  bytes: [u8],
  unit: Int,
  width: Width,
  size: Int,
  max_gap_bytes: Int,
) -> Bool {
  size * unit <= bytes.size
    and (every i in 0..size { width.holds(code_at(bytes, unit, i)) })
    and every i in 0..size {
      any j in i..min(i + max_gap_bytes + block_size, size) {
        width.is_needed_by(code_at(bytes, unit, j))
      }
    }
}

proof fn bits_of_run(needing: u32, wider: u32, in_run: u32) {
  require in_run == needing & (wider -% 1) & ~wider
  claim if has_bit(needing, 0) and not has_bit(wider, 0) { in_run != 0 }
  claim if in_run != 0 { has_bit(needing, in_run.bit_width() - 1) }
  claim every k in 0..32 { k >= in_run.bit_width() or not has_bit(wider, k) }
}
