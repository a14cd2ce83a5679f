// Checks a string's lines, columns and offsets against a plain list.
import /core/plain { line_ranges, utf16_size, utf8_size }
import /narrow { Location, String, Unit, chunk_sizes_of }

// Returns the offset of each position, up to and including the size.
pub fn offsets_in(codes: [u32], unit: Unit) -> List<Int> {
  var offsets: List<Int> = [0]
  for index, code in codes {
    offsets.push(
      offsets[index] + match unit {
        :characters => 1
        :utf8 => utf8_size(code)
        :utf16 => utf16_size(code)
      }
    )
  }

  offsets
}

// Returns the positions at each end of a string, and around the seams between its chunks.
pub fn positions_near_seams(string: String) -> List<Int> {
  var positions: List<Int> = [0], seam = 0
  for size in chunk_sizes_of(string) {
    positions.extend([seam + 1, seam + size / 2, seam + size - 1, seam + size])
    seam += size
  }

  positions.sort()
  positions.dedup()
  positions
}

// Checks all that a string counts at some positions, against counting through a plain list.
pub fn expect_counts_at(string: String, codes: [u32], positions: [Int], units: [Unit] = Unit.all) {
  ranges = line_ranges(codes)
  expect string.line_count() == ranges.size
  expect string.lines().map(line => line.to_codes()) == ranges.map(((a, b)) => copy codes[a..b])
  for position in positions {
    line = ranges.partition_point(range => range.0 <= position) - 1
    (start, end) = ranges[line]
    expect string.line_of(position) == line
    expect string.line_start(line) == start and string.line_end(line) == end
    expect string.line(line).to_codes() == codes[start..end]
  }

  expect string.size_in(:utf8) == string.to_text_lossy().size
  for unit in units {
    offsets = offsets_in(codes, unit)
    expect string.size_in(unit) == offsets[codes.size]
    for position in positions {
      expect string.offset_of(position, unit) == offsets[position]
      line = ranges.partition_point(range => range.0 <= position) - 1
      (start, end) = ranges[line]
      column = offsets[min(position, end)] - offsets[start]
      expect string.location_of(position, unit) == Location { line, column }
      expect string.position_at(line, Int.max_value(), unit) == end
      size = if position < codes.size { offsets[position + 1] - offsets[position] } else { 1 }
      for inside in 0..size {
        expect string.position_of(offsets[position] + inside, unit) == position
        expect string.position_at(line, column + inside, unit) == min(position, end)
      }
    }
  }
}
