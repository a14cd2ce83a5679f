// A borrowed run of characters of one width, and the vector loops that work on one.
//
// Characters are stored as little-endian bytes, so a run can be moved or hashed whatever its width.
// Each loop is written once, and its size parameter `unit` is the width in bytes.
must only panic explicitly

import masks
import ./width { Width }

// The width may be wider than the characters need.
pub data Span { width: Width, bytes: [u8] } where bytes.size & (width.bytes() - 1) == 0

// How many bytes a scan reads between tests of whether it can stop.
const scan_bytes = 256

pub fn Span.empty() -> Span { Span { width: :one, bytes: [] } }

pub fn Span.size(self) -> Size {
  claim result * @width.bytes() == @bytes.size

  @width.characters_in(@bytes.size)
}

pub fn Span.at(self, index: Size) -> u32 {
  proved require index < @size()
  claim result == @codes()[index]

  match @width {
    :one => load<1>(@bytes, index)
    :two => load<2>(@bytes, index)
    :four => load<4>(@bytes, index)
  }
}

pub fn Span.slice(self, start: Size, end: Size) -> Span {
  proved require start <= end <= @size()
  claim result.width == @width and result.codes() == @codes()[start..end]

  Span { width: @width, bytes: @bytes[start * @width.bytes()..end * @width.bytes()] }
}

// Returns the narrowest width that holds all of the characters.
pub fn Span.narrowest(self) -> Width {
  claim result.is_narrowest_for(@codes())

  match @width {
    :one => :one
    :two => narrowest<2>(@bytes)
    :four => narrowest<4>(@bytes)
  }
}

// Fills the target with the characters, widened or narrowed to a width that has to hold them.
pub fn Span.write(self, edit target: [u8], width: Width) {
  require target.size == @size() * width.bytes()
  proved require width.holds_all(@codes())
  claim codes_in(target, width) == @codes()

  match (@width, width) {
    (:one, :one) | (:two, :two) | (:four, :four) => target.copy_from(@bytes)
    (:one, :two) => convert<1, 2>(@bytes, edit target)
    (:one, :four) => convert<1, 4>(@bytes, edit target)
    (:two, :one) => convert<2, 1>(@bytes, edit target)
    (:two, :four) => convert<2, 4>(@bytes, edit target)
    (:four, :one) => convert<4, 1>(@bytes, edit target)
    (:four, :two) => convert<4, 2>(@bytes, edit target)
  }
}

// Appends the characters to a list of bytes, at a width that has to hold them.
pub fn Span.append_to(self, edit bytes: List<u8>, width: Width) {
  proved require width.holds_all(@codes())
  claim bytes.size == old bytes.size + @size() * width.bytes()
    and bytes[..old bytes.size] == old bytes
  claim codes_in(bytes[old bytes.size..], width) == @codes()

  if width == @width { return bytes.extend(@bytes) }
  start = bytes.size
  bytes.grow_by(@size() * width.bytes(), 0)
  @write(edit bytes[start..], width)
}

pub fn Span.append_codes_to(self, edit codes: List<u32>) {
  claim codes == old codes + @codes()

  match @width {
    :one => push_codes<1>(@bytes, edit codes)
    :two => push_codes<2>(@bytes, edit codes)
    :four => push_codes<4>(@bytes, edit codes)
  }
}

// Returns how many characters match at the starts of two spans of the same size.
pub fn Span.common_prefix_size(self, other: Span) -> Size {
  require other.size() == @size()
  claim result <= @size() and @codes()[..result] == other.codes()[..result]
  claim result == @size() or @codes()[result] != other.codes()[result]

  match (@width, other.width) {
    (:one, :one) | (:two, :two) | (:four, :four) =>
      @width.characters_in(@bytes.common_prefix(other.bytes).size)
    (:one, :two) => count_matching<1, 2>(@bytes, other.bytes)
    (:one, :four) => count_matching<1, 4>(@bytes, other.bytes)
    (:two, :one) => count_matching<1, 2>(other.bytes, @bytes)
    (:two, :four) => count_matching<2, 4>(@bytes, other.bytes)
    (:four, :one) => count_matching<1, 4>(other.bytes, @bytes)
    (:four, :two) => count_matching<2, 4>(other.bytes, @bytes)
  }
}

// Returns an index, up to the span's size, before which `first` is never followed by `last` at a
// distance of `gap`. Near the end, where `last` would be in a later span, it only looks for
// `first`.
pub inline fn Span.skip_to_pair(self, first: u32, last: u32, gap: Size) -> Size {
  claim result <= @size()
  claim every i in 0..result {
    @codes()[i] != first or (i + gap < @size() and @codes()[i + gap] != last)
  }

  claim result == @size() or @codes()[result] == first

  if Width.of(first).bytes() > @width.bytes() { return @size() }
  match @width {
    :one => find_pair<1>(@bytes, first, last, gap)
    :two => find_pair<2>(@bytes, first, last, gap)
    :four => find_pair<4>(@bytes, first, last, gap)
  }
}

// Returns the index of the first character that's either of two, or else the span's size.
pub fn Span.find_either(self, a: u8, b: u8) -> Size {
  claim result <= @size() and every i in 0..result { @codes()[i] != a and @codes()[i] != b }
  claim result == @size() or @codes()[result] == a or @codes()[result] == b

  match @width {
    :one => find_either<1>(@bytes, a, b)
    :two => find_either<2>(@bytes, a, b)
    :four => find_either<4>(@bytes, a, b)
  }
}

// Whether every character is within `reach_bytes` of one that needs the span's width.
pub inline fn Span.is_all_near_wide(self, reach_bytes: Size) -> Bool {
  claim result
    == (@width is :one or are_near_wide(@bytes, @width.bytes(), 0, reach_bytes / @width.bytes()))

  match @width {
    :one => true
    :two => is_all_near_wide<2>(@bytes, reach_bytes / 2)
    :four => is_all_near_wide<4>(@bytes, reach_bytes / 4)
  }
}

pub inline fn load<unit>(bytes: [u8], index: Size) -> u32 {
  require (index + 1) * unit <= bytes.size
  claim result == code_at(bytes, unit, index)

  if unit == 1 {
    u32(bytes[index])
  } else if unit == 2 {
    u32(bytes.load_le16(2 * index))
  } else {
    bytes.load_le32(4 * index)
  }
}

// Keeps the low bytes of the character. A test of whether it fits would stop the loop around it
// from being vectorized, so callers choose the width with `narrowest`.
pub inline fn store<unit>(edit bytes: [u8], index: Size, code: u32) {
  require (index + 1) * unit <= bytes.size

  if unit == 1 {
    bytes[index] = u8.wrap(code)
  } else if unit == 2 {
    bytes.store_le16(2 * index, u16.wrap(code))
  } else {
    bytes.store_le32(4 * index, code)
  }
}

simd fn convert<source_unit, target_unit>(source: [u8], edit target: [u8]) {
  require target.size == source.size / source_unit * target_unit
  claim every i in 0..source.size / source_unit {
    code_at(target, target_unit, i) == code_at(source, source_unit, i) % (1 << (8 * target_unit))
  }

  for i in 0..source.size / source_unit {
    store<target_unit>(edit target, i, load<source_unit>(source, i))
  }
}

simd fn push_codes<unit>(bytes: [u8], edit codes: List<u32>) {
  claim codes.size == old codes.size + bytes.size / unit and codes[..old codes.size] == old codes
  claim every i in old codes.size..codes.size {
    codes[i] == code_at(bytes, unit, i - old codes.size)
  }

  for i in 0..bytes.size / unit { codes.push(load<unit>(bytes, i)) }
}

// Stops soon after the first character that needs the whole width.
simd fn narrowest<unit>(bytes: [u8]) -> Width {
  claim every i in 0..bytes.size / unit { result.holds(code_at(bytes, unit, i)) }
  claim result == :one
    or any i in 0..bytes.size / unit { result.is_needed_by(code_at(bytes, unit, i)) }

  size = bytes.size / unit
  var largest = u32(0), start: Size = 0
  while start < size and Width.of(largest).bytes() < unit {
    end = min(start + scan_bytes / unit, size)
    for i in start..end { largest = max(largest, load<unit>(bytes, i)) }

    start = end
  }

  Width.of(largest)
}

simd fn count_matching<narrow_unit, wide_unit>(narrow: [u8], wide: [u8]) -> Size {
  require wide.size == narrow.size / narrow_unit * wide_unit
  claim result <= narrow.size / narrow_unit
  claim every i in 0..result {
    code_at(narrow, narrow_unit, i) == code_at(wide, wide_unit, i)
  }

  claim result == narrow.size / narrow_unit
    or code_at(narrow, narrow_unit, result) != code_at(wide, wide_unit, result)

  find_index(
    narrow.size / narrow_unit,
    i => load<narrow_unit>(narrow, i) != load<wide_unit>(wide, i),
  )
}

// Two reads settle it for text that's all wide, since each character covers both of its sides.
inline fn is_all_near_wide<unit>(bytes: [u8], reach: Size) -> Bool {
  claim result == are_near_wide(bytes, unit, 0, reach)

  size = bytes.size / unit
  (reach < size <= 4 * reach
      and is_wide<unit>(bytes, reach)
      and is_wide<unit>(bytes, size - 1 - reach))
    or search_near_wide<unit>(bytes, reach)
}

// Works back from the end, by the earliest wide character that's in reach each time.
simd fn search_near_wide<unit>(bytes: [u8], reach: Size) -> Bool {
  claim result == are_near_wide(bytes, unit, 0, reach)

  var end: Int = bytes.size / unit
  while end > 0 {
    invariant end <= bytes.size / unit and are_near_wide(bytes, unit, max(end, 0), reach)
    decreases end

    start = max(end - 1 - reach, 0)
    window = bytes[start * unit..min(end + reach, bytes.size / unit) * unit]
    offset = find_index(window.size / unit, i => is_wide<unit>(window, i))
    if offset == window.size / unit { return false }
    end = start + offset - reach
  }

  true
}

inline fn is_wide<unit>(bytes: [u8], index: Size) -> Bool {
  require (index + 1) * unit <= bytes.size

  if unit == 2 { bytes.load_le16(2 * index) > 0xff } else { bytes.load_le32(4 * index) > 0xffff }
}

inline fn find_pair<unit>(bytes: [u8], first: u32, last: u32, gap: Size) -> Size {
  size = bytes.size / unit
  paired = max(size - gap, 0)
  tail = bytes[paired * unit..]
  later = bytes[(size - paired) * unit..]
  index = find_index(
    paired,
    i => has_low_bytes<unit>(bytes, i, first) & has_low_bytes<unit>(later, i, last),
  )
  if index < paired { return index }
  paired + find_index(size - paired, i => has_low_bytes<unit>(tail, i, first))
}

simd fn find_either<unit>(bytes: [u8], a: u8, b: u8) -> Size {
  claim result <= bytes.size / unit
  claim every i in 0..result {
    code_at(bytes, unit, i) != a and code_at(bytes, unit, i) != b
  }

  claim result == bytes.size / unit
    or code_at(bytes, unit, result) == a
    or code_at(bytes, unit, result) == b

  find_index(
    bytes.size / unit,
    i => has_low_bytes<unit>(bytes, i, a) | has_low_bytes<unit>(bytes, i, b),
  )
}

// Returns the first index below `size` that passes a test, or else `size`. It tests 32 at a time.
inline fn find_index(size: Size, passes: fn(Size) -> Bool) -> Size {
  claim result <= size and every i in 0..result { not passes(i) }
  claim result == size or passes(result)

  var start: Size = 0
  while start + 32 <= size {
    invariant start <= size and every i in 0..start { not passes(i) }

    if first_in_block(start, passes) is some(index) { return index }
    start += 32
  }

  // The last 32 overlap those before them, which didn't pass.
  if size >= 32 { return first_in_block(size - 32, passes) else size }

  for index in 0..size {
    invariant every i in 0..index { not passes(i) }

    if passes(index) { return index }
  }

  size
}

inline fn first_in_block(start: Size, passes: fn(Size) -> Bool) -> Size? {
  claim if result is some(index) { start <= index < start + 32 and passes(index) }
  claim every i in start..(result else start + 32) { not passes(i) }

  found = masks.bitmask_x32(k => passes(start + k))
  if found == 0 { none } else { start + masks.first_set_bit(found) }
}

// Compares at the stored width, which fits the most characters in a vector.
pub inline fn has_low_bytes<unit>(bytes: [u8], index: Size, code: u32) -> Bool {
  require (index + 1) * unit <= bytes.size

  if unit == 1 {
    bytes[index] == u8.wrap(code)
  } else if unit == 2 {
    bytes.load_le16(2 * index) == u16.wrap(code)
  } else {
    bytes.load_le32(4 * index) == code
  }
}

// This too compares at the stored width, which has to hold the limit.
pub inline fn is_at_least<unit>(bytes: [u8], index: Size, limit: u32) -> Bool {
  require (index + 1) * unit <= bytes.size

  if unit == 1 {
    bytes[index] >= u8.wrap(limit)
  } else if unit == 2 {
    bytes.load_le16(2 * index) >= u16.wrap(limit)
  } else {
    bytes.load_le32(4 * index) >= limit
  }
}

// Like `is_at_least`, this compares at the stored width.
pub inline fn is_at_most<unit>(bytes: [u8], index: Size, limit: u32) -> Bool {
  require (index + 1) * unit <= bytes.size

  if unit == 2 {
    bytes.load_le16(2 * index) <= u16.wrap(limit)
  } else {
    bytes.load_le32(4 * index) <= limit
  }
}

// The claims are written in these terms, which are never compiled.

pub spec fn code_at(bytes: [u8], unit: Int, index: Int) -> Int {
  if index < 0 or unit < 1 or (index + 1) * unit > bytes.size { return 0 }
  if unit == 1 { return bytes[index] }
  if unit == 2 {
    return Int(bytes[2 * index]) + 0x100 * Int(bytes[2 * index + 1])
  }

  if unit != 4 { return 0 }
  Int(bytes[4 * index])
    + 0x100 * Int(bytes[4 * index + 1])
    + 0x1_0000 * Int(bytes[4 * index + 2])
    + 0x100_0000 * Int(bytes[4 * index + 3])
}

// Whether each character from `start` on is within `reach` places of one that needs `unit` bytes.
spec fn are_near_wide(bytes: [u8], unit: Int, start: Int, reach: Int) -> Bool {
  every i in start..bytes.size / unit {
    any j in i - reach..=i + reach {
      code_at(bytes, unit, j) > if unit == 2 { 0xff } else { 0xffff }
    }
  }
}

// The characters that some bytes hold, as a plain list.
pub spec fn codes_in(bytes: [u8], width: Width) -> [u32] {
  opaque

  claim result.size == bytes.size / width.bytes()
  claim every i in 0..result.size { result[i] == code_at(bytes, width.bytes(), i) }

  range_list(0, bytes.size / width.bytes()).map(i => u32(code_at(bytes, width.bytes(), i)))
}

pub spec fn Span.codes(self) -> [u32] { codes_in(@bytes, @width) }

pub proof fn codes_of_joined_bytes(a: [u8], b: [u8], width: Width) {
  require a.size % width.bytes() == 0
  claim codes_in(a + b, width) == codes_in(a, width) + codes_in(b, width)
}

pub spec fn codes_of_spans(spans: [Span]) -> [u32] { spans.flat_map(span => span.codes()) }

// A character of any width can be read as four bytes and masked.
pub proof fn masked_word(bytes: [u8], width: Width, offset: Int) {
  require 0 <= offset <= bytes.size - 4, offset % width.bytes() == 0
  claim bytes.load_le32(offset) & width.max_code() == codes_in(bytes, width)[offset / width.bytes()]

  // The mask is a constant at each width.
  cases width
}
