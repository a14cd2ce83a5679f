// A string's first few characters, in one form for all widths.
//
// A string keeps these beside its pointers. They decide most comparisons, so a sort seldom has to
// wait for the characters to come from memory.
must only panic explicitly

import masks
import ./rope { Rope }

pub const prefix_size = 16

// This stands for any character from itself up.
const too_wide: u16 = 0xffff

// There are zeros past the string's end, and after a unit that's `too_wide`.
pub type Prefix { units: [u16; prefix_size] }

pub spec fn Prefix.stands_for(self, codes: [u32]) -> Bool {
  every k in 0..prefix_size {
    @units[k] == if is_shown(codes, k) { min(codes[k], too_wide) } else { 0 }
  }
}

spec fn is_shown(codes: [u32], index: Int) -> Bool {
  index < codes.size and every j in 0..index { codes[j] < too_wide }
}

pub inline fn Prefix.of(rope: Rope) -> Prefix {
  claim result.stands_for(rope.codes())

  if rope.only_span() is some(span) {
    if span.width == :one and span.bytes.size >= prefix_size {
      var units = [u16(0); prefix_size]
      for k in 0..prefix_size { units[k] = u16(span.bytes[k]) }
      return Prefix { units }
    }

    if span.width == :two and span.bytes.size >= 2 * prefix_size {
      var units = [u16(0); prefix_size]
      for k in 0..prefix_size { units[k] = span.bytes.load_le16(2 * k) }
      if masks.bitmask_x16(k => units[k] == too_wide) == 0 { return Prefix { units } }
    }
  }

  of_any_rope(rope)
}

pub fn Prefix.of_code(code: u32) -> Prefix {
  claim result.stands_for([code])

  var units = [u16(0); prefix_size]
  units[0] = unit_for(code)
  Prefix { units }
}

fn of_any_rope(rope: Rope) -> Prefix {
  claim result.stands_for(rope.codes())

  spec codes = rope.codes()[..min(rope.size(), prefix_size)]

  var units = [u16(0); prefix_size], count: Size = 0
  for span in rope.spans(0, min(rope.size(), prefix_size)) {
    invariant count <= codes.size and _rest.codes() == codes[count..]

    spec first = count
    prove span.codes() == codes[first..first + span.size()]
    for index in 0..span.size() {
      invariant count == first + index and has_first(units, codes, count)

      units[count] = unit_for(span.at(index))
      if units[count] == too_wide { return Prefix { units } }
      count += 1
    }
  }

  Prefix { units }
}

spec fn has_first(units: [u16; prefix_size], codes: [u32], count: Int) -> Bool {
  count <= codes.size and every k in 0..prefix_size {
    if k < count { units[k] == codes[k] < too_wide } else { units[k] == 0 }
  }
}

// Catches up with an edit to the rope.
pub inline fn Prefix.refresh(edit self, rope: Rope, first_changed: Size) {
  proved require first_changed <= rope.size()
  proved require first_changed < prefix_size or @stands_for(rope.codes()[..first_changed])
  claim @stands_for(rope.codes())

  if first_changed < prefix_size { self = Prefix.of(rope) }
}

fn unit_for(code: u32) -> u16 { u16(min(code, too_wide)) }

// Returns whether this one's string comes before the other's, or none if the prefixes can't tell.
pub inline fn Prefix.is_before(self, other: Prefix) -> Bool? {
  differences = masks.bitmask_x16(k => @units[k] != other.units[k])
  if differences == 0 { return none }
  first = masks.first_set_bit(differences)
  @units[first] < other.units[first]
}

// Equal strings have equal prefixes, and when the prefixes can tell the order, they tell it truly.
pub proof fn prefixes_never_mislead(left: Prefix, a: [u32], right: Prefix, b: [u32]) {
  require left.stands_for(a), right.stands_for(b)
  claim if a == b { left == right }
  claim if left.is_before(right) is some(is_before) {
    if is_before { a < b } else { b < a }
  }

  if range_list(0, prefix_size).find_where(k => left.units[k] != right.units[k]) is some(first) {
    prove every k in 0..first { left.units[k] == right.units[k] }
    prove left.is_before(right) == (left.units[first] < right.units[first])
    if right.units[first] < left.units[first] { first_difference(right, b, left, a, first) }
  }
}

proof fn first_difference(left: Prefix, a: [u32], right: Prefix, b: [u32], first: Int) {
  require left.stands_for(a), right.stands_for(b), 0 <= first < prefix_size
  require every k in 0..first { left.units[k] == right.units[k] }
  require left.units[first] < right.units[first]
  claim a < b
}
