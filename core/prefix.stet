// A string's first few characters, in one form for all widths.
//
// A string keeps these beside its pointers. They decide most comparisons, so a sort seldom has to
// wait for the characters to come from memory.
import masks
import ./rope { Rope }

pub const prefix_size = 16

// This stands for any character from itself up.
const too_wide: u16 = 0xffff

// There are zeros past the string's end, and after a unit that's `too_wide`.
pub type Prefix { units: [u16; prefix_size] }

pub inline fn Prefix.of(rope: Rope) -> Prefix {
  if rope.only_span() is some(span) {
    if span.width == :one and span.bytes.size >= prefix_size {
      var units = [u16(0); prefix_size]
      for k in 0..prefix_size { units[k] = u16(span.bytes[k]) }
      return Prefix { units }
    }

    if span.width == :two and span.bytes.size >= 2 * prefix_size {
      var units = [u16(0); prefix_size]
      for k in 0..prefix_size { units[k] = span.bytes.load_le16(2 * k) }
      if masks.bitmask_x16(k => units[k] == too_wide) == 0 { return Prefix { units } }
    }
  }

  of_any_rope(rope)
}

pub fn Prefix.of_code(code: u32) -> Prefix {
  var units = [u16(0); prefix_size]
  units[0] = unit_for(code)
  Prefix { units }
}

fn of_any_rope(rope: Rope) -> Prefix {
  var units = [u16(0); prefix_size], count: Size = 0
  for span in rope.spans(0, min(rope.size(), prefix_size)) {
    for index in 0..span.size() {
      units[count] = unit_for(span.at(index))
      if units[count] == too_wide { return Prefix { units } }
      count += 1
    }
  }

  Prefix { units }
}

fn unit_for(code: u32) -> u16 { u16(min(code, too_wide)) }

// Returns whether this one's string comes before the other's, or none if the prefixes can't tell.
pub inline fn Prefix.is_before(self, other: Prefix) -> Bool? {
  differences = masks.bitmask_x16(k => @units[k] != other.units[k])
  if differences == 0 { return none }
  first = masks.first_set_bit(differences)
  @units[first] < other.units[first]
}
