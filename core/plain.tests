// Plain versions for the tests to compare with, which call none of the package's code.
import ./width { Width }

// The numbers on each side of every change of width, and some whose low bytes look narrow.
pub const edge_codes: [u32] = [0, 0x61, 0xff, 0x100, 0x161, 0xffff, 0x1_0000, 0x1_0061, 0xffff_ffff]

pub fn byte_count(width: Width) -> Int {
  match width {
    :one => 1
    :two => 2
    :four => 4
  }
}

pub fn narrowest_of(codes: [u32]) -> Width {
  largest = codes.max() else 0
  if largest < 256 { :one } else if largest < 65_536 { :two } else { :four }
}

pub fn holds(width: Width, codes: [u32]) -> Bool {
  byte_count(narrowest_of(codes)) <= byte_count(width)
}

pub fn encoded(codes: [u32], width: Width) -> List<u8> {
  var bytes = List<u8>()
  for code in codes { bytes.extend(code.le_bytes()[..byte_count(width)]) }
  bytes
}

// Returns characters that all need the given width, and that differ from their neighbors.
pub fn run_of(width: Width, size: Int, first: Int = 0) -> List<u32> {
  base = match width {
    :one => 0x20
    :two => 0x4e00
    :four => 0x1_f600
  }

  List.filled_by(size, i => u32(base + (first + i) % 211))
}
