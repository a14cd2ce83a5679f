// The three sizes that a character can be stored at.

pub type Width = one | two | four

// Returns the narrowest width that holds a character number.
pub fn Width.of(code: u32) -> Width {
  claim result.holds(code)
  claim every other: Width {
    if other.holds(code) { result.bytes() <= other.bytes() }
  }

  if code <= 0xff { :one } else if code <= 0xffff { :two } else { :four }
}

pub fn Width.bytes(self) -> Size { 1 << Int(self) }

// Returns how many characters fit in this many bytes.
pub fn Width.characters_in(self, bytes: Size) -> Size {
  claim result == bytes / @bytes()

  bytes >> Int(self)
}

pub fn wider(a: Width, b: Width) -> Width {
  if a.bytes() >= b.bytes() { a } else { b }
}

pub spec fn Width.holds(self, code: u32) -> Bool { Int(code) < 1 << (8 * @bytes()) }

test Width.of {
  0           => :one
  0xff        => :one
  0x100       => :two
  0xffff      => :two
  0x1_0000    => :four
  0xffff_ffff => :four
}
