// The three sizes that a character can be stored at.

pub type Width = one | two | four

// Returns the narrowest width that holds a character number.
pub fn Width.of(code: u32) -> Width {
  claim result.holds(code)
  claim every other: Width {
    if other.holds(code) { result.bytes() <= other.bytes() }
  }

  if code <= 0xff { :one } else if code <= 0xffff { :two } else { :four }
}

pub fn Width.bytes(self) -> Size {
  claim result == if self is :one { 1 } else if self is :two { 2 } else { 4 }

  1 << Int(self)
}

// Returns how many characters fit in this many bytes.
pub fn Width.characters_in(self, bytes: Size) -> Size {
  claim result == bytes / @bytes()

  bytes >> Int(self)
}

// Returns the first character that needs this width.
pub inline fn Width.min_code(self) -> u32 {
  match self {
    :one => 0
    :two => 0x100
    :four => 0x1_0000
  }
}

pub inline fn Width.max_code(self) -> u32 { u32.max_value() >> (32 - 8 * @bytes()) }

pub fn wider(a: Width, b: Width) -> Width {
  if a.bytes() >= b.bytes() { a } else { b }
}

pub spec fn Width.holds(self, code: Int) -> Bool {
  match self {
    :one => code < 1 << 8
    :two => code < 1 << 16
    :four => code < 1 << 32
  }
}

// Whether a character is too large for the next narrower width.
pub spec fn Width.is_needed_by(self, code: Int) -> Bool {
  match self {
    :one => true
    :two => not Width.one.holds(code)
    :four => not Width.two.holds(code)
  }
}

pub spec fn Width.holds_all(self, codes: [u32]) -> Bool {
  every i in 0..codes.size { @holds(codes[i]) }
}

// Whether no narrower width would do.
pub spec fn Width.is_needed_in(self, codes: [u32]) -> Bool {
  self == :one or any i in 0..codes.size { @is_needed_by(codes[i]) }
}

pub spec fn Width.is_narrowest_for(self, codes: [u32]) -> Bool {
  @holds_all(codes) and @is_needed_in(codes)
}

test Width.of {
  0           => :one
  0xff        => :one
  0x100       => :two
  0xffff      => :two
  0x1_0000    => :four
  0xffff_ffff => :four
}
