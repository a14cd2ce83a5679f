import ./plain { counted_codes, encoded, holds, line_ranges, utf16_size, utf8_size }
import ./width { Width }

// Checks a tally against the characters that it's meant to be of.
pub fn expect_tally_of(tally: Tally, codes: [u32]) {
  expect tally == Tally {
    breaks: line_ranges(codes).size - 1,
    utf8: codes.sum(utf8_size),
    utf16: codes.sum(utf16_size),
    starts_with_lf: codes.first() == 0x0a,
    ends_with_cr: codes.last() == 0x0d,
  }
}

fn tally_at(width: Width, codes: [u32]) -> Tally {
  bytes = encoded(codes, width)
  Tally.of(Span { width, bytes })
}

test "a character is counted once wherever it is, at any width that holds it" {
  width = each(Width.all)
  part: List<u32> = each(counted_codes.map(code => List.filled(1, code)) + [[0x0d, 0x0a]])
  if not holds(width, part) { return }

  // These are on each side of the sizes at which the loops change step.
  for size in [0, 1, 30, 31, 32, 33, 63, 64, 65] {
    for index in 0..=size {
      codes = List.filled(index, u32('a')) + part + List.filled(size - index, u32('a'))
      expect_tally_of(tally_at(width, codes), codes)
    }
  }
}

test "the tallies of two parts make that of the whole, wherever it's cut" (picks: List<u8>) {
  codes = picks.first_items(80).map(pick => counted_codes[Int(pick) % counted_codes.size])
  for cut in 1..codes.size {
    left = Tally {}.then(tally_at(:four, codes[..cut]))
    expect_tally_of(left.then(tally_at(:four, codes[cut..])), codes)
  }
}

test "a CR and an LF that meet are one break, and any other two are two" {
  (left, right) = (each(u32(0x0a), 0x0d), each(u32(0x0a), 0x0d))
  tally = tally_at(:one, [left]).then(tally_at(:two, [right]))
  expect tally.breaks == if (left, right) == (0x0d, 0x0a) { 1 } else { 2 }
}
