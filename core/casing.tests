import ./plain { decoded, encoded, holds, in_case, narrowest_of, width_changers }
import ./width { Width }

// These are from UnicodeData.txt. Most have a full or a special mapping that differs.
test "a character becomes its simple mapping" {
  mappings: List<(u32, u32, u32)> = [
    (0xb5, 0x39c, 0xb5),
    (0xdf, 0xdf, 0xdf),
    (0xff, 0x178, 0xff),
    (0x130, 0x130, 0x69),
    (0x131, 0x49, 0x131),
    (0x149, 0x149, 0x149),
    (0x23a, 0x23a, 0x2c65),
    (0x3a3, 0x3a3, 0x3c3),
    (0x3c2, 0x3a3, 0x3c2),
    (0x10d0, 0x1c90, 0x10d0),
    (0x1e9e, 0x1e9e, 0xdf),
    (0x1f80, 0x1f88, 0x1f80),
    (0x1fb3, 0x1fbc, 0x1fb3),
    (0x212a, 0x212a, 0x6b),
    (0xab70, 0x13a0, 0xab70),
    (0xfb00, 0xfb00, 0xfb00),
    (0x1_e943, 0x1_e921, 0x1_e943),
  ]
  for (code, upper, lower) in mappings {
    expect Case.upper.map(code) == upper and Case.lower.map(code) == lower
  }
}

// If this fails, Stet's tables have changed, so check what README.md and NOTES.md say of them.
test "the mapping is Unicode 17's, in which nine characters change width" {
  expect unicode.version == "17.0.0"
  changers = List.filled_by(0x2_0000, i => u32(i)).filter(code => {
    Case.all.any(case => Width.of(case.map(code)) != Width.of(code))
  })

  expect changers == width_changers
}

test "a chunk has the mapped characters at their narrowest, wherever the range starts and ends" {
  (case, width) = (each(Case.all), each(Width.all))
  for code in width_changers + [0xe9, 0x416, 0xd801, 0x1_0428, 0x11_0061] {
    codes = [u32('a'), code, 'Z']
    if not holds(width, codes) { continue }
    bytes = encoded(codes, width)
    for start in -1..=4 {
      for end in -1..=4 {
        chunk = chunk_in_case(Span { width, bytes }, start, end, case)
        expected = in_case(codes, max(start, 0), min(end, 3), case)
        expect chunk.width == narrowest_of(expected)
        expect decoded(chunk.span().bytes, chunk.width) == expected
      }
    }
  }
}
