import ./plain { byte_count, edge_codes, encoded, holds, narrowest_of, run_of }

// These are on each side of the sizes at which a vector loop changes step.
const sizes = [0, 1, 7, 8, 15, 16, 17, 31, 32, 33, 63, 64, 65, 127, 128, 129, 300]

test "widening and narrowing keep every character" {
  needed = each(Width.all)
  source_width = each(Width.all)
  target_width = each(Width.all)
  for size in sizes {
    codes = run_of(needed, size)
    if not holds(source_width, codes) or not holds(target_width, codes) { continue }
    source = encoded(codes, source_width)
    span = Span { width: source_width, bytes: source }
    var target: List<u8> = [7]
    span.append_to(edit target, target_width)
    expect target[0] == 7 and target[1..] == encoded(codes, target_width)
    expect List.filled_by(span.size(), i => span.at(i)) == codes
  }
}

test "one character anywhere decides the narrowest width" {
  width = each(Width.all)
  code = each(edge_codes)
  if not holds(width, [code]) { return }
  for index in 0..150 {
    var bytes = List.filled(150 * byte_count(width), u8(0))
    start = index * byte_count(width)
    bytes[start..start + byte_count(width)].copy_from(encoded([code], width))
    expect (Span { width, bytes }).narrowest() == narrowest_of([code])
  }
}

test "a slice's narrowest width is that of its own characters" (codes: List<u32>, cut: Size) {
  bytes = encoded(codes, :four)
  start = cut % (codes.size + 1)
  span = (Span { width: :four, bytes }).slice(start, codes.size)
  expect span.narrowest() == narrowest_of(codes[start..])
}

test "a difference is found wherever it is, between any two widths" {
  width = each(Width.all)
  other_width = each(Width.all)
  codes = run_of(:one, 100)
  bytes = encoded(codes, width)
  for index in 0..=100 {
    var other = encoded(codes, other_width)

    // The top byte is the one that a careless narrowing would lose.
    if index < 100 { other[(index + 1) * byte_count(other_width) - 1] ^= 1 }
    same = (Span { width, bytes }).common_prefix_size(Span { width: other_width, bytes: other })
    expect same == index
  }
}
