import ./fixtures { chunk_of }
import ./plain { edge_codes, encoded, holds, narrowest_of, run_of }

fn expect_splice(codes: [u32], start: Size, end: Size, new: [u32]) {
  var chunk = chunk_of(codes)
  bytes = encoded(new, :four)
  chunk.splice(start, end, Span { width: :four, bytes })
  expected = codes[..start] + new + codes[end..]
  expect chunk.width == narrowest_of(expected)
  expect chunk.bytes == encoded(expected, chunk.width)
}

test "a chunk widens for an emoji, and narrows when the last one goes" {
  var chunk = chunk_of([0x61, 0x3b1])
  emojis = chunk_of([0x1_f600, 0x1_f601])
  nothing = chunk_of([])
  chunk.splice(1, 1, emojis.span())
  expect chunk.width == :four and chunk.size() == 4
  chunk.splice(1, 2, nothing.span())
  expect chunk.width == :four
  chunk.splice(1, 2, nothing.span())
  expect chunk.width == :two and chunk.bytes == [0x61, 0, 0xb1, 0x03]
}

test "every splice of three characters, at every mix of widths" {
  codes = [each(Width.all), each(Width.all), each(Width.all)].flat_map(width => run_of(width, 1))
  for start in 0..=3 {
    for end in start..=3 {
      expect_splice(codes, start, end, [])
      for code in edge_codes { expect_splice(codes, start, end, [code, 0x62]) }
    }
  }
}

test "inserting a character agrees with a list, across a step in the chunk's memory" {
  width = each(Width.all)
  var codes = run_of(width, 1), chunk = chunk_of(codes)
  for count, code in edge_codes.filter(code => holds(width, [code])).repeat(25) {
    index = count * count % (codes.size + 1)
    chunk.insert(index, code)
    codes.insert(index, code)
    expect chunk.width == width and chunk.bytes == encoded(codes, width)
  }
}

test "a splice agrees with a list" (width: Width, sizes: [u8; 4], removed: Width, added: Width) {
  [before, gone, after, new] = sizes
  codes = run_of(width, before) + run_of(removed, gone) + run_of(:one, after)
  expect_splice(codes, before, Int(before) + gone, run_of(added, new, 5))
}
