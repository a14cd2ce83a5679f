import ./fixtures { read_chunks }
import ./plain { Run, byte_count, codes_of, encoded, expect_good_layout, run_of }
import ./tally { expect_tally_of }

// Checks that a page is within its limit, and that its chunks account for all of its bytes.
pub fn expect_well_formed(page: Page) {
  expect page.bytes.size <= 4096
  chunks = chunks_in(page)
  expect chunks.sum(((width, codes)) => codes.size * byte_count(width)) == page.bytes.size
  expect page.has_one_chunk() == (chunks.size == 1)
  expect page.first_shape() == Shape.of(page.locate(0).span)
  expect page.last_shape() == Shape.of(page.locate(page.size() - 1).span)
}

fn chunks_in(page: Page) -> List<(Width, List<u32>)> {
  read_chunks(page.size(), position => page.locate(position))
}

// Packs characters that arrive in pieces of the given size.
fn packed(codes: [u32], piece_size: Int) -> List<Page> {
  bytes = encoded(codes, :four)
  var packer = Packer.new(), pages = List<Page>()
  for piece in bytes.chunks(4 * piece_size) {
    packer.add_span(Span { width: :four, bytes: piece }, :afresh)
  }

  var rest = packer.finish()
  while rest.next() is some(page) { pages.push(page) }
  pages
}

type Runs = List<Run> where it.size <= 12

test "packing keeps the characters, in narrow chunks that can't be merged" (runs: Runs, piece: u8) {
  codes = codes_of(runs)
  for piece_size in [Int(piece) + 1, codes.size + 1] {
    var chunks = List<(Width, List<u32>)>()
    for page in packed(codes, piece_size) {
      expect_well_formed(page)
      chunks.append(chunks_in(page))
    }

    expect chunks.flat_map(chunk => chunk.1) == codes
    expect_good_layout(chunks)
  }
}

test "small chunks share a page, up to its limit" {
  codes = (run_of(:one, 100) + run_of(:four, 1)).repeat(8)
  expect packed(codes, 1).map(page => Int(chunks_in(page).size)) == [7, 7, 2]
}

test "a page's tally is that of all its chunks" {
  codes = (run_of(:one, 100) + [0x0d, 0x1_f389, 0x0d, 0x0a] + run_of(:two, 200)).repeat(each(1..=5))
  for page in packed(codes, 1) {
    expect_tally_of(page.tally(), chunks_in(page).flat_map(chunk => chunk.1))
  }
}

test "a range is given a chunk at a time, and only its ends can be part of one" {
  page = packed(run_of(:one, 300) + run_of(:four, 2) + run_of(:one, 300), 1)[0]
  cases: List<(Size, Size, List<(Size, Size, Bool)>)> = [
    (0, 602, [(0, 300, true), (300, 2, true), (302, 300, true)]),
    (299, 303, [(299, 1, false), (300, 2, true), (302, 1, false)]),
    (300, 302, [(300, 2, true)]),
    (10, 20, [(10, 10, false)]),
    (602, 602, []),
  ]
  for (start, end, expected) in cases {
    pieces = page.pieces(start, end).list()
    expect pieces.map(piece => (piece.start, piece.span.size(), piece.is_all_of_chunk)) == expected
  }
}
