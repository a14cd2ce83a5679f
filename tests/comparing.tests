// Equality, order and hashes.
import xxh
import /core/plain { codes_of, edge_codes, hashed_form, run_of }
import /narrow { String, shapes_of }
import ./helpers/making { Assembly, Runs, pieces_of }

// The second string is built backward, so its chunks differ from those of the first.
fn expect_compares_like_lists(a: [u32], b: [u32], piece_size: Int) {
  (left, right) = (String.of_codes(a), Assembly.prepend.make(pieces_of(b, piece_size)))
  expect left.compare(right) == if a < b { :less } else if a == b { :equal } else { :greater }
  expect right.compare(left) == if b < a { :less } else if a == b { :equal } else { :greater }
  expect (left == right) == (a == b) and (right == left) == (a == b)
  expect (left.hash() == right.hash()) == (a == b)
}

test "the same characters at different widths are equal, and hash alike" {
  codes = run_of(:one, 1000) + run_of(:four, 1) + run_of(:one, 3000) + run_of(:two, 1)
  expect shapes_of(String.of_codes(codes))
    != shapes_of(Assembly.prepend.make(pieces_of(codes, 1000)))
  expect_compares_like_lists(codes, codes, 1000)
}

test "comparing and hashing ignore the chunks" (runs: Runs, piece: u8, place: u16, code: u32) {
  codes = codes_of(runs)
  piece_size = 5 * Int(piece) + 20
  index = Int(place) % (codes.size + 1)
  expect_compares_like_lists(codes, codes, piece_size)
  expect_compares_like_lists(codes, codes[..index], piece_size)
  changed = codes[..index] + [code] + codes[min(index + 1, codes.size)..]
  expect_compares_like_lists(codes, changed, piece_size)
}

test "characters are ordered by their numbers, and not by their bytes" {
  expect_compares_like_lists([each(edge_codes), 5], [each(edge_codes), 6], 1)
}

test "order is decided by the first difference, on either side of the prefix's end" {
  shared = run_of(each(:one, :two), each(0, 1, 14, 15, 16))
  codes = [u32(0), 1, 0xfffe, 0xffff, 0x1_0000, 0x1_0001]
  (a, b) = (each(0..codes.size), each(0..codes.size))
  for tail in [[], run_of(:one, 20)] {
    expect_compares_like_lists(shared + [codes[a], 9] + tail, shared + [codes[b], 8] + tail, 7)
    expect_compares_like_lists(shared + [codes[a]], shared + [codes[b], 0] + tail, 7)
  }
}

test "strings that are stored as the same bytes are told apart" {
  expect_compares_like_lists([0x61, 0x62], [0x6261], 1)
  expect_compares_like_lists([0x161, 0x162], [0x0162_0161], 1)
  expect_compares_like_lists([], [0], 1)
}

test "a hash is that of the characters' plain form" (runs: Runs, seed: u64) {
  codes = codes_of(runs)
  for size in [0, 1, 128, 129, 2048, 2049, codes.size] {
    part = codes.first_items(size)
    expect String.of_codes(part).hash(seed) == xxh.xxh64(hashed_form(part), seed)
  }
}

test "the seed changes the hash" {
  string = String.of_codes([1, 2, 3])
  expect string.hash(1) != string.hash(2)
}

test "some hashes are known" {
  expect String.new().hash() == 0xef46_db37_51d8_e999
  expect String.of_text("abc").hash() == 0x8998_55c5_c500_bc83
  expect String.of_text("aж🎉").hash(7) == 0xf0e9_4770_9ac5_94b5
}

test "order, equality and the hash follow a change of case" {
  var string = String.of_text("apple")
  (banana, apple) = (String.of_text("Banana"), String.of_text("Apple"))
  expect string.compare(banana) == :greater
  string.uppercase_range(0, 1)
  expect string.compare(banana) == :less
  expect string == apple and string.hash() == apple.hash()
}
