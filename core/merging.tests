import ./fixtures { chunk_of, contents_of }
import ./plain { expect_good_layout, run_of }
import ./width { Width }

// Merges some chunks, checks them, and returns their shapes.
fn shapes_after_merging(parts: [List<u32>]) -> List<(Width, Int)> {
  var chunks = parts.map(codes => chunk_of(codes))
  merge_neighbors(edit chunks)
  stored = chunks.map(chunk => contents_of(chunk.span()))
  expect stored.flat_map(chunk => chunk.1) == parts.flatten()
  expect_good_layout(stored)
  chunks.map(chunk => (chunk.width, Int(chunk.size())))
}

// The mirror image of the chunks has to give that of the shapes.
fn expect_merges_to(parts: [List<u32>], shapes: [(Width, Int)]) {
  expect shapes_after_merging(parts) == shapes
  expect shapes_after_merging(parts.reversed().map(codes => codes.reversed())) == shapes.reversed()
}

test "a wide chunk takes a short neighbor that's in reach, and otherwise gives it the near end" {
  (wide, narrow, reach) = each((Width.two, Width.one, 256), (:four, :one, 128), (:four, :two, 128))
  chunk = run_of(narrow, 60) + run_of(wide, 1) + run_of(narrow, reach - 10)
  expect_merges_to([chunk, run_of(narrow, 10)], [(wide, 61 + reach)])
  expect_merges_to([chunk, run_of(narrow, 11)], [(wide, 61), (narrow, reach + 1)])
}

test "a chunk that gives up an end may then fit in its other neighbor" {
  expect_merges_to(
    [run_of(:two, 900), run_of(:two, 100) + run_of(:one, 200), run_of(:one, 100)],
    [(:two, 1000), (:one, 300)],
  )
}

test "one cut can lead to another in a wider chunk, and stops there" {
  emoji = run_of(:two, 100) + run_of(:four, 200) + run_of(:two, 100)
  expect_merges_to(
    [emoji, emoji, run_of(:two, 50) + run_of(:one, 200), run_of(:one, 100)],
    [(:four, 400), (:four, 300), (:two, 150), (:one, 300)],
  )
}
