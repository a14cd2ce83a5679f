import ./plain { Run, codes_of, decoded, encoded, expect_good_layout, run_of }

fn cut_codes(codes: [u32]) -> List<Chunk> {
  bytes = encoded(codes, :four)
  cut(Span { width: :four, bytes })
}

fn shapes_of(codes: [u32]) -> List<(Width, Int)> {
  cut_codes(codes).map(chunk => (chunk.width, Int(chunk.size())))
}

test "an emoji in long text only widens its block" {
  codes = run_of(:one, 1000) + run_of(:four, 1) + run_of(:one, 999)
  expect shapes_of(codes) == [(:one, 992), (:four, 32), (:one, 976)]
}

test "a short narrow run between wide ones isn't worth a chunk" {
  expect shapes_of(run_of(:two, 32) + run_of(:one, 256) + run_of(:two, 32)) == [(:two, 320)]
  expect shapes_of(run_of(:two, 32) + run_of(:one, 288) + run_of(:two, 32)).size == 3
}

test "a run that's too long for a chunk is cut with room to spare" {
  expect shapes_of([]).is_empty()
  expect shapes_of(run_of(:one, 2048)) == [(:one, 2048)]
  expect shapes_of(run_of(:one, 2049)) == [(:one, 1920), (:one, 129)]
  expect shapes_of(run_of(:four, 1025)) == [(:four, 480), (:four, 480), (:four, 65)]
}

type Runs = List<Run> where it.size <= 12

test "cutting keeps the characters, in narrow chunks that can't be merged" (runs: Runs) {
  codes = codes_of(runs)
  chunks = cut_codes(codes).map(chunk => (chunk.width, decoded(chunk.span().bytes, chunk.width)))
  expect chunks.flat_map(chunk => chunk.1) == codes
  expect_good_layout(chunks)
}
