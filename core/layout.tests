import ./plain { encoded, run_of }

fn shapes_of(codes: [u32]) -> List<(Width, Int)> {
  bytes = encoded(codes, :four)
  var plan = Plan.new()
  plan.add_afresh(Span { width: :four, bytes })
  plan.finish().map(shape => (shape.width, Int(shape.size)))
}

test "an emoji in long text widens nothing else" {
  codes = run_of(:one, 1000) + run_of(:four, 1) + run_of(:one, 999)
  expect shapes_of(codes) == [(:one, 1000), (:four, 1), (:one, 999)]
}

test "a short narrow run between wide ones isn't worth a chunk" {
  expect shapes_of(run_of(:two, 32) + run_of(:one, 256) + run_of(:two, 32)) == [(:two, 320)]
  expect shapes_of(run_of(:two, 32) + run_of(:one, 257) + run_of(:two, 32)).size == 3
}

test "a run that's too long for a chunk is cut with room to spare" {
  expect shapes_of([]).is_empty()
  expect shapes_of(run_of(:one, 2048)) == [(:one, 2048)]
  expect shapes_of(run_of(:one, 2049)) == [(:one, 1920), (:one, 129)]
  expect shapes_of(run_of(:four, 1025)) == [(:four, 480), (:four, 480), (:four, 65)]
}

test "a wide chunk doesn't swallow a narrow run that comes in small pieces" {
  var plan = Plan.new()
  plan.add_uncut(Shape { width: :four, size: 1 }, proof_only(run_of(:four, 1)))
  for _ in 0..10 {
    plan.add_uncut(Shape { width: :one, size: 20 }, proof_only(run_of(:one, 20)))
  }

  expect plan.finish() == [Shape { width: :four, size: 1 }, Shape { width: :one, size: 200 }]
}
