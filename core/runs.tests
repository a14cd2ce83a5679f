import ./plain { byte_count, encoded, narrowest_of, run_of }

test "a run has no wider character, no long gap, and needs its width at both ends" (
  recipe: List<(Width, u8)>,
  first: Width,
  is_stored_wide: Bool,
) {
  codes = run_of(first, 1) + recipe.first_items(8).flat_map(((width, size)) => run_of(width, size))
  stored = if is_stored_wide { :four } else { narrowest_of(codes) }
  bytes = encoded(codes, stored)
  (width, size) = first_run(Span { width: stored, bytes }, 64)
  run = codes[..size]
  expect width == first and narrowest_of(run) == width and narrowest_of(run.last_items(1)) == width
  max_gap = 64 / byte_count(width)
  for gap in run.split_where(code => narrowest_of([code]) == width) {
    expect gap.size <= max_gap + 64
  }

  // It only stops for a wider character or a long gap.
  after = codes[size..].first_items(max_gap + 1)
  next = after.first_where(code => byte_count(narrowest_of([code])) >= byte_count(width))
  if next is some(code) { expect narrowest_of([code]) != width }
}
