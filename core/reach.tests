import ./plain { encoded, farthest_from_wide, reach_of, run_of }
import ./width { Width }

test "a chunk is cut if any character is too far from those that need its width, and only then" {
  (wide, narrow) = each((Width.two, Width.one), (Width.four, Width.one), (Width.four, Width.two))
  reach = reach_of(wide)
  sizes = [0, 1, reach - 1, reach, reach + 1, 2 * reach, 2 * reach + 1]
  (before, between, after) = (each(sizes), each(sizes), each(sizes))
  run = run_of(wide, each(1, 40))
  codes = run_of(narrow, before) + run + run_of(narrow, between) + run + run_of(narrow, after)
  bytes = encoded(codes, wide)
  is_too_far = max(before, after) > reach or between > 2 * reach
  expect should_cut(Span { width: wide, bytes }) == is_too_far
  expect (farthest_from_wide(wide, codes) > reach) == is_too_far
}
