// Slicing and joining.
import /core/plain { Run, codes_of, run_of }
import /core/width { Width }
import /narrow { String, expect_holds, join, shapes_of }

test "a slice that leaves out the emoji is narrow, and in one chunk" {
  string = String.of_codes(run_of(:one, 1000) + run_of(:four, 1) + run_of(:one, 999))
  expect shapes_of(string.slice(0, 1000)) == [(:one, 1000)]
  expect shapes_of(string.slice(1001, 2000)) == [(:one, 999)]
  expect shapes_of(join([string.slice(0, 1000), string.slice(1001, 2000)])) == [(:one, 1999)]
}

test "a merge that widens a chunk can lead to another" {
  parts = [run_of(:four, 10), run_of(:one, 100), run_of(:two, 1)].map(run => String.of_codes(run))
  expect shapes_of(join(parts[..2])) == [(:four, 10), (:one, 100)]
  expect shapes_of(join(parts)) == [(:four, 111)]
  expect shapes_of(join([parts[2], join([parts[1], parts[0]])])) == [(:four, 111)]
}

test "joining agrees with lists" (parts: List<Run>, separator: Run) {
  lists = parts.first_items(8).map(run => codes_of([run]))
  between = codes_of([separator])
  strings = lists.map(codes => String.of_codes(codes))
  expect_holds(join(strings), lists.flatten())
  expect_holds(join(strings, String.of_codes(between)), lists.join(between))
}

test "many short parts of mixed widths are joined, over several batches" {
  lists = List.filled_by(1500, i => run_of(Width.all[i * i % 7 % 3], i * 7 % 100, i))
  between = run_of(each(Width.all), each(1, 3))
  strings = lists.map(codes => String.of_codes(codes))
  expect_holds(join(strings, String.of_codes(between)), lists.join(between))
}

test "a short slice across chunks is one chunk, at the width that it needs" {
  codes = run_of(:one, 1024) + run_of(each(:two, :four), 32) + run_of(:one, 1000)
  string = String.of_codes(codes)
  for start in 890..1060 by 5 {
    for end in start + 127..=start + 129 {
      expect_holds(string.slice(start, end), codes[start..end])
    }

    expect shapes_of(string.slice(start, start + 128)).size == 1
  }
}

test "a separator leaves no trace if there are fewer than two parts" {
  separator = String.of_text("🎉")
  expect_holds(join([], separator), [])
  only = join([String.of_text("ab")], separator)
  expect only.to_text() == "ab" and only.memory().total_bytes() == 2
}
