import ./plain { decoded, run_of }
import ./tally { expect_tally_of }
import ./tree { expect_balanced, leaf_of }

// Checks the tree's balance, and what the rope keeps about its open chunk.
pub fn expect_consistent(rope: Rope) {
  rest = rope.rest else return
  expect_balanced(rest.tree)
  expect rest.size == rest.tree.size - rest.stale.size + rope.open.size()
  expect rest.size > 0 and (rope.open.size() == 0) == (rest.stale.size == 0)
  if rope.open.size() > 0 {
    found = rest.tree.locate(rest.open_start)
    expect found.start == rest.open_start and Shape.of(found.span) == rest.stale
  }
}

// Returns the size of the open chunk's earlier version, which the report leaves out.
pub fn stale_bytes(rope: Rope) -> Int {
  if rope.rest is some(rest) { rest.stale.bytes() } else { 0 }
}

fn codes_between(rope: Rope, start: Size, end: Size) -> List<u32> {
  var codes = List<u32>()
  for span in rope.spans(start, end) { codes.append(decoded(span.bytes, span.width)) }
  codes
}

// Returns tiny chunks, with one in the middle that's open and has grown.
fn with_open_chunk() -> (Rope, List<u32>) {
  runs = List.filled_by(20, i => run_of(:one, 1 + i % 3, 3 * i))
  var rope = Rope.of_tree(Tree.over(runs.map(run => leaf_of(run))), :afresh)
  var codes = runs.flatten()
  rope.splice(20, 20, Span { width: :one, bytes: "xyz".bytes })
  codes.replace_range(20, 20, ['x', 'y', 'z'])
  (rope, codes)
}

test "spans cover just the range that was asked for" {
  (rope, codes) = with_open_chunk()
  expect rope.open.size() > 3
  expect_consistent(rope)
  for start in 0..=codes.size {
    for end in start..=codes.size { expect codes_between(rope, start, end) == codes[start..end] }
  }
}

test "a slice has the open chunk's edits, wherever it starts and ends" {
  (rope, codes) = with_open_chunk()
  for start in 0..=codes.size {
    for end in start..=codes.size {
      expect codes_between(rope.slice(start, end), 0, end - start) == codes[start..end]
    }
  }
}

// The open chunk's ends may make or part a CR and an LF, which the tree's tallies don't know.
test "a mark counts the open chunk as it is now, whatever is on each side of its seams" {
  choices: [u8] = "a\r\n".bytes
  (before, after) = (each(choices), each(choices))
  parts: List<List<u32>> = [[before], [each(choices), 'b', each(choices)], [after]]
  leaves = parts.map(codes => leaf_of(codes))
  var rope = Rope.of_tree(Tree.over(leaves), :afresh)
  new: List<u8> = [each(choices), 0xe9, 'c', each(choices)]
  rope.splice(1, 4, Span { width: :one, bytes: new })
  expect rope.open.size() == 4
  codes = codes_between(rope, 0, 6)
  for position in 0..=6 {
    expect rope.mark_at(position).position == position
    expect_tally_of(rope.mark_at(position).tally, codes[..position])
  }
}
