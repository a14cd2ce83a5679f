// Merges chunks that have become neighbors, and leaves the others as they are.
//
// Cutting them afresh wouldn't do. That frees the narrow characters at a wide chunk's far end,
// which may then belong with the next chunk, and so on through all of a repetitive string.
//
// Here a change can only pass along a few chunks, since it has just two ways to go:
// - A merge makes a chunk larger, and a chunk only holds so much.
// - A cut makes a chunk smaller, but only the wider of the two, and there are only three widths.
must only panic explicitly

import ./chunk { Chunk }
import ./layout { Shape, should_merge }
import ./leaves { are_valid_chunks, codes_of_chunks }
import ./reach { cut_for_long_end }

pub fn merge_neighbors(edit chunks: List<Chunk>) {
  proved require are_valid_chunks(chunks)
  claim are_valid_chunks(chunks) and codes_of_chunks(chunks) == codes_of_chunks(old chunks)
  claim every i in 1..chunks.size { not belong_together(chunks[i - 1], chunks[i]) }

  var seam = 1
  while seam < chunks.size {
    invariant seam >= 1
      and are_valid_chunks(chunks)
      and codes_of_chunks(chunks) == codes_of_chunks(old chunks)
    invariant every i in 1..min(seam, chunks.size) { not belong_together(chunks[i - 1], chunks[i]) }

    if belong_together(chunks[seam - 1], chunks[seam]) {
      parts = merged(chunks[seam - 1], chunks[seam])
      chunks.replace_range(seam - 1, seam + 1, parts)
      seam = max(seam - 1, 1)
    } else {
      seam += 1
    }
  }
}

// Returns one chunk, unless that would widen text that's too far from a wide character. Then the
// narrower neighbor takes the narrow end that faces it, which makes it too long to be merged.
fn merged(left: Chunk, right: Chunk) -> List<Chunk> {
  proved require left.size() > 0, belong_together(left, right)
  claim are_valid_chunks(result) and codes_of_chunks(result) == left.codes() + right.codes()

  var both = copy left
  both.splice(left.size(), left.size(), right.span())
  cut = cut_for_long_end(both.span()) else return [both]
  [Chunk.of(both.span().slice(0, cut)), Chunk.of(both.span().slice(cut, both.size()))]
}

fn belong_together(left: Chunk, right: Chunk) -> Bool {
  should_merge(Shape.of(left.span()), Shape.of(right.span()))
}
