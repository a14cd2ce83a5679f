// Edits to a tree that keep its layout good: every chunk at its narrowest width and within its size
// limit, and no two neighbors that should be merged.
import ./chunk { Chunk }
import ./layout { Shape, should_merge }
import ./tree as trees { Tree }

pub fn slice(tree: Tree, start: Size, end: Size) -> Tree {
  var part = tree.slice(start, end)
  if part.size == 0 or part.size == tree.size { return part }

  // Only the first chunk and the last have changed.
  merge_seams(edit part, 0, 1)
  last_seam = part.locate(part.size - 1).start
  merge_seams(edit part, last_seam, last_seam)
  part
}

pub fn append(edit tree: Tree, take more: Tree) {
  seam = tree.size
  tree = trees.joined(tree, more)
  merge_seams(edit tree, seam, seam)
}

// Merges neighbors at each seam between chunks, from `first`, which is one, up to the next that's
// at or after `last`.
fn merge_seams(edit tree: Tree, first: Size, last: Size) {
  var seam = first, stop = last
  while seam < tree.size {
    right = tree.locate(seam)
    right_end = right.end()
    if seam > 0 {
      left = tree.locate(seam - 1)
      if should_merge(Shape.of(left.span), Shape.of(right.span)) {
        left_start = left.start
        merge_at(edit tree, left_start, seam)

        // Widening one of them can bring it close enough to its other neighbor to merge again.
        (seam, stop) = (left_start, max(stop, right_end))
        continue
      }
    }

    if seam >= stop { return }
    seam = right_end
  }
}

fn merge_at(edit tree: Tree, left_start: Size, seam: Size) {
  right = Chunk.joined([tree.locate(seam).span])
  tree.replace_chunk(seam, [])
  _ = tree.splice_chunk(left_start, seam - left_start, seam - left_start, right.span())
}
