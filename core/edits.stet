// Edits to a tree that keep its layout good: every chunk at its narrowest width and within its size
// limit, and no two neighbors that should be merged.
import ./chunk { Chunk }
import ./layout { Shape, max_chunk_bytes, should_merge }
import ./span { Span }
import ./tree as trees { Tree }

pub fn slice(tree: Tree, start: Size, end: Size) -> Tree {
  var part = tree.slice(start, end)
  if part.size == 0 or part.size == tree.size { return part }

  // Only the first chunk and the last have changed.
  merge_seams(edit part, 0, 1)
  last_seam = part.locate(part.size - 1).start
  merge_seams(edit part, last_seam, last_seam)
  part
}

pub fn append(edit tree: Tree, take more: Tree) {
  seam = tree.size
  tree = trees.joined(tree, more)
  merge_seams(edit tree, seam, seam)
}

pub fn replace_range(edit tree: Tree, start: Size, end: Size, new: Tree) {
  if new.size == 0 { return splice(edit tree, start, end, Span.empty()) }
  if new.size <= max_chunk_bytes {
    span = new.locate(0).span
    if span.size() == new.size { return splice(edit tree, start, end, span) }
  }

  rejoin(edit tree, start, end, new)
}

// Replaces a range with a few characters. If the range is within one chunk, it's done there.
pub fn splice(edit tree: Tree, start: Size, end: Size, new: Span) {
  if start == end and new.size() == 0 { return }
  if tree.size == 0 { return append(edit tree, Tree.of(layout.cut(new))) }

  found = tree.locate(if start == end and start > 0 { start - 1 } else { start })
  if end > found.end() {
    return rejoin(edit tree, start, end, Tree.of(layout.cut(new)))
  }

  // Cutting the old text afresh also frees any narrow runs that were typed into a wide chunk.
  (chunk_start, size) = (found.start, found.span.size())
  parts = [found.span.slice(0, start - chunk_start), new, found.span.slice(end - chunk_start, size)]
  new_size = size - (end - start) + new.size()
  tree.replace_chunk(chunk_start, parts.flat_map(part => layout.cut(part)))
  merge_seams(edit tree, chunk_start, chunk_start + new_size)
}

fn rejoin(edit tree: Tree, start: Size, end: Size, take new: Tree) {
  tail = slice(tree, end, tree.size)
  if start < tree.size { tree = slice(tree, 0, start) }
  append(edit tree, new)
  append(edit tree, tail)
}

// Merges neighbors at each seam between chunks, from `first`, which is one, up to the next that's
// at or after `last`.
pub fn merge_seams(edit tree: Tree, first: Size, last: Size) {
  var seam = first, stop = last
  while seam < tree.size {
    right = tree.locate(seam)
    right_end = right.end()
    if seam > 0 {
      left = tree.locate(seam - 1)
      if should_merge(Shape.of(left.span), Shape.of(right.span)) {
        left_start = left.start
        merge_at(edit tree, left_start, seam)

        // Widening one of them can bring it close enough to its other neighbor to merge again.
        (seam, stop) = (left_start, max(stop, right_end))
        continue
      }
    }

    if seam >= stop { return }
    seam = right_end
  }
}

fn merge_at(edit tree: Tree, left_start: Size, seam: Size) {
  var merged = Chunk.of(tree.locate(left_start).span)
  merged.splice(merged.size(), merged.size(), tree.locate(seam).span)
  tree.replace_chunk(seam, [])
  tree.set_chunk(left_start, merged)
}
