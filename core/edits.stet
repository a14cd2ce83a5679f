// Slices, joins and replaces ranges of a tree, and keeps its layout good: every chunk at its
// narrowest width and within its size limit, and no two neighbors that should be merged.
//
// An edit lays out the leaves that it changes in a list, and then puts them in the tree. A long
// range is cut out and joined on instead, so that its branches are shared.
must only panic explicitly

import ./chunk { Chunk }
import ./layout { Cutting, max_chunk_bytes }
import ./leaves { leaves_of, leaves_of_chunk, leaves_of_range, max_listed_size }
import ./lists { spliced }
import ./merging { append_and_merge, append_range_and_merge, replace_and_merge }
import ./page { Packer }
import ./span { Span }
import ./tree as trees { Tree }

pub fn slice(tree: Tree, start: Size, end: Size) -> Tree {
  proved require tree.is_tidy_or_empty(), start <= end <= tree.size
  claim result.is_tidy_or_empty() and result.codes == tree.codes[start..end]

  if start == end { return Tree.empty() }
  if end - start == tree.size { return tree }
  if end - start > max_listed_size {
    var part = copy tree
    splice(edit part, end, tree.size, Span.empty())
    splice(edit part, 0, start, Span.empty())
    return part
  }

  (first_start, first) = tree.leaf_at(start)
  first_end = first_start + first.size
  var leaves = leaves_of_range(first, start - first_start, min(end, first_end) - first_start)
  if end > first_end {
    (last_start, last) = tree.leaf_at(end - 1)
    append_range_and_merge(edit leaves, tree, first_end, last_start)
    append_and_merge(edit leaves, leaves_of_range(last, 0, end - last_start))
  }

  Tree.over(leaves)
}

pub fn append(edit tree: Tree, take more: Tree) {
  proved require tree.is_tidy_or_empty(), more.is_tidy_or_empty()
  claim tree.is_tidy_or_empty() and tree.codes == old tree.codes + more.codes

  seam = tree.size
  tree = trees.joined(tree, more)
  if 0 < seam < tree.size {
    // Putting the leaf after the seam in its own place merges it with its neighbors.
    (start, leaf) = tree.leaf_at(seam)
    replace_and_merge(edit tree, start, start + leaf.size, [leaf])
  }
}

// Replaces a range of a tree that isn't empty with at most a chunk's worth of characters.
pub fn splice(edit tree: Tree, start: Size, end: Size, new: Span) {
  proved require tree.is_tidy_or_empty(),
    start <= end <= tree.size,
    tree.size > 0 or new.size() == 0
  claim tree.is_tidy_or_empty() and tree.codes == spliced(old tree.codes, start, end, new.codes())

  if start == end and new.size() == 0 { return }
  ends = Ends.of(tree, start, end)
  var packer = Packer.new()
  packer.add_range(ends.first.page(), 0, start - ends.first_start, :afresh)
  packer.add_span(new, :afresh)
  packer.add_range(ends.last.page(), end - ends.last_start, ends.last.size, :afresh)
  (first, last, leaves) = (ends.first_start, ends.last_start + ends.last.size, leaves_of(packer))
  replace_and_merge(edit tree, first, last, leaves)
}

// Puts a chunk in place of the one that has a range.
pub fn set_chunk(edit tree: Tree, start: Size, end: Size, take chunk: Chunk, cutting: Cutting) {
  proved require tree.is_tidy_or_empty(), tree.has_chunk(start, end)
  proved require 0 < chunk.span().bytes.size <= max_chunk_bytes
  claim tree.is_tidy_or_empty() and tree.codes == spliced(old tree.codes, start, end, chunk.codes())

  (first, leaf) = tree.leaf_at(start)
  last = first + leaf.size

  // An uncut chunk is always packed, which gives back the spare room that it had for typing.
  leaves: List<Tree> = if cutting is :afresh and leaf.page().has_one_chunk() {
    leaves_of_chunk(chunk, cutting)
  } else {
    var packer = Packer.new()
    packer.add_range(leaf.page(), 0, start - first, cutting)
    packer.add_span(chunk.span(), cutting)
    packer.add_range(leaf.page(), end - first, leaf.size, cutting)
    leaves_of(packer)
  }

  replace_and_merge(edit tree, first, last, leaves)
}

pub fn replace_range(edit tree: Tree, start: Size, end: Size, new: Tree) {
  proved require tree.is_tidy_or_empty(), new.is_tidy_or_empty(), start <= end <= tree.size
  claim tree.is_tidy_or_empty() and tree.codes == spliced(old tree.codes, start, end, new.codes)

  if tree.size == 0 or new.size > max_listed_size {
    tail = slice(tree, end, tree.size)
    splice(edit tree, start, tree.size, Span.empty())
    append(edit tree, new)
    return append(edit tree, tail)
  }

  ends = Ends.of(tree, start, end)
  var leaves = leaves_of_range(ends.first, 0, start - ends.first_start)
  append_range_and_merge(edit leaves, new, 0, new.size)
  append_and_merge(edit leaves, leaves_of_range(ends.last, end - ends.last_start, ends.last.size))
  (first, last) = (ends.first_start, ends.last_start + ends.last.size)
  replace_and_merge(edit tree, first, last, leaves)
}

// The first and last of the leaves that an edit to a range replaces. They may be the same one.
type Ends { first: read Tree, first_start: Size, last: read Tree, last_start: Size }

fn Ends.of(tree: Tree, start: Size, end: Size) -> Ends {
  proved require tree.is_tidy(), start <= end <= tree.size
  claim tree.has_leaf(result.first_start, result.first)
    and tree.has_leaf(result.last_start, result.last)
  claim result.first_start <= start <= result.first_start + result.first.size
  claim result.first_start <= result.last_start <= end <= result.last_start + result.last.size

  (first_start, first) = tree.leaf_at(max(start - 1, 0))
  if end <= first_start + first.size {
    return Ends { first, first_start, last: first, last_start: first_start }
  }

  (last_start, last) = tree.leaf_at(end - 1)
  Ends { first, first_start, last, last_start }
}
