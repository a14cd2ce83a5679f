// Edits to a tree that keep its layout good: every chunk at its narrowest width and within its size
// limit, and no two neighbors that should be merged.
//
// An edit lays out the leaves that it changes in a list, and then changes the tree once.
import ./layout { Shape, should_merge }
import ./span { Span }
import ./tree as trees { Tree }

// Up to this many characters, it's quicker to list a range's leaves than to share its branches.
pub const max_listed_size = 128 * 1024

pub fn slice(tree: Tree, start: Size, end: Size) -> Tree {
  if start == end { return Tree.empty() }
  if end - start == tree.size { return tree }
  if end - start > max_listed_size {
    var part = copy tree
    splice(edit part, end, tree.size, Span.empty())
    splice(edit part, 0, start, Span.empty())
    return part
  }

  (first, last) = (tree.locate(start), tree.locate(end - 1))
  head = first.span.slice(start - first.start, min(end, first.end()) - first.start)
  var leaves = leaves_of([head])
  if last.start > first.start {
    append_leaves(edit leaves, tree, first.end(), last.start)
    append_merging(edit leaves, leaves_of([last.span.slice(0, end - last.start)]))
  }

  Tree.over(leaves)
}

pub fn append(edit tree: Tree, take more: Tree) {
  seam = tree.size
  tree = trees.joined(tree, more)
  if 0 < seam < tree.size { merge_around(edit tree, seam) }
}

// Replaces a range of a tree that isn't empty with at most a chunk's worth of characters.
pub fn splice(edit tree: Tree, start: Size, end: Size, new: Span) {
  if start == end and new.size() == 0 { return }
  (head, tail) = cut_ends(tree, start, end)
  leaves = leaves_of([head, new, tail])
  replace_leaves(edit tree, start - head.size(), end + tail.size(), leaves)
}

pub fn replace_range(edit tree: Tree, start: Size, end: Size, new: Tree) {
  if tree.size == 0 or new.size > max_listed_size {
    tail = slice(tree, end, tree.size)
    splice(edit tree, start, tree.size, Span.empty())
    append(edit tree, new)
    return append(edit tree, tail)
  }

  (head, tail) = cut_ends(tree, start, end)
  var leaves = leaves_of([head])
  append_leaves(edit leaves, new, 0, new.size)
  append_merging(edit leaves, leaves_of([tail]))
  replace_leaves(edit tree, start - head.size(), end + tail.size(), leaves)
}

// Returns what's left before and after a range, of the leaves that an edit there has to replace.
// There's always at least one of those.
fn cut_ends(tree: Tree, start: Size, end: Size) -> (Span, Span) {
  first = tree.locate(min(start, tree.size - 1))
  last = if end <= first.end() { first } else { tree.locate(end - 1) }
  (first.span.slice(0, start - first.start), last.span.slice(end - last.start, last.span.size()))
}

// Merges the leaf that holds a position with its neighbors, if they should be.
pub fn merge_around(edit tree: Tree, position: Size) {
  (start, leaf) = tree.leaf_at(position)
  replace_leaves(edit tree, start, start + leaf.size, [leaf])
}

// Puts leaves in place of a range of whole ones, along with any neighbors that they merge with.
fn replace_leaves(edit tree: Tree, start: Size, end: Size, take new: List<Tree>) {
  var leaves = new, first = start, last = end
  loop {
    if last < tree.size {
      (_, next) = tree.leaf_at(last)
      if leaves.is_empty() or should_merge_leaves(leaves[leaves.size - 1], next) {
        last += next.size
        leaves.push(next)
        merge_at(edit leaves, leaves.size - 1)
        continue
      }
    }

    if first == 0 or leaves.is_empty() { break }
    (_, previous) = tree.leaf_at(first - 1)
    if not should_merge_leaves(previous, leaves[0]) { break }
    first -= previous.size
    leaves.insert(0, previous)
    merge_at(edit leaves, 1)
  }

  tree.replace_leaves(first, last, leaves)
}

fn append_leaves(edit leaves: List<Tree>, tree: Tree, start: Size, end: Size) {
  if start == end { return }
  seam = leaves.size
  tree.append_leaves_to(edit leaves, start, end)
  merge_at(edit leaves, seam)
}

fn append_merging(edit leaves: List<Tree>, take more: List<Tree>) {
  seam = leaves.size
  leaves.append(more)
  merge_at(edit leaves, seam)
}

// Merges the leaf at an index with the one before it, if they should be.
// allow(may-not-terminate): Each merge leaves fewer chunks.
fn merge_at(edit leaves: List<Tree>, seam: Int) {
  if seam <= 0 or seam >= leaves.size { return }
  if not should_merge_leaves(leaves[seam - 1], leaves[seam]) { return }
  var merged = copy leaves[seam - 1].chunk()
  merged.splice(merged.size(), merged.size(), leaves[seam].chunk().span())
  leaves.replace_range(seam - 1, seam + 1, [Tree.leaf(merged)])

  // Widening one of them can bring it close enough to its other neighbor to merge again.
  merge_at(edit leaves, seam)
  merge_at(edit leaves, seam - 1)
}

fn should_merge_leaves(left: Tree, right: Tree) -> Bool {
  should_merge(Shape.of(left.chunk().span()), Shape.of(right.chunk().span()))
}

// Copies characters into leaves. Cutting them afresh also frees any narrow runs that were typed
// into a wide chunk.
pub fn leaves_of(spans: [Span]) -> List<Tree> {
  var leaves = List<Tree>()
  for span in spans {
    for chunk in take layout.cut(span) {
      leaves.push(Tree.leaf(chunk))
      merge_at(edit leaves, leaves.size - 1)
    }
  }

  leaves
}
