// Merges chunks that have become neighbors, and leaves the others as they are.
//
// An edit puts leaves side by side with one of the three public functions. Each calls `merge_at` on
// the seams that it makes, and that packs the leaves on both sides again.
//
// Cutting them afresh wouldn't do. That frees the narrow characters at a wide chunk's far end,
// which may then belong with the next chunk, and so on through all of a repetitive string.
//
// Here a change can only pass along a few chunks, since it has just two ways to go:
// - A merge makes a chunk larger, and a chunk only holds so much.
// - A cut makes a chunk smaller, but only the wider of the two, and there are only three widths.
must only panic explicitly

import ./chunk { Chunk }
import ./layout { Shape, should_merge }
import ./leaves { are_valid_chunks, codes_of_chunks, leaves_of, leaves_of_chunks }
import ./lists { spliced }
import ./page { Packer, Page }
import ./reach { cut_for_long_end }
import ./tree { Tree, codes_of, is_row }

// Puts leaves in place of a range of whole ones, along with any neighbors that they merge with.
pub fn replace_and_merge(edit tree: Tree, start: Size, end: Size, take new: List<Tree>) {
  proved require tree.is_tidy_or_empty(), start < end, tree.has_leaves(start, end), is_row(new, 0)
  claim tree.is_tidy_or_empty() and tree.codes == spliced(old tree.codes, start, end, codes_of(new))

  spec expected = spliced(tree.codes, start, end, codes_of(new))

  var leaves = new, first = start, last = end
  loop {
    invariant first < last and tree.has_leaves(first, last) and is_row(leaves, 0)
    invariant spliced(tree.codes, first, last, codes_of(leaves)) == expected

    if last < tree.size {
      (_, next) = tree.leaf_at(last)
      if leaves.is_empty() or should_merge_leaves(leaves[leaves.size - 1], next) {
        last += next.size
        leaves.push(next)
        merge_at(edit leaves, leaves.size - 1)
        continue
      }
    }

    if first == 0 or leaves.is_empty() { break }
    (_, previous) = tree.leaf_at(first - 1)
    if not should_merge_leaves(previous, leaves[0]) { break }
    first -= previous.size
    leaves.insert(0, previous)
    merge_at(edit leaves, 1)
  }

  tree.replace_leaves(first, last, leaves)
}

// Appends leaves to a list, and merges where they meet it.
pub fn append_and_merge(edit leaves: List<Tree>, take more: List<Tree>) {
  proved require is_row(leaves, 0), is_row(more, 0)
  claim is_row(leaves, 0) and codes_of(leaves) == codes_of(old leaves) + codes_of(more)

  seam = leaves.size
  leaves.append(more)
  merge_at(edit leaves, seam)
}

// The same, for a range of a tree's leaves.
pub fn append_range_and_merge(edit leaves: List<Tree>, tree: Tree, start: Size, end: Size) {
  proved require tree.is_tidy_or_empty(), tree.has_leaves(start, end), is_row(leaves, 0)
  claim is_row(leaves, 0) and codes_of(leaves) == codes_of(old leaves) + tree.codes[start..end]

  if start == end { return }
  seam = leaves.size
  tree.append_leaves_to(edit leaves, start, end)
  merge_at(edit leaves, seam)
}

// Merges the chunks that meet before the leaf at an index, if they should be.
//
// That can call for a merge with the next leaf on either side, but only a few times, for the reason
// at the top of this file.
fn merge_at(edit leaves: List<Tree>, seam: Int) {
  proved require is_row(leaves, 0)
  claim is_row(leaves, 0) and codes_of(leaves) == codes_of(old leaves)

  if not should_merge_at(leaves, seam) { return }
  if merged_at_one_width(leaves[seam - 1].page(), leaves[seam].page()) is some(merged) {
    return leaves.replace_range(seam - 1, seam + 1, merged)
  }

  var start = seam - 1, end = seam + 1
  loop {
    invariant is_row(leaves, 0) and codes_of(leaves) == codes_of(old leaves)
    decreases start + leaves.size - end

    merged = merged_at_any_widths(leaves[start..end])
    merged_end = start + merged.size
    leaves.replace_range(start, end, merged)
    end = merged_end
    if should_merge_at(leaves, end) {
      end += 1
    } else if should_merge_at(leaves, start) {
      start -= 1
    } else {
      return
    }
  }
}

// Most chunks that meet have the same width. Merging them widens nothing and calls for no other
// merge, so they're copied straight from their pages. Returns none if the widths differ.
fn merged_at_one_width(left: Page, right: Page) -> List<Tree>? {
  claim if result is some(row) { is_row(row, 0) and codes_of(row) == left.codes + right.codes }

  if left.last_shape().width != right.first_shape().width { return none }
  var packer = Packer.new()
  packer.add_range(left, 0, left.size(), :uncut)
  packer.add_range(right, 0, right.size(), :uncut)
  leaves_of(packer)
}

fn merged_at_any_widths(leaves: [Tree]) -> List<Tree> {
  proved require is_row(leaves, 0)
  claim is_row(result, 0) and codes_of(result) == codes_of(leaves)

  var chunks = List<Chunk>()
  for _index, leaf in leaves {
    invariant are_valid_chunks(chunks) and codes_of_chunks(chunks) == codes_of(leaves[.._index])

    append_chunks(edit chunks, leaf.page())
  }

  merge_neighbors(edit chunks)
  leaves_of_chunks(chunks, :uncut)
}

fn append_chunks(edit chunks: List<Chunk>, page: Page) {
  proved require are_valid_chunks(chunks)
  claim are_valid_chunks(chunks)
    and codes_of_chunks(chunks) == codes_of_chunks(old chunks) + page.codes

  for piece in page.pieces(0, page.size()) {
    invariant page.is_cut(_rest.position) and are_valid_chunks(chunks)
    invariant codes_of_chunks(chunks) == codes_of_chunks(old chunks) + page.codes[.._rest.position]

    chunks.push(Chunk.of(piece.span))
  }
}

fn merge_neighbors(edit chunks: List<Chunk>) {
  proved require are_valid_chunks(chunks)
  claim are_valid_chunks(chunks) and codes_of_chunks(chunks) == codes_of_chunks(old chunks)
  claim every i in 1..chunks.size { not belong_together(chunks[i - 1], chunks[i]) }

  var seam = 1
  while seam < chunks.size {
    invariant seam >= 1
      and are_valid_chunks(chunks)
      and codes_of_chunks(chunks) == codes_of_chunks(old chunks)
    invariant every i in 1..min(seam, chunks.size) { not belong_together(chunks[i - 1], chunks[i]) }

    if belong_together(chunks[seam - 1], chunks[seam]) {
      parts = merged(chunks[seam - 1], chunks[seam])
      chunks.replace_range(seam - 1, seam + 1, parts)
      seam = max(seam - 1, 1)
    } else {
      seam += 1
    }
  }
}

// Returns one chunk, unless that would widen text that's too far from a wide character. Then the
// narrower neighbor takes the narrow end that faces it, which makes it too long to be merged.
fn merged(left: Chunk, right: Chunk) -> List<Chunk> {
  proved require left.size() > 0, belong_together(left, right)
  claim are_valid_chunks(result) and codes_of_chunks(result) == left.codes() + right.codes()

  var both = copy left
  both.splice(left.size(), left.size(), right.span())
  cut = cut_for_long_end(both.span()) else return [both]
  [Chunk.of(both.span().slice(0, cut)), Chunk.of(both.span().slice(cut, both.size()))]
}

fn should_merge_at(leaves: [Tree], seam: Int) -> Bool {
  proved require is_row(leaves, 0)

  0 < seam < leaves.size and should_merge_leaves(leaves[seam - 1], leaves[seam])
}

fn should_merge_leaves(left: Tree, right: Tree) -> Bool {
  proved require left.is_leaf(), right.is_leaf()

  should_merge(left.page().last_shape(), right.page().first_shape())
}

fn belong_together(left: Chunk, right: Chunk) -> Bool {
  should_merge(Shape.of(left.span()), Shape.of(right.span()))
}
