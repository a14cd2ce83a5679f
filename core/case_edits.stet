// Changes the case of a range of a tree. casing.stet maps the characters.
must only panic explicitly

import ./casing { Case, chunk_in_case, find_change, recased }
import ./chunk { Chunk }
import ./layout { Cutting }
import ./leaves { are_valid_chunks, codes_of_chunks, leaves_of_chunks, max_listed_size }
import ./merging { append_and_merge, replace_and_merge }
import ./page { Page }
import ./reach { keeps_layout }
import ./tree { Tree, codes_of, is_row }

// Changes the case of a range. Its chunks keep their ends and their widths if they can, so that the
// memory report stays the same. A leaf in which nothing changes is left in place, and stays shared.
//
// It takes a batch of leaves at a time, so a long range is never held twice over. A batch ends with
// a whole leaf, since a chunk that's half done may need a width that the finished one doesn't.
pub fn change_case(edit tree: Tree, start: Size, end: Size, case: Case) {
  proved require tree.is_tidy_or_empty(), start <= end <= tree.size
  claim tree.is_tidy_or_empty() and tree.codes == recased(old tree.codes, start, end, case)

  var done = start
  while done < end {
    invariant start <= done <= tree.size and tree.is_tidy_or_empty()
    invariant tree.codes == recased(old tree.codes, start, min(done, end), case)

    (first, _) = tree.leaf_at(done)
    var batch = List<Tree>(), last = first, skipped: Size = 0
    while skipped == 0 and last < min(done + max_listed_size, end) {
      // The batch will replace the leaves from `first` up to `last`, and ends at one that's
      // skipped.
      invariant tree.has_leaves(first, last) and is_row(batch, 0) and last + skipped <= tree.size
      invariant last + skipped == first or last + skipped > done
      invariant codes_of(batch) + tree.codes[last..last + skipped]
        == recased(tree.codes, done, end, case)[first..last + skipped]

      (_, leaf) = tree.leaf_to_read_at(last)
      (page_start, page_end) = (max(done - last, 0), min(end - last, leaf.size))
      if first_change(leaf.page(), page_start, page_end, case) is some(at) {
        append_and_merge(edit batch, page_in_case(leaf.page(), at, page_end, case))
        last += leaf.size
      } else {
        skipped = leaf.size
      }
    }

    if first < last { replace_and_merge(edit tree, first, last, batch) }
    done = last + skipped
  }
}

// Returns the position of the first character in a range that a case changes.
fn first_change(page: Page, start: Size, end: Size, case: Case) -> Size? {
  proved require start <= end <= page.codes.size
  claim every i in start..(result else end) { case.mapping_of(page.codes[i]) == page.codes[i] }
  claim if result is some(at) {
    start <= at < end and case.mapping_of(page.codes[at]) != page.codes[at]
  }

  for piece in page.pieces(start, end) {
    invariant start <= _rest.position
    invariant every i in start.._rest.position { case.mapping_of(page.codes[i]) == page.codes[i] }

    index = find_change(piece.span, case)
    if index < piece.span.size() { return piece.start + index }
  }

  none
}

// If one chunk can't keep its layout, they're all cut afresh. Otherwise a wide one with a narrow
// end could take in a neighbor that has narrowed.
fn page_in_case(page: Page, start: Size, end: Size, case: Case) -> List<Tree> {
  claim is_row(result, 0) and codes_of(result) == recased(page.codes, start, end, case)

  spec expected = recased(page.codes, start, end, case)

  var chunks = List<Chunk>(), cutting = Cutting.uncut
  for piece in page.pieces(0, page.size()) {
    invariant page.is_cut(_rest.position) and codes_of_chunks(chunks) == expected[.._rest.position]

    // A chunk that has widened may be too large, but then it's cut.
    invariant cutting is :afresh or are_valid_chunks(chunks)

    chunk = chunk_in_case(piece.span, start - piece.start, end - piece.start, case)
    if cutting is :uncut and not keeps_layout(piece.span, chunk.span()) { cutting = :afresh }
    chunks.push(chunk)
  }

  leaves_of_chunks(chunks, cutting)
}
