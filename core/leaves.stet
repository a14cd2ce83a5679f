// Packs characters into new leaves for a tree.
must only panic explicitly

import ./chunk { Chunk }
import ./layout { Cutting, max_chunk_bytes }
import ./page { Packer, Page, is_valid_chunk }
import ./tree { Tree, codes_of, is_row }

// Up to this many characters, it's quicker to list a range's leaves than to share its branches.
pub const max_listed_size = 128 * 1024

pub fn leaves_of(take packer: Packer) -> List<Tree> {
  claim is_row(result, 0) and codes_of(result) == packer.codes()

  spec codes = packer.codes()

  var leaves = List<Tree>(), pages = packer.finish()
  while pages.next() is some(page) {
    invariant is_row(leaves, 0) and codes_of(leaves) + pages.codes() == codes

    leaves.push(Tree.leaf(page))
  }

  leaves
}

// Edits may have left long runs of narrow characters in a wide chunk, which cutting it frees. A
// chunk that isn't cut becomes a page without being copied.
pub fn leaves_of_chunk(take chunk: Chunk, cutting: Cutting) -> List<Tree> {
  proved require 0 < chunk.span().bytes.size <= max_chunk_bytes
  claim is_row(result, 0) and codes_of(result) == chunk.codes()

  if cutting is :uncut or chunk.width is :one { return [Tree.leaf(Page.of_chunk(chunk))] }
  var packer = Packer.new()
  packer.add_span(chunk.span(), :afresh)
  leaves_of(packer)
}

pub fn leaves_of_chunks(chunks: [Chunk], cutting: Cutting) -> List<Tree> {
  proved require cutting is :afresh or are_valid_chunks(chunks)
  claim is_row(result, 0) and codes_of(result) == codes_of_chunks(chunks)

  var packer = Packer.new()
  for _index, chunk in chunks {
    invariant packer.codes() == codes_of_chunks(chunks[.._index])

    packer.add_span(chunk.span(), cutting)
  }

  leaves_of(packer)
}

// All of a leaf is shared, and part of one is cut afresh.
pub fn leaves_of_range(leaf: Tree, start: Size, end: Size) -> List<Tree> {
  proved require leaf.is_leaf(), start <= end <= leaf.size
  claim is_row(result, 0) and codes_of(result) == leaf.codes[start..end]

  if end - start == leaf.size { return [leaf] }
  var packer = Packer.new()
  packer.add_range(leaf.page(), start, end, :afresh)
  leaves_of(packer)
}

// The claims are written in these terms, which are never compiled.

pub spec fn codes_of_chunks(chunks: [Chunk]) -> [u32] { chunks.flat_map(chunk => chunk.codes()) }

// Whether none of the chunks is empty or too large, and each is at its narrowest.
pub spec fn are_valid_chunks(chunks: [Chunk]) -> Bool {
  every i in 0..chunks.size { is_valid_chunk(chunks[i].span()) }
}
