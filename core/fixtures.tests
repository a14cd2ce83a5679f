// Makes chunks for the tests and reads them back. Unlike plain.tests, it calls the package's code.
import ./chunk { Chunk }
import ./page { Located }
import ./plain { decoded, encoded }
import ./span { Span }
import ./width { Width }

pub fn chunk_of(codes: [u32]) -> Chunk {
  bytes = encoded(codes, :four)
  Chunk.of(Span { width: :four, bytes })
}

// Returns a chunk's width and characters, as `expect_good_layout` takes them.
pub fn contents_of(span: Span) -> (Width, List<u32>) {
  (span.width, decoded(span.bytes, span.width))
}

// Returns the contents of each chunk in a page or a tree, given its size and its `locate`.
pub fn read_chunks(size: Size, locate: fn(Size) -> Located) -> List<(Width, List<u32>)> {
  var chunks = List<(Width, List<u32>)>(), position: Size = 0
  while position < size {
    found = locate(position)
    expect found.start == position and locate(found.end() - 1).start == position
    chunks.push(contents_of(found.span))
    position = found.end()
  }

  chunks
}
