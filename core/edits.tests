import ./plain { encoded, expect_good_layout, run_of }
import ./tree { chunks_of, expect_balanced }
import ./width { Width }

pub fn tree_of(codes: [u32]) -> Tree {
  bytes = encoded(codes, :four)
  var packer = Packer.new()
  packer.add_span(Span { width: :four, bytes }, :afresh)
  Tree.over(leaves_of(packer))
}

pub fn expect_holds(tree: Tree, codes: [u32]) {
  expect_balanced(tree)
  chunks = chunks_of(tree)
  expect chunks.flat_map(chunk => chunk.1) == codes
  expect_good_layout(chunks)
}

// Returns runs of every width, at sizes on each side of those that a wider neighbor takes in.
pub fn short_runs() -> List<List<u32>> {
  Width.all.flat_map(width => [1, 80, 100, 200, 260].map(size => run_of(width, size)))
}

// Puts one tree's pages into another.
fn inserted(take tree: Tree, position: Size, new: Tree) -> Tree {
  replace_range(edit tree, position, position, new)
  tree
}

// With pages this small, a merge at one seam often calls for another at the next.
test "short pages that meet beside a wide character are laid out well, on either side" {
  wide = run_of(each(Width.two, Width.four), 1)
  runs = short_runs()
  for near in runs {
    for middle in runs {
      before = inserted(tree_of(middle), middle.size, tree_of(near + wide))
      after = inserted(tree_of(middle), 0, tree_of(wide + near))
      for far in runs {
        expect_holds(inserted(tree_of(far), far.size, before), far + middle + near + wide)
        expect_holds(inserted(tree_of(far), 0, after), wide + near + middle + far)
      }
    }
  }
}
