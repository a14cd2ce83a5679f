import ./plain { decoded, encoded, expect_good_layout, run_of }
import ./tree { expect_balanced }
import ./width { Width }

fn tree_of(codes: [u32]) -> Tree {
  bytes = encoded(codes, :four)
  var packer = Packer.new()
  packer.add_span(Span { width: :four, bytes })
  Tree.over(leaves_of(packer))
}

fn expect_holds(tree: Tree, codes: [u32]) {
  expect_balanced(tree)
  var chunks = List<(Width, List<u32>)>(), position: Size = 0
  while position < tree.size {
    span = tree.locate(position).span
    chunks.push((span.width, decoded(span.bytes, span.width)))
    position += span.size()
  }

  expect chunks.flat_map(chunk => chunk.1) == codes
  expect_good_layout(chunks)
}

// Returns runs of every width, at sizes on each side of those that a wider neighbor takes in.
fn short_runs() -> List<List<u32>> {
  Width.all.flat_map(width => [1, 80, 100, 200, 260].map(size => run_of(width, size)))
}

// Puts one tree's pages into another.
fn inserted(take tree: Tree, position: Size, new: Tree) -> Tree {
  replace_range(edit tree, position, position, new)
  tree
}

// With pages this small, a merge at one seam often calls for another at the next.
test "short pages that meet beside a wide character are laid out well, on either side" {
  wide = run_of(each(Width.two, Width.four), 1)
  runs = short_runs()
  for near in runs {
    for middle in runs {
      before = inserted(tree_of(middle), middle.size, tree_of(near + wide))
      after = inserted(tree_of(middle), 0, tree_of(wide + near))
      for far in runs {
        expect_holds(inserted(tree_of(far), far.size, before), far + middle + near + wide)
        expect_holds(inserted(tree_of(far), 0, after), wide + near + middle + far)
      }
    }
  }
}
