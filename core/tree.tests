import random
import ./fixtures { chunk_of, read_chunks }
import ./page { expect_well_formed }
import ./tally { expect_tally_of }
import ./width { Width }

// Each character is a different number, so any that's out of place is seen. The chunks are tiny,
// which makes a deep tree from little text.
fn numbered(first: Int, chunk_count: Int) -> (Tree, List<u32>) {
  var leaves = List<Tree>(), all = List<u32>()
  for i in 0..chunk_count {
    codes = List.filled_by(1 + i % 3, k => u32(first + all.size + k))
    leaves.push(leaf_of(codes))
    all.extend(codes)
  }

  (Tree.over(leaves), all)
}

pub fn leaf_of(codes: [u32]) -> Tree { Tree.leaf(Page.of_chunk(chunk_of(codes))) }

pub fn chunks_of(tree: Tree) -> List<(Width, List<u32>)> {
  read_chunks(tree.size, position => tree.locate(position))
}

// Checks the tree's balance, and all the sizes and tallies that it keeps.
pub fn expect_balanced(tree: Tree, is_root: Bool = true) {
  match tree.node {
    :empty => expect is_root and tree.size == 0 and tree.tally == Tally {}
    :leaf(page) => {
      expect tree.size == page.size() and tree.size > 0
      expect_well_formed(page.value)
      expect tree.tally == page.tally()
    }
    :branch(branch) => {
      expect (if is_root { 2 } else { 16 }) <= branch.children.size <= 32
      var end = 0, tally = Tally {}
      for i, child in branch.children {
        expect_balanced(child, false)
        expect child.height() == branch.height - 1 and branch.starts[i] == end
        end += child.size
        tally = tally.then(child.tally)
      }

      expect tree.size == end and tree.tally == tally
      expect branch.starts[branch.children.size..].all(unused => unused == Int.max_value())
    }
  }
}

fn expect_holds(tree: Tree, codes: [u32]) {
  expect_balanced(tree)
  expect chunks_of(tree).flat_map(chunk => chunk.1) == codes
}

// These give trees of each height up to three, with roots that are as full and as empty as can be.
const chunk_counts = [0, 1, 2, 15, 16, 32, 33, 80, 512, 1024, 1025, 2200]

test "a tree of any number of chunks is balanced, and finds each character" {
  (tree, codes) = numbered(0, each(chunk_counts))
  expect_holds(tree, codes)
  for position, code in codes {
    found = tree.locate(position)
    expect found.span.at(position - found.start) == code
  }
}

test "trees of any two heights join into a balanced one" {
  (left, left_codes) = numbered(0, each(chunk_counts))
  (right, right_codes) = numbered(5000, each(chunk_counts))
  expect_holds(joined(left, right), left_codes + right_codes)
  expect_holds(left, left_codes)
  expect_holds(right, right_codes)
}

test "a range's leaves can be listed, removed or replaced, wherever it starts and ends" {
  set_time_limit(120s)
  (original, codes) = numbered(0, each(chunk_counts))
  (new_tree, new_codes) = numbered(5000, each(0, 1, 80))
  var new = List<Tree>()
  if new_tree.size > 0 { new_tree.append_leaves_to(edit new, 0, new_tree.size) }
  positions = [0, 1, 2, 31, 62, 63, 65, 1023, 1024, 1600, 2047, 4399].filter(at => at < codes.size)
  for start in positions {
    for end in positions + [codes.size] {
      if start >= end { continue }
      (first, last) = (original.locate(start).start, original.locate(end - 1).end())
      var tree = copy original, listed = List<Tree>()
      tree.append_leaves_to(edit listed, start, end)
      expect_holds(Tree.over(listed), codes[first..last])
      tree.replace_leaves(start, end, new)
      expect_holds(tree, codes[..first] + new_codes + codes[last..])
    }
  }

  expect_holds(original, codes)
}

test "a tree stays balanced through random replacements" {
  var rng = random.new(each(0..8))
  var (tree, model) = numbered(0, 2500)
  for _ in 0..40 {
    start = tree.locate(rng.below(tree.size)).start
    end = tree.locate(start + rng.below(min(tree.size - start, 1 << rng.below(13)))).end()
    new = List.filled_by(
      rng.between(Int(end - start == tree.size), 1 << rng.below(12)),
      i => u32(i),
    )
    tree.replace_leaves(start, end, new.map(code => leaf_of([code])))
    model.replace_range(start, end, new)
    expect_holds(tree, model)
  }
}

test "a new chunk moves the later positions, and leaves a copy alone" {
  (original, codes) = numbered(0, 1100)
  position = each(0, 100, 2198)
  var tree = copy original
  found = original.locate(position)
  tree.replace_leaves(position, position + 1, [leaf_of([0x1_0000, 7, 8, 9])])
  expect_holds(tree, codes[..found.start] + [0x1_0000, 7, 8, 9] + codes[found.end()..])
  expect_holds(original, codes)
}

test "a tree stays balanced as its chunks are removed, down to none" {
  set_time_limit(120s)
  (original, codes) = numbered(0, 1060)
  var tree = copy original, model = copy codes
  percent = each(0, 37, 100)
  while tree.size > 0 {
    found = tree.locate((tree.size - 1) * percent / 100)
    start = found.start
    model.remove_range(start, found.end())
    tree.replace_leaves(start, start + 1, [])
    expect_holds(tree, model)
  }

  expect_holds(original, codes)
}

test "a tree stays balanced as one chunk becomes many" {
  count = each(1, 2, 33, 1100)
  (original, codes) = numbered(0, each(1, 32, 1024))
  var tree = original, model = codes
  found = tree.locate(tree.size / 2)
  start = found.start
  new = List.filled_by(count, i => u32(9000 + i))
  model.replace_range(start, found.end(), new)
  tree.replace_leaves(start, start + 1, new.map(code => leaf_of([code])))
  expect_holds(tree, model)
}

test "a CR and an LF in different leaves are one break, at every level of a tree" {
  count = each(1, 2, 33, 1100)
  codes: List<u32> = [0x0a, 0x1_f389, 0x0d]
  var tree = Tree.over(List.filled(count, leaf_of(codes))), model = codes.repeat(count)
  expect_tally_of(tree.tally, model)
  expect_tally_of(joined(tree, tree).tally, model + model)

  // This parts a CR from its LF, on each side.
  start = 3 * (count / 2)
  tree.replace_leaves(start, start + 3, [leaf_of([0xe9])])
  model.replace_range(start, start + 3, [0xe9])
  expect_holds(tree, model)
  expect_tally_of(tree.tally, model)
}
