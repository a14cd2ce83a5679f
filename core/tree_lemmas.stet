// The lemmas that the tree's claims need.
part of tree

// Says where each child's characters are among those of a row.
proof fn split_row(row: [Tree], start: Int, end: Int) {
  spec (first, last) = (codes_of(row[..start]).size, codes_of(row[..end]).size)

  require 0 <= start <= end <= row.size

  claim first <= last <= codes_of(row).size
  claim codes_of(row[..start]) == codes_of(row)[..first]
  claim codes_of(row[start..end]) == codes_of(row)[first..last]
  claim codes_of(row[end..]) == codes_of(row)[last..]
}

proof fn replacing_keeps_codes(row: [Tree], start: Int, end: Int, new: [Tree]) {
  require 0 <= start <= end <= row.size, codes_of(new) == codes_of(row[start..end])
  claim codes_of(row[..start] + new + row[end..]) == codes_of(row)
}

proof fn child_in_row(row: [Tree], index: Int) {
  require 0 <= index < row.size
  claim has_at(codes_of(row), codes_of(row[..index]).size, row[index].codes)
  claim codes_of(row[..index + 1]).size == codes_of(row[..index]).size + row[index].size
}

proof fn starts_rise(branch: Branch) {
  spec (count, size) = (branch.children.size, codes_of(branch.children).size)

  require branch.is_measured(), 0 < count <= max_children

  claim branch.starts[0] == 0 and branch.starts[count - 1] + branch.children[count - 1].size == size
  claim every i in 0..count {
    0 <= branch.starts[i] and branch.starts[i] + branch.children[i].size <= size
  }

  claim every i in 1..count {
    branch.starts[i] == branch.starts[i - 1] + branch.children[i - 1].size
  }

  claim every j in 0..count {
    every i in 0..j {
      branch.starts[i] + branch.children[i].size <= branch.starts[j]
    }
  }
}

spec fn Tree.children(self) -> [Tree] {
  if @node is :branch(branch) { branch.children } else { [] }
}

spec fn Tree.start_of(self, index: Int) -> Int {
  require 0 <= index <= @children().size

  codes_of(@children()[..index]).size
}

proof fn child_is_part(tree: Tree, index: Int) {
  require tree.is_tidy(), 0 <= index < tree.children().size
  claim tree.has_part(tree.start_of(index), tree.children()[index])

  if tree.node is :branch(branch) {
    child_in_row(branch.children, index)
    starts_rise(branch.value)
  }
}

proof fn child_of_part(root: Tree, start: Int, tree: Tree, index: Int) {
  require root.has_part(start, tree), tree.is_tidy(), 0 <= index < tree.children().size
  claim root.has_part(start + tree.start_of(index), tree.children()[index])

  child_is_part(tree, index)
}

proof fn leaf_of_part(root: Tree, start: Int, leaf: Tree) {
  require root.has_part(start, leaf), leaf.is_leaf()
  claim root.has_leaf(start, leaf)
}

proof fn range_covers_leaf(leaf: Tree, start: Int, end: Int) {
  require leaf.is_leaf(), start < end, leaf.has_leaves(start, end)
  claim start == 0 and end == leaf.size
}

// Whether a range of whole leaves starts in one child and ends in another.
spec fn Tree.spans_children(self, start: Int, end: Int, first: Int, last: Int) -> Bool {
  @is_tidy()
    and start < end
    and @has_leaves(start, end)
    and 0 <= first < @children().size
    and 0 <= last < @children().size
    and @start_of(first) <= start < @start_of(first) + @children()[first].size
    and @start_of(last) < end <= @start_of(last) + @children()[last].size
}

proof fn children_of_range(tree: Tree, start: Int, end: Int, first: Int, last: Int) {
  require tree.spans_children(start, end, first, last)
  claim first <= last and end <= tree.start_of(last + 1) <= tree.size
  claim codes_of(tree.children()[..first]) == tree.codes[..tree.start_of(first)]
  claim codes_of(tree.children()[last + 1..]) == tree.codes[tree.start_of(last + 1)..]
  claim if tree.height() == 1 {
    start == tree.start_of(first)
      and end == tree.start_of(last + 1)
      and codes_of(tree.children()[first..last + 1]) == tree.codes[start..end]
  }

  child_in_row(tree.children(), last)
  split_row(tree.children(), first, last + 1)
  if tree.height() == 1 {
    child_of_range(tree, start, end, first, last, first)
    child_of_range(tree, start, end, first, last, last)
  }
}

// Each child's share of a range of whole leaves is some of its own.
proof fn child_of_range(tree: Tree, start: Int, end: Int, first: Int, last: Int, index: Int) {
  spec (offset, child) = (tree.start_of(index), tree.children()[index])

  require tree.spans_children(start, end, first, last), first <= index <= last

  claim has_at(tree.codes, offset, child.codes) and tree.start_of(index + 1) == offset + child.size
  claim start < offset + child.size and offset < end
  claim (index == first or start < offset) and (index == last or offset + child.size < end)
  claim child.has_leaves(max(start - offset, 0), min(end - offset, child.size))

  child_is_part(tree, index)
  if tree.node is :branch(branch) { starts_rise(branch.value) }
}
