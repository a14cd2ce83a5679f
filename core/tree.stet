// A B-tree of pages, indexed by character. Copies of a tree share its nodes until one is edited.
//
// Every leaf is at the same depth, and every branch but the root is at least half full.
import ./page { Located, Page }

const max_children = 32
const min_children = max_children / 2

// The size is kept beside the pointer, so a branch can be rebuilt without visiting its children.
pub type Tree { pub readonly size: Size, node: Node }

// Only a whole tree is ever empty.
type Node = empty | leaf(Frozen<Page>) | branch(Frozen<Branch>)

// `starts` has the position at which each child starts. Its unused entries are past any position,
// so a search can take a fixed number of steps.
type Branch { starts: [Int; max_children], height: Size, children: List<Tree> }

pub fn Tree.empty() -> Tree { Tree { size: 0, node: :empty } }

pub fn Tree.leaf(take page: Page) -> Tree {
  Tree { size: page.size(), node: :leaf(Frozen.of(page)) }
}

// Makes one tree from any number that have the same height.
pub fn Tree.over(take trees: List<Tree>) -> Tree {
  var level = trees
  while level.size > 1 { level = branches_over(level) }
  level.pop() else Tree.empty()
}

// Returns what a leaf holds.
pub inline fn Tree.page(self) -> read Page {
  :leaf(page) = @node else panic("only a leaf has a page")
  page.value
}

// The fewer instructions this takes, the more calls can wait for memory at once.
pub simd fn Tree.at(self, position: Int) -> u32 {
  (leaf, offset) = @descend(position)
  leaf.page().at(offset)
}

// Finds the chunk that holds a character.
pub simd fn Tree.locate(self, position: Size) -> Located {
  (leaf, offset) = @descend(position)
  found = leaf.page().locate(offset)
  Located { start: position - offset + found.start, span: found.span }
}

// Returns the leaf that holds a character, after the position at which it starts.
pub simd fn Tree.leaf_at(self, position: Size) -> (Size, read Tree) {
  (leaf, offset) = @descend(position)
  (position - offset, leaf)
}

// Returns the leaf that holds a character, and the character's position in it.
inline fn Tree.descend(self, position: Int) -> (read Tree, Int) {
  require 0 <= position < @size

  var tree: read Tree = self, offset = position
  while tree.node is :branch(branch) {
    index = branch.child_at(offset)
    offset -= branch.starts[index]
    tree = branch.children[index]
  }

  (tree, offset)
}

// Like `leaf_at`, but a position that starts its leaf is taken as a sign of reading in order, so
// the leaves after it start to load from memory.
pub simd fn Tree.leaf_to_read_at(self, position: Size) -> (Size, read Tree) {
  require position < @size

  var tree: read Tree = self, offset: Int = position
  while tree.node is :branch(branch) {
    index = branch.child_at(offset)
    offset -= branch.starts[index]
    if offset == 0 { branch.prefetch_after(index) }
    tree = branch.children[index]
  }

  (position - offset, tree)
}

// Each node has to have arrived before what it points to can be asked for.
inline fn Branch.prefetch_after(self, index: Size) {
  if @children.get(index + 2) is some(later) {
    match later.node {
      :leaf(page) => page.prefetch_fields()
      :branch(branch) => for k in 0..max_children by 8 { branch.starts.prefetch(k) }
      :empty => {}
    }
  }

  if @children.get(index + 1) is some(next) {
    match next.node {
      :leaf(page) => page.prefetch_characters()
      :branch(branch) => for k in 0..branch.children.size by 2 { branch.children.prefetch(k) }
      :empty => {}
    }
  }
}

// Appends each leaf that has part of a range, which mustn't be empty.
// allow(may-not-terminate): Each call goes one level down the tree.
pub fn Tree.append_leaves_to(self, edit leaves: List<Tree>, start: Size, end: Size) {
  :branch(branch) = @node else return leaves.push(self)
  first = branch.child_at(start)
  last = branch.child_at(end - 1)
  if branch.height == 1 { return leaves.extend(branch.children[first..last + 1]) }
  for index in first..=last {
    offset = branch.starts[index]
    child = branch.children[index]
    child.append_leaves_to(edit leaves, max(start - offset, 0), min(end - offset, child.size))
  }
}

// Puts any number of leaves in place of those that have part of a range, which mustn't be empty.
pub fn Tree.replace_leaves(edit self, start: Size, end: Size, take leaves: List<Tree>) {
  require start < end <= @size

  if @node is :leaf(_) {
    self = Tree.over(leaves)
    return
  }

  var new = leaves
  @splice(start, end, edit new)
  @rebalance_root()
}

// This branch may be left with any number of children. If that's one, so may the child, and so on.
// allow(may-not-terminate): Each call goes one level down the tree.
fn Tree.splice(edit self, start: Size, end: Size, edit leaves: List<Tree>) {
  :branch(shared) = edit @node else panic("only a branch has children")
  @size = shared.edit_value(branch => {
    first = branch.child_at(start)
    last = branch.child_at(end - 1)
    first_start = branch.starts[first]
    first_end = first_start + branch.children[first].size
    if branch.height == 1 {
      branch.children.replace_range(first, last + 1, leaves.take())
    } else {
      branch.children[first].splice(
        start - first_start,
        min(end, first_end) - first_start,
        edit leaves,
      )

      // The first child has taken all of the new leaves.
      if last > first {
        branch.children[last].splice(0, end - branch.starts[last], edit leaves)
        branch.children.remove_range(first + 1, last)
        rebalance(edit branch.children, first + 1)
      }

      rebalance(edit branch.children, first)
    }

    branch.measure()
  })
}

// Puts one tree's leaves after another's.
pub fn joined(take left: Tree, take right: Tree) -> Tree {
  if left.size == 0 { return right }
  if right.size == 0 { return left }
  height = max(left.height(), right.height())
  var pair: List<Tree> = [left.raised_to(height), right.raised_to(height)]
  if height > 0 { rebalance_seam(edit pair, 1) }
  var root = Tree.over(pair)
  if height > 0 { root.rebalance_root() }
  root
}

// Puts a tree under a chain of branches that have one child each.
fn Tree.raised_to(take self, height: Size) -> Tree {
  var tree = self
  for _ in tree.height()..height { tree = branch_over([tree]) }
  tree
}

// Splits one of a row of branches if it has too many children, and merges it with a neighbor if it
// has too few. Only a branch that's alone in its row is left with too few.
// allow(may-not-terminate): Each call shortens the row, or goes one level down.
fn rebalance(edit row: List<Tree>, index: Int) {
  // An earlier merge may have taken the branch at this index.
  if index < 0 or index >= row.size { return }
  count = row[index].child_count()
  if count == 0 or count > max_children {
    row.replace_range(index, index, branches_over(row.remove(index).into_children()))
  } else if count < min_children and row.size > 1 {
    left = min(index, row.size - 2)
    height = row[left].height()
    var children = row.remove(left).into_children()
    seam = children.size
    children.append(row.remove(left).into_children())
    if height > 1 { rebalance_seam(edit children, seam) }
    is_enough = children.size >= min_children
    row.replace_range(left, left, branches_over(children))
    if not is_enough { rebalance(edit row, left) }
  }
}

// allow(may-not-terminate): It's part of `rebalance`.
fn rebalance_seam(edit row: List<Tree>, seam: Size) {
  rebalance(edit row, seam)
  rebalance(edit row, seam - 1)
}

fn Tree.rebalance_root(edit self) {
  while @node is :branch(branch) and not (2 <= branch.children.size <= max_children) {
    self = Tree.over(replace(edit self, Tree.empty()).into_children())
  }
}

fn Tree.child_count(self) -> Size {
  :branch(branch) = @node else panic("only a branch has children")
  branch.children.size
}

fn Tree.into_children(take self) -> List<Tree> {
  :branch(branch) = take @node else panic("only a branch has children")
  branch.into_owned().children
}

fn Tree.height(self) -> Size {
  if @node is :branch(branch) { branch.height } else { 0 }
}

// Counts the children that start later, by the signs of the differences. That's a few vector
// instructions, with no jumps to mispredict.
inline fn Branch.child_at(self, position: Int) -> Int {
  var later = u64(0)
  for k in 0..max_children { later += u64.wrap(position -% @starts[k]) >> 63 }
  max_children - 1 - Int(later)
}

// Works out `starts`, and returns the total size. A branch with too many children is about to be
// split, so it doesn't need the rest of theirs.
inline fn Branch.measure(edit self) -> Size {
  var size = 0
  @starts = [Int.max_value(); max_children]
  for index, child in @children {
    if index < max_children { @starts[index] = size }
    size += child.size
  }

  size
}

fn branch_over(take children: List<Tree>) -> Tree {
  require 1 <= children.size <= max_children

  var branch = Branch { starts: [0; max_children], height: children[0].height() + 1, children }
  Tree { size: branch.measure(), node: :branch(Frozen.of(branch)) }
}

// Shares trees of one height evenly among as few branches as will hold them.
fn branches_over(take trees: List<Tree>) -> List<Tree> {
  var rest = trees, branches = List<Tree>()
  for remaining in reverse 1..=rest.size.ceil_div(max_children) {
    children = if remaining == 1 {
      rest.shrink_to_fit()
      rest.take()
    } else {
      rest.split_off(rest.size - rest.size / remaining)
    }

    branches.push(branch_over(children))
  }

  branches.reverse()
  branches
}
