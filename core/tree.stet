// A B-tree of chunks, indexed by character. Copies of a tree share its nodes until one is edited.
//
// Every leaf is at the same depth, and every branch but the root is at least half full.
import ./chunk { Chunk }
import ./span { Span }

const max_children = 16
const min_children = max_children / 2

// The size is kept beside the pointer, so a branch can be rebuilt without visiting its children.
pub type Tree { pub readonly size: Size, node: Node }

// Only a whole tree is ever empty.
type Node = empty | leaf(Frozen<Chunk>) | branch(Frozen<Branch>)

// `ends` has the position at which each child ends. Its unused entries are past any position, so a
// search can take a fixed number of steps.
type Branch { ends: [Int; max_children], height: Size, children: List<Tree> }

// A chunk's characters, and the position of the first.
pub data Located { start: Size, span: Span }

pub fn Located.end(self) -> Size { @start + @span.size() }

pub fn Tree.empty() -> Tree { Tree { size: 0, node: :empty } }

pub fn Tree.of(take chunks: List<Chunk>) -> Tree { root_over(leaves(chunks)) }

// Finds the chunk that holds a character.
pub fn Tree.locate(self, position: Size) -> Located {
  require position < @size

  var tree: read Tree = self, start = 0
  while tree.node is :branch(branch) {
    index = branch.child_at(position - start)
    start += branch.start_of(index)
    tree = branch.children[index]
  }

  :leaf(chunk) = tree.node else panic("an empty tree has no positions")
  Located { start, span: chunk.span() }
}

// Returns a range of the characters. It shares all but the chunks at its two ends.
pub fn Tree.slice(self, start: Size, end: Size) -> Tree {
  require start <= end <= @size

  if start == end { return Tree.empty() }
  if end - start == @size { return self }
  match @node {
    :empty => panic("an empty tree has no positions")
    :leaf(chunk) => leaf_of(Chunk.of(chunk.span().slice(start, end)))
    :branch(branch) => branch.slice(start, end)
  }
}

fn Branch.slice(self, start: Size, end: Size) -> Tree {
  first = @child_at(start)
  last = @child_at(end - 1)
  first_start = @start_of(first)
  head = @children[first].slice(start - first_start, min(end, @ends[first]) - first_start)
  if first == last { return head }
  middle = root_over(copy @children[first + 1..last])
  tail = @children[last].slice(0, end - @start_of(last))
  joined(joined(head, middle), tail)
}

// Puts one tree's chunks after another's, and leaves each chunk as it is.
pub fn joined(take left: Tree, take right: Tree) -> Tree {
  if left.size == 0 { return right }
  if right.size == 0 { return left }
  root_over(join_level(left, right))
}

// Returns one or two trees that are as high as the higher of these. None of them is underfull,
// unless the higher one was, or both were.
// allow(may-not-terminate): Each call goes one level down the higher tree.
fn join_level(take left: Tree, take right: Tree) -> List<Tree> {
  if left.height() > right.height() {
    var children = left.into_children()
    last = children.remove(children.size - 1)
    children.append(join_level(last, right))
    branches_over(children)
  } else if left.height() < right.height() {
    var children = right.into_children()
    first = children.remove(0)
    children.replace_range(0, 0, join_level(left, first))
    branches_over(children)
  } else if left.is_underfull() or right.is_underfull() {
    var children = left.into_children()
    children.append(right.into_children())
    branches_over(children)
  } else {
    [left, right]
  }
}

// Puts a chunk in place of the one that holds a position.
pub fn Tree.set_chunk(edit self, position: Size, take chunk: Chunk) {
  growth = chunk.size() - @locate(position).span.size()
  var leaf = leaf_of(chunk)
  @swap_leaf(position, edit leaf, growth)
}

// allow(may-not-terminate): Each call goes one level down the tree.
fn Tree.swap_leaf(edit self, position: Size, edit leaf: Tree, growth: Int) {
  if edit @node is :branch(shared) {
    shared.edit_value(branch => {
      index = branch.child_at(position)
      for later in index..branch.children.size { branch.ends[later] += growth }
      branch.children[index].swap_leaf(position - branch.start_of(index), edit leaf, growth)
    })

    @size += growth
  } else {
    swap(edit self, edit leaf)
  }
}

// Puts any number of chunks in place of the one that holds a position.
pub fn Tree.replace_chunk(edit self, position: Size, take chunks: List<Chunk>) {
  require position < @size

  root = root_over(replace_leaf(replace(edit self, Tree.empty()), position, leaves(chunks)))
  has_one_child = root.node is :branch(branch) and branch.children.size == 1
  self = if has_one_child { root_over(root.into_children()) } else { root }
}

// Returns the trees that take this one's place, at its height. If there's one, it may be underfull.
// allow(may-not-terminate): Each call goes one level down the tree.
fn replace_leaf(take tree: Tree, position: Size, take new_leaves: List<Tree>) -> List<Tree> {
  :branch(branch) = tree.node else return new_leaves
  var index = branch.child_at(position)
  offset = position - branch.start_of(index)
  var children = tree.into_children()
  var replacements = replace_leaf(children.remove(index), offset, new_leaves)
  if replacements.size == 1 and replacements[0].is_underfull() {
    underfull = replacements.remove(0)
    if index == 0 {
      replacements = join_level(underfull, children.remove(0))
    } else {
      index -= 1
      replacements = join_level(children.remove(index), underfull)
    }
  }

  children.replace_range(index, index, replacements)
  branches_over(children)
}

fn Tree.into_children(take self) -> List<Tree> {
  :branch(branch) = take @node else panic("only a branch has children")
  branch.into_owned().children
}

fn Tree.is_underfull(self) -> Bool {
  @node is :branch(branch) and branch.children.size < min_children
}

fn Tree.height(self) -> Size {
  if @node is :branch(branch) { branch.height } else { 0 }
}

// Finds the quarter, and then the child. It has no jumps to mispredict, and each step's three
// comparisons can run at once.
fn Branch.child_at(self, position: Int) -> Size {
  first = 4 * (@has_ended(3, position) + @has_ended(7, position) + @has_ended(11, position))
  first
    + @has_ended(first, position)
    + @has_ended(first + 1, position)
    + @has_ended(first + 2, position)
}

fn Branch.has_ended(self, index: Size, position: Int) -> Int { Int(@ends[index] <= position) }

fn Branch.start_of(self, index: Size) -> Int {
  if index == 0 { 0 } else { @ends[index - 1] }
}

fn leaf_of(take chunk: Chunk) -> Tree { Tree { size: chunk.size(), node: :leaf(Frozen.of(chunk)) } }

fn leaves(take chunks: List<Chunk>) -> List<Tree> {
  var trees = List<Tree>()
  for chunk in take chunks { trees.push(leaf_of(chunk)) }
  trees
}

fn branch_over(take children: List<Tree>) -> Tree {
  require 1 <= children.size <= max_children

  var ends = [Int.max_value(); max_children], size: Size = 0
  for index, child in children {
    size += child.size
    ends[index] = size
  }

  height = children[0].height() + 1
  Tree { size, node: :branch(Frozen.of(Branch { ends, height, children })) }
}

// Shares trees of one height evenly among as few branches as will hold them.
fn branches_over(take trees: List<Tree>) -> List<Tree> {
  var rest = trees, branches = List<Tree>()
  for remaining in reverse 1..=rest.size.ceil_div(max_children) {
    children = if remaining == 1 {
      rest.take()
    } else {
      rest.split_off(rest.size - rest.size / remaining)
    }

    branches.push(branch_over(children))
  }

  branches.reverse()
  branches
}

// Makes one tree from any number that have the same height.
fn root_over(take trees: List<Tree>) -> Tree {
  var level = trees
  while level.size > 1 { level = branches_over(level) }
  level.pop() else Tree.empty()
}
