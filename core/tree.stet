// A B-tree of pages, indexed by character. Copies of a tree share its nodes until one is edited.
//
// Every leaf is at the same depth, and every branch but the root is at least half full.
must only panic explicitly

import ./cursor { Cursor }
import ./lists { has_at, spliced }
import ./page { Located, Page }
import ./tally { Tally, tallies_add_up }

part tree_lemmas

const max_children = 32
const min_children = max_children / 2

// The size and the tally are kept beside the pointer, so a branch can be rebuilt without visiting
// its children. `codes` is all of the characters, which takes no memory.
pub type Tree {
  pub readonly size: Size,
  node: Node,
  tally: Tally,
  pub readonly codes: ProofOnly<List<u32>>,
}
  claim @codes.size == @size and @tally.counts(@codes, @size)
  claim match @node {
    :empty => @size == 0
    :leaf(page) => @codes == page.codes
    :branch(branch) => @codes == codes_of(branch.children)
      and branch.is_measured()
      and branch.height > 0
      and is_row(branch.children, branch.height - 1)
  }

// Only a root is ever empty.
type Node = empty | leaf(Frozen<Page>) | branch(Frozen<Branch>)

// `starts` has the position at which each child starts. Its unused entries are past any position,
// so a search can take a fixed number of steps.
type Branch { starts: [Int; max_children], height: Int, children: List<Tree> }

// Returns a number of characters as a Size. This is the only way for a call in bounds to panic.
pub inline fn checked_size(size: Int) -> Size {
  proved require size >= 0
  claim result == size

  if size > 1 << 56 { panic("a string can't have more than 2^56 characters") }
  size
}

pub fn Tree.empty() -> Tree {
  claim result.is_tidy_or_empty() and result.codes == []

  Tree { size: 0, node: :empty, tally: Tally {}, codes: proof_only([]) }
}

pub fn Tree.leaf(take page: Page) -> Tree {
  claim result.is_leaf() and result.is_tidy() and result.codes == page.codes

  Tree { size: page.size(), tally: page.tally(), codes: page.codes, node: :leaf(Frozen.of(page)) }
}

// Makes one tree from any number that have the same height.
pub fn Tree.over(take trees: List<Tree>) -> Tree {
  proved require is_row(trees, first_height(trees))
  claim result.is_tidy_or_empty() and result.codes == codes_of(trees)

  var level = trees
  while level.size > 1 { level = branches_over(level) }
  level.pop() else Tree.empty()
}

// Returns what a leaf holds.
pub inline fn Tree.page(self) -> read Page {
  proved require @is_leaf()
  claim result.codes == @codes

  :leaf(page) = @node else never
  page.value
}

// The fewer instructions this takes, the more calls can wait for memory at once.
pub simd fn Tree.at(self, position: Int) -> u32 {
  proved require @is_tidy_or_empty(), 0 <= position < @size
  claim result == @codes[position]

  (leaf, offset) = @descend(position)
  leaf.page().at(offset)
}

// Finds the chunk that holds a character.
pub simd fn Tree.locate(self, position: Size) -> Located {
  proved require @is_tidy_or_empty(), position < @size
  claim result.is_around(position, @codes)
    and @has_chunk(result.start, result.start + result.span.size())

  (leaf, offset) = @descend(position)
  found = leaf.page().locate(offset)
  Located { start: position - offset + found.start, span: found.span }
}

// Returns the leaf that holds a character, after the position at which it starts.
pub simd fn Tree.leaf_at(self, position: Size) -> (Size, read Tree) {
  proved require @is_tidy_or_empty(), position < @size
  claim @has_leaf(result.0, result.1) and result.0 <= position < result.0 + result.1.size

  (leaf, offset) = @descend(position)
  (position - offset, leaf)
}

// Returns the leaf that holds a character, and the character's position in it.
inline fn Tree.descend(self, position: Int) -> (read Tree, Int) {
  require 0 <= position < @size
  proved require @is_tidy_or_empty()
  claim @has_leaf(position - result.1, result.0) and 0 <= result.1 < result.0.size

  var tree: read Tree = self, offset = position
  while tree.node is :branch(branch) {
    // Each step down is to a smaller part of the same characters.
    invariant tree.is_tidy() and 0 <= offset < tree.size and @has_part(position - offset, tree)

    index = branch.child_at(offset)
    proof child_of_part(self, position - offset, tree, index)
    offset -= branch.starts[index]
    tree = branch.children[index]
  }

  proof leaf_of_part(self, position - offset, tree)
  (tree, offset)
}

// Like `leaf_at`, but a position that starts its leaf is taken as a sign of reading in order, so
// the leaves after it start to load from memory.
pub simd fn Tree.leaf_to_read_at(self, position: Size) -> (Size, read Tree) {
  require position < @size
  proved require @is_tidy_or_empty()
  claim @has_leaf(result.0, result.1) and result.0 <= position < result.0 + result.1.size

  var tree: read Tree = self, offset: Int = position
  while tree.node is :branch(branch) {
    index = branch.child_at(offset)
    proof child_of_part(self, position - offset, tree, index)
    offset -= branch.starts[index]
    if offset == 0 { branch.prefetch_after(index) }
    tree = branch.children[index]
  }

  proof leaf_of_part(self, position - offset, tree)
  (position - offset, tree)
}

// Each node has to have arrived before what it points to can be asked for.
inline fn Branch.prefetch_after(self, index: Size) {
  proved require index < max_children

  if @children.get(index + 2) is some(later) {
    match later.node {
      :leaf(page) => page.prefetch_fields()
      :branch(branch) => for k in 0..max_children by 8 { branch.starts.prefetch(k) }
      :empty => {}
    }
  }

  if @children.get(index + 1) is some(next) {
    match next.node {
      :leaf(page) => page.prefetch_characters()
      :branch(branch) => for k in 0..branch.children.size by 2 { branch.children.prefetch(k) }
      :empty => {}
    }
  }
}

// Moves a cursor through a range, and returns whether it got to the end. A node that's passed whole
// isn't visited, so this only reads the pages where the cursor starts and stops.
// allow(may-not-terminate): It's part of `Tree.advance_within`.
pub inline fn Tree.advance(self, edit cursor: Cursor, start: Size, end: Size) -> Bool {
  proved require @is_tidy_or_empty(), start <= end <= @size, cursor.is_at(@codes[start..end])
  claim cursor.has_advanced(old cursor, end - start, result)

  start == end
    or (end - start == @size and cursor.try_pass(@size, @tally, @codes))
    or @advance_within(edit cursor, start, end)
}

// allow(may-not-terminate): Each call goes one level down the tree.
fn Tree.advance_within(self, edit cursor: Cursor, start: Size, end: Size) -> Bool {
  proved require @is_tidy(), start < end <= @size, cursor.is_at(@codes[start..end])
  claim cursor.has_advanced(old cursor, end - start, result)

  :branch(branch) = @node else return @page().advance(edit cursor, start, end)
  first = branch.child_at(start)
  last = branch.child_at(end - 1)
  proof starts_rise(branch.value)
  for index in first..last + 1 {
    spec done = min(max(start, codes_of(branch.children[..index]).size), end)

    invariant cursor.has_advanced(old cursor, done - start, true)

    proof child_in_row(branch.children, index)
    offset = branch.starts[index]
    child = branch.children[index]
    if not child.advance(edit cursor, max(start - offset, 0), min(end - offset, child.size)) {
      return false
    }
  }

  true
}

// Appends the leaves that make up a range, which mustn't be empty.
// allow(may-not-terminate): Each call goes one level down the tree.
pub fn Tree.append_leaves_to(self, edit leaves: List<Tree>, start: Size, end: Size) {
  proved require @is_tidy_or_empty(), start < end, @has_leaves(start, end), is_row(leaves, 0)
  claim is_row(leaves, 0) and codes_of(leaves) == codes_of(old leaves) + @codes[start..end]

  proof if @is_leaf() { range_covers_leaf(self, start, end) }
  :branch(branch) = @node else return leaves.push(self)
  first = branch.child_at(start)
  last = branch.child_at(end - 1)
  proof children_of_range(self, start, end, first, last)
  if branch.height == 1 { return leaves.extend(branch.children[first..last + 1]) }
  for index in first..last + 1 {
    spec done = min(max(start, codes_of(branch.children[..index]).size), end)

    invariant is_row(leaves, 0) and codes_of(leaves) == codes_of(old leaves) + @codes[start..done]

    proof child_of_range(self, start, end, first, last, index)
    offset = branch.starts[index]
    child = branch.children[index]
    child.append_leaves_to(edit leaves, max(start - offset, 0), min(end - offset, child.size))
  }
}

// Puts any number of leaves in place of those that make up a range, which mustn't be empty.
pub fn Tree.replace_leaves(edit self, start: Size, end: Size, take leaves: List<Tree>) {
  require start < end <= @size
  proved require @is_tidy_or_empty(), @has_leaves(start, end), is_row(leaves, 0)
  claim @is_tidy_or_empty() and @codes == spliced(old @codes, start, end, codes_of(leaves))

  if @node is :leaf(_) {
    self = Tree.over(leaves)
    return
  }

  var new = leaves
  @splice(start, end, edit new)
  @rebalance_root()
}

// This branch may be left with any number of children. If that's one, so may the child, and so on.
// allow(may-not-terminate): Each call goes one level down the tree.
fn Tree.splice(edit self, start: Size, end: Size, edit leaves: List<Tree>) {
  proved require @is_tidy(), @height() > 0, start < end, @has_leaves(start, end), is_row(leaves, 0)
  claim @codes == spliced(old @codes, start, end, codes_of(old leaves))
  claim @height() == (old self).height() and leaves.size == 0

  spec (was, new) = (self, codes_of(leaves))
  tree: ProofOnly<Tree> = proof_only(was)
  :branch(shared) = edit @node else never
  @size = shared.edit_value(branch => branch.splice(start, end, edit leaves, tree))
  @tally = tally_of_row(shared.children)
  @codes = proof_only(spliced(was.codes, start, end, new))
}

// Returns the new size. `was` is the tree that this is the root of, before the edit.
// allow(may-not-terminate): It's part of `Tree.splice`.
fn Branch.splice(
  edit self,
  start: Size,
  end: Size,
  edit leaves: List<Tree>,
  was: ProofOnly<Tree>,
) -> Size {
  spec new = codes_of(old leaves)
  proved require was.node is :branch(root) and identical(root.value, self)
  proved require was.is_tidy(), start < end, was.has_leaves(start, end), is_row(leaves, 0)
  claim codes_of(@children) == spliced(was.codes, start, end, new)
    and result == codes_of(@children).size
  claim @is_measured() and @height == old @height and is_row(@children, @height - 1)
  claim leaves.size == 0

  first = @child_at(start)
  last = @child_at(end - 1)
  spec children = @children
  proof {
    children_of_range(was, start, end, first, last)
    child_of_range(was, start, end, first, last, first)
    child_of_range(was, start, end, first, last, last)
  }

  first_start = @starts[first]
  first_end = first_start + @children[first].size
  if @height == 1 {
    @children.replace_range(first, last + 1, leaves.take())
    prove codes_of(@children) == spliced(was.codes, start, end, new)
  } else if leaves.is_empty()
      and start == first_start
      and end == @starts[last] + @children[last].size {
    // Going down both sides of children that are leaving would double the work at each level.
    @children.remove_range(first, last + 1)
    prove codes_of(@children) == spliced(was.codes, start, end, new)
  } else {
    @children[first].splice(start - first_start, min(end, first_end) - first_start, edit leaves)

    // The first child has taken all of the new leaves.
    if last > first {
      @children[last].splice(0, end - @starts[last], edit leaves)
      @children.remove_range(first + 1, last)
      spec (left, right) = (@children[first], @children[first + 1])
      prove identical(@children, children[..first] + [left] + [right] + children[last + 1..])
      prove left.codes == was.codes[first_start..start] + new
      prove right.codes == was.codes[end..codes_of(children[..last + 1]).size]
      prove codes_of(@children) == spliced(was.codes, start, end, new)
      rebalance(edit @children, first + 1)
    } else {
      spec only = @children[first]
      prove identical(@children, children[..first] + [only] + children[last + 1..])
      prove only.codes == was.codes[first_start..start] + new + was.codes[end..first_end]
      prove codes_of(@children) == spliced(was.codes, start, end, new)
    }

    rebalance(edit @children, first)
  }

  prove is_row(@children, @height - 1)
  @measure()
}

// Puts one tree's leaves after another's.
pub fn joined(take left: Tree, take right: Tree) -> Tree {
  proved require left.is_tidy_or_empty(), right.is_tidy_or_empty()
  claim result.is_tidy_or_empty() and result.codes == left.codes + right.codes

  if left.size == 0 { return right }
  if right.size == 0 { return left }
  height = max(left.height(), right.height())
  var pair: List<Tree> = [left.raised_to(height), right.raised_to(height)]
  if height > 0 { rebalance_seam(edit pair, 1) }
  var root = Tree.over(pair)
  if height > 0 { root.rebalance_root() }
  root
}

// Puts a tree under a chain of branches that have one child each.
fn Tree.raised_to(take self, height: Int) -> Tree {
  proved require @is_tidy(), @height() <= height
  claim result.is_tidy() and result.height() == height and result.codes == @codes

  var tree = self
  for _ in tree.height()..height { tree = branch_over([tree]) }
  tree
}

// Splits one of a row of branches if it has too many children, and merges it with a neighbor if it
// has too few. Only a branch that's alone in its row is left with too few.
// allow(may-not-terminate): Each call shortens the row, or goes one level down.
fn rebalance(edit row: List<Tree>, index: Int) {
  spec row_height = first_height(old row)
  proved require every j in 0..row.size { row[j].height() == row_height > 0 }
  proved require every j in 0..row.size { j <= index or row[j].is_tidy() }
  claim codes_of(row) == codes_of(old row)
  claim every j in 0..row.size { row[j].height() == row_height }
  claim every j in 0..row.size {
    row[j].is_tidy() or (j < min(index, old row.size) and not (old row)[j].is_tidy())
  }

  // An earlier merge may have taken the branch at this index.
  if index < 0 or index >= row.size { return }
  count = row[index].child_count()
  if count == 0 or count > max_children {
    branches = branches_over(row.remove(index).into_children())
    proof replacing_keeps_codes(old row, index, index + 1, branches)
    row.replace_range(index, index, branches)
  } else if count < min_children and row.size > 1 {
    left = min(index, row.size - 2)
    height = row[left].height()
    var children = row.remove(left).into_children()
    seam = children.size
    children.append(row.remove(left).into_children())
    prove codes_of(children) == codes_of((old row)[left..left + 2]) and is_row(children, height - 1)
    if height > 1 { rebalance_seam(edit children, seam) }
    is_enough = children.size >= min_children
    branches = branches_over(children)
    proof replacing_keeps_codes(old row, left, left + 2, branches)
    spec expected = (old row)[..left] + branches + (old row)[left + 2..]
    row.replace_range(left, left, branches)
    prove identical(row, expected)
    if not is_enough { rebalance(edit row, left) }
  }
}

// allow(may-not-terminate): It's part of `rebalance`.
fn rebalance_seam(edit row: List<Tree>, seam: Size) {
  spec row_height = first_height(old row)
  proved require is_row(row, row_height), row.size == 0 or row_height > 0
  claim is_row(row, row_height) and codes_of(row) == codes_of(old row)

  rebalance(edit row, seam)
  rebalance(edit row, seam - 1)
}

fn Tree.rebalance_root(edit self) {
  claim @is_tidy_or_empty() and @codes == old @codes

  while @node is :branch(branch) and not (2 <= branch.children.size <= max_children) {
    self = Tree.over(replace(edit self, Tree.empty()).into_children())
  }
}

fn Tree.child_count(self) -> Size {
  proved require @height() > 0
  claim @is_tidy() == (1 <= result <= max_children)

  :branch(branch) = @node else never
  branch.children.size
}

fn Tree.into_children(take self) -> List<Tree> {
  proved require @height() > 0
  claim is_row(result, @height() - 1) and codes_of(result) == @codes

  :branch(branch) = take @node else never
  branch.into_owned().children
}

fn Tree.height(self) -> Int {
  if @node is :branch(branch) { branch.height } else { 0 }
}

// Counts the children that start later, by the signs of the differences. That's a few vector
// instructions, with no jumps to mispredict.
inline fn Branch.child_at(self, position: Int) -> Int {
  proved require @is_measured(), @children.size <= max_children
  proved require 0 <= position < codes_of(@children).size <= 1 << 56
  claim 0 <= result < @children.size
  claim @starts[result] <= position < @starts[result] + @children[result].size

  proof starts_rise(self)

  var later = u64(0)
  for k in 0..max_children {
    invariant later <= k and every j in 0..k { (@starts[j] > position) == (j >= k - later) }

    later += u64.wrap(position -% @starts[k]) >> 63
  }

  max_children - 1 - Int(later)
}

// Works out `starts`, and returns the total size. A branch with too many children is about to be
// split, so it doesn't need the rest of theirs.
inline fn Branch.measure(edit self) -> Size {
  claim result == codes_of(@children).size and @is_measured()
  claim identical(@children, old @children) and @height == old @height

  var size: Size = 0
  @starts = [Int.max_value(); max_children]
  for index, child in @children {
    invariant size == codes_of(@children[..index]).size

    if index < max_children { @starts[index] = size }
    size = checked_size(size + child.size)
  }

  size
}

fn tally_of_row(row: [Tree]) -> Tally {
  spec codes = codes_of(row)
  proved require codes.size <= 1 << 56, every i in 0..row.size { row[i].size > 0 }
  claim result.counts(codes, codes.size)

  var tally = Tally {}
  for _index, tree in row {
    spec start = codes_of(row[.._index]).size

    invariant tally.counts(codes, start)

    proof tallies_add_up(codes, start, tree.codes, tally, tree.tally)
    tally = tally.then(tree.tally)
  }

  tally
}

fn branch_over(take children: List<Tree>) -> Tree {
  require 1 <= children.size <= max_children
  proved require is_row(children, first_height(children))
  claim result.is_tidy() and result.height() == first_height(children) + 1
  claim result.codes == codes_of(children)

  var branch = Branch { starts: [0; max_children], height: children[0].height(), children }

  // As a count, this needs no proof that it fits, which would take one that the tree is balanced.
  branch.height += 1
  Tree {
    size: branch.measure(),
    tally: tally_of_row(branch.children),
    codes: proof_only(codes_of(branch.children)),
    node: :branch(Frozen.of(branch)),
  }
}

// Shares trees of one height evenly among as few branches as will hold them.
fn branches_over(take trees: List<Tree>) -> List<Tree> {
  proved require is_row(trees, first_height(trees))
  claim is_row(result, first_height(trees) + 1) and codes_of(result) == codes_of(trees)

  spec (height, codes) = (first_height(trees), codes_of(trees))
  var rest = trees, branches = List<Tree>()
  for earlier in reverse 0..rest.size.ceil_div(max_children) {
    invariant earlier <= rest.size <= earlier * max_children
    invariant is_row(rest, height) and is_row(branches, height + 1)
    invariant codes_of(rest) + codes_of(branches.reversed()) == codes

    remaining = earlier + 1
    spec unshared = rest
    children = if remaining == 1 {
      rest.shrink_to_fit()
      rest.take()
    } else {
      rest.split_off(rest.size - rest.size / remaining)
    }

    prove identical(unshared, rest + children)
    branches.push(branch_over(children))
  }

  branches.reverse()
  branches
}

// The claims are written in these terms, which are never compiled.

pub spec fn codes_of(trees: [Tree]) -> [u32] { trees.flat_map(tree => tree.codes) }

spec fn Branch.is_measured(self) -> Bool {
  every k in 0..max_children {
    @starts[k] == if k < @children.size { codes_of(@children[..k]).size } else { Int.max_value() }
  }
}

// Whether a tree can be searched. Partway through an edit, a branch may have no children or too
// many.
pub spec fn Tree.is_tidy(self) -> Bool {
  @size > 0 and if @node is :branch(branch) { branch.children.size <= max_children } else { true }
}

// Every edit starts from such a tree, and leaves one.
pub spec fn Tree.is_tidy_or_empty(self) -> Bool { @node is :empty or @is_tidy() }

pub spec fn Tree.is_leaf(self) -> Bool { @node is :leaf(_) }

// Whether the trees could be the children of one branch, if there were room. Leaves have height 0.
pub spec fn is_row(trees: [Tree], height: Int) -> Bool {
  every i in 0..trees.size { trees[i].is_tidy() and trees[i].height() == height }
}

spec fn first_height(trees: [Tree]) -> Int {
  if trees.size > 0 { trees[0].height() } else { 0 }
}

// What ends at a position. Where a page does, so does a chunk.
pub spec type Edge = nothing | chunk | page

pub spec fn Tree.edge_at(self, position: Int) -> Edge {
  opaque

  claim if position <= 0 or position >= @size { result is :page }

  if position <= 0 or position >= @size { return :page }
  match @node {
    :empty => :page
    :leaf(page) => if page.is_cut(position) { :chunk } else { :nothing }
    :branch(branch) => {
      index = branch.starts.find_last_where(start => start <= position) else 0
      if index >= branch.children.size { return :page }
      branch.children[index].edge_at(position - branch.starts[index])
    }
  }
}

// Whether a range is some whole leaves.
pub spec fn Tree.has_leaves(self, start: Int, end: Int) -> Bool {
  0 <= start <= end <= @size and @edge_at(start) is :page and @edge_at(end) is :page
}

// Whether a range is exactly one chunk.
pub spec fn Tree.has_chunk(self, start: Int, end: Int) -> Bool {
  0 <= start < end <= @size
    and @edge_at(start) is not :nothing
    and @edge_at(end) is not :nothing
    and every p in start + 1..end { @edge_at(p) is :nothing }
}

// Whether a tree has the characters, chunks and pages of another, from a position on.
pub spec fn Tree.has_part(self, start: Int, part: Tree) -> Bool {
  has_at(@codes, start, part.codes)
    and every p in start..=start + part.size { @edge_at(p) == part.edge_at(p - start) }
}

// Whether a leaf that starts at a position is one of the tree's.
pub spec fn Tree.has_leaf(self, start: Int, leaf: Tree) -> Bool {
  leaf.is_leaf()
    and has_at(@codes, start, leaf.codes)
    and @has_leaves(start, start + leaf.size)
    and every p in start + 1..start + leaf.size {
      @edge_at(p) == if leaf.page().is_cut(p - start) { Edge.chunk } else { :nothing }
    }
}
