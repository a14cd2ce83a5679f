import ./edits { append, expect_holds, replace_range, short_runs, tree_of }
import ./plain { in_case }
import ./tree { chunks_of }
import ./width { Width }

fn shapes_of(tree: Tree) -> List<(Width, Int)> {
  chunks_of(tree).map(((width, codes)) => (width, Int(codes.size)))
}

fn letters(size: Int) -> List<u32> { List.filled_by(size, i => u32("aBcDeF ".bytes[i % 7])) }

test "changing case keeps each chunk's ends and width, over several batches" {
  set_time_limit(120s)
  codes = (letters(3000) + [0x436, 0x416] + letters(200) + [0x1_0428, 0x1_0400]).repeat(45)
  expect codes.size > max_listed_size + 5000
  original = tree_of(codes)
  (start, end) = each((0, Int(codes.size)), (3001, max_listed_size + 3002), (2999, 3001))
  case = each(Case.all)
  var tree = copy original
  change_case(edit tree, start, end, case)
  expect_holds(tree, in_case(codes, start, end, case))
  expect shapes_of(tree) == shapes_of(original)
  expect_holds(original, codes)
}

// Halfway through, the dotless i has gone and the y isn't wide yet.
test "a chunk that stays wide keeps its layout, even where a batch would end inside it" {
  codes = letters(max_listed_size - 1) + [0x131, 0xff] + letters(20)
  var tree = tree_of(codes)
  shapes = shapes_of(tree)
  expect shapes[shapes.size - 1] == (:two, 22)
  change_case(edit tree, 0, codes.size, :upper)
  expect_holds(tree, in_case(codes, 0, codes.size, :upper))
  expect shapes_of(tree) == shapes
}

test "pages are laid out well after a character changes width, whatever is on each side" {
  set_time_limit(120s)
  (code, case) = each((u32(0xff), Case.upper), (0x131, :upper), (0x212a, :lower))
  middle = letters(each(0, 120)) + [code] + letters(120)
  runs = short_runs().map(run => run.map(other => if other <= 0xff { u32('a') } else { other }))
  for before in runs {
    for after in runs {
      codes = before + middle + after
      var tree = tree_of(before + after)
      replace_range(edit tree, before.size, before.size, tree_of(middle))
      change_case(edit tree, 0, codes.size, case)
      expect_holds(tree, in_case(codes, 0, codes.size, case))
    }
  }
}

// A page that narrows or widens may merge with one that was skipped, or with one that's to come.
test "pages that change are laid out well among pages that don't" {
  set_time_limit(120s)
  (code, case) = each((u32('a'), Case.upper), (0xff, :upper), (0x130, :lower))
  filler = [each(u32('7'), 0x4e2d, 0x1_f389)]
  var tree = Tree.empty(), codes = List<u32>()
  for size in [5000, 1, 100, 300, 2000, 2048, 9000, 300, 0] {
    for part in [filler.repeat(size), [code]] {
      append(edit tree, tree_of(part))
      codes.extend(part)
    }
  }

  change_case(edit tree, 0, codes.size, case)
  expect_holds(tree, in_case(codes, 0, codes.size, case))
}
