// A wide character only widens the text near it, however the string was made or edited.
import /core/layout { target_chunk_bytes }
import /core/plain { byte_count, expect_good_layout, holds, run_of }
import /core/width { Width }
import /narrow { String, chunks_of, expect_at_most, expect_holds, shapes_of }
import ./helpers/making { Assembly }
import ./helpers/twins { Place, Twins }

type PieceSize = Int where 4 <= it <= 140
type Pieces = List<(PieceSize, Bool)> where 1 <= it.size <= 6

fn expect_widens_little(is_emoji: Bool, recipe: Pieces, spacing: u8) {
  // Around an emoji, some pieces may need two bytes.
  (wide, reach) = if is_emoji { (Width.four, 128) } else { (Width.two, 256) }
  var paragraph: List<List<u32>> = [run_of(wide, 1)]
  while paragraph.sum(piece => piece.size) < 3 * reach + spacing {
    (size, is_two) = recipe[paragraph.size % recipe.size]
    paragraph.push(run_of(if is_emoji and is_two { :two } else { :one }, size))
  }

  count = 8
  pieces = paragraph.map(piece => String.of_codes(piece)).repeat(count)
  for assembly in Assembly.all {
    string = assembly.make(pieces, paragraph.size)
    expect_holds(string, paragraph.flatten().repeat(count))
    widened = if is_emoji { string.memory().four_byte } else { string.memory().two_byte }
    expect widened.characters <= count * (1 + 2 * reach)
  }
}

const words = "the quick brown fox jumps over "

// One small edit, made again and again as a cursor moves. It takes many to widen text that's far
// from a wide character, since each is cheap by itself.
data Burst { place: Place, action: Action, width: Width, size: BurstSize, is_backward: Bool }
type Action = insert | overwrite | remove | remove_wide | push
type BurstSize = Int where 1 <= it <= 90
type Bursts = List<Burst> where 1 <= it.size <= 3

fn Twins.apply_burst(edit self, burst: Burst) {
  new = run_of(burst.width, burst.size)
  var cursor = @position(burst.place)
  for _ in 0..600 / max(burst.size, 2) {
    (start, end) = if burst.is_backward {
      (max(cursor - burst.size, 0), cursor)
    } else {
      (cursor, min(cursor + burst.size, @model.size))
    }

    match burst.action {
      :insert => {
        @replace_range(cursor, cursor, new)
        if not burst.is_backward { cursor += new.size }
      }
      :overwrite => {
        @replace_range(start, end, new[..end - start])
        cursor = if burst.is_backward { start } else { end }
      }
      :remove => {
        @replace_range(start, end, [])
        cursor = start
      }
      :remove_wide => {
        is_wide = @model.map(code => not holds(burst.width, [code]))
        found = if burst.is_backward {
          is_wide.find_last_where(wide => wide)
        } else {
          is_wide.find(true)
        }

        index = found else break
        @replace_range(index, index + 1, [])
      }
      :push => for code in new {
        @string.push(code)
        @model.push(code)
      }
    }

    expect_good_layout(chunks_of(@string))
  }

  expect_holds(@string, @model)
}

// A wide character, and how many narrow ones follow it.
type Scatter = List<(Width, u8)> where 1 <= it.size <= 6

test "an emoji splits a chunk, which is whole and narrow again once it's gone" {
  var string = String.of_codes(run_of(:one, 2000))
  string.set(1000, 0x1_f600)
  expect shapes_of(string) == [(:one, 1000), (:four, 1), (:one, 999)]
  string.set(1000, 'x')
  expect shapes_of(string) == [(:one, 2000)]
}

test "typing after an emoji doesn't stay wide" {
  var string = String.new()
  string.push(0x1_f600)
  for code in run_of(:one, 5000) { string.push(code) }
  expect_holds(string, [u32(0x1_f600)] + run_of(:one, 5000))
  expect shapes_of(string).filter(shape => shape.0 != :one) == [(:four, 1)]
}

test "a feed that grows at its start stays narrow between its emoji" {
  var feed = String.new()
  for _ in 0..20 {
    feed.insert(0, String.of_text("🎉 a line of a feed, with an emoji.\n"))
    for _ in 0..12 {
      feed.insert(0, String.of_text("a line of a feed, with no emoji in it.\n"))
    }
  }

  expect feed.memory().total_bytes() < feed.size() * 5 / 4
}

test "making quotes curly doesn't widen the text to the size of its emoji" {
  paragraph = "😀" + "it's a line of text, and that's all that there is to it.\n".repeat(9)
  curly = String.of_text(paragraph.repeat(20)).replace(String.of_text("'"), String.of_text("’"))
  expect curly.memory().total_bytes() < curly.size() * 9 / 4
}

test "a rare wide character only widens the text near it, however the string was made" (
  is_emoji: Bool,
  recipe: Pieces,
  spacing: u8,
) {
  expect_widens_little(is_emoji, recipe, spacing)
}

// 86 narrow characters are kept apart from an emoji, until they're widened to two bytes.
test "an emoji's chunk doesn't keep growing as its neighbors are merged into it" {
  expect_widens_little(true, [(4, false), (86, false), (4, true)], each(0, 255))
}

// The 100 letters are kept apart from the emoji's chunk, until the quote widens them to two bytes.
test "an emoji's chunk doesn't grow when a merge on another page widens its neighbor" {
  (left, right) = (run_of(:one, 1000) + run_of(:two, 1), run_of(:four, 1) + run_of(:one, 300))
  var source = String.of_codes(run_of(:one, 2000))
  source.append(String.of_codes(run_of(:one, 80) + right))
  var string = String.of_codes(left)
  string.append(source.slice(1900, source.size()))
  expect_holds(string, left + source.to_codes()[1900..])
}

test "letters that are pushed after an emoji don't stay wide" {
  var string = String.new()
  string.push(0x1_f389)
  for count in 1..=511 {
    string.push('a')
    expect_at_most(129, :four, string, "🎉" + "a".repeat(count))
  }

  expect string.memory().total_bytes() <= 899
}

test "words that are appended to an emoji don't stay wide" {
  var string = String.of_text("🎉")
  for _ in 0..9 { string.append(String.of_text(words)) }
  expect_at_most(129, :four, string, "🎉" + words.repeat(9))
}

test "letters that are typed in front of a curly quote don't stay wide" {
  var string = String.of_text("’")
  for _ in 0..1000 { string.insert(0, String.of_text("a")) }
  expect_at_most(257, :two, string, "a".repeat(1000) + "’")
}

test "letters that overwrite all but one emoji don't stay wide" {
  var string = String.of_text("🎉".repeat(500))
  for index in 1..500 { string.set(index, 'a') }
  expect_at_most(129, :four, string, "🎉" + "a".repeat(499))
}

test "letters don't stay wide once all but one of the emoji among them are removed" {
  var string = String.of_text(("🎉" + "a".repeat(39)).repeat(10))
  for count in reverse 1..10 { string.remove_range(40 * count, 40 * count + 1) }
  expect_at_most(129, :four, string, "🎉" + "a".repeat(390))
}

test "letters that are typed between two emoji don't stay wide" {
  var string = String.of_text("🎉🎉"), earlier = String.new()
  for index in 1..=500 {
    string.insert(index, String.of_text("a"))
    if index == 100 { earlier = string }
  }

  expect_at_most(258, :four, string, "🎉" + "a".repeat(500) + "🎉")
  expect_at_most(102, :four, earlier, "🎉" + "a".repeat(100) + "🎉")
}

test "a curly quote doesn't take in the letters that removals leave beside it" {
  var string = String.of_codes([u32(0x2019)] + List.filled(20_000, u32('a')))
  for count in 1..=5 {
    string.remove_range(200 * count + 1, 200 * count + 1721)
    expect_at_most(257, :two, string, "’" + "a".repeat(20_000 - 1720 * count))
  }

  expect string.size() == 11_401
}

test "a wide character only widens the text near it, after each of many small edits" (
  scatter: Scatter,
  bursts: Bursts,
) {
  set_time_limit(120s)
  codes = scatter.flat_map(((width, gap)) => run_of(width, 1) + run_of(:one, gap))
  var twins = Twins { string: String.of_codes(codes), model: codes }
  for burst in bursts { twins.apply_burst(burst) }
}

// Each edit crosses a seam, and leaves a piece beside the wide character's chunk that's short
// enough to be merged with it.
test "a wide character doesn't take in one short piece after another, on either side" {
  (wide, narrow) = each((Width.two, Width.one), (Width.four, Width.two))
  (is_before, is_removal) = (each(false, true), each(false, true))
  (short, full) = (200 / byte_count(narrow), target_chunk_bytes / byte_count(narrow))
  text = run_of(narrow, 12 * full)
  codes = if is_before { text + run_of(wide, 1) } else { run_of(wide, 1) + text }
  var twins = Twins { string: String.of_codes(codes), model: codes }
  for _ in 0..5 {
    sizes = shapes_of(twins.string).map(shape => shape.1)
    seam = if is_before { twins.model.size - sizes[sizes.size - 1] } else { sizes[0] }
    if is_removal and is_before {
      twins.replace_range(seam - sizes[sizes.size - 2] - 1, seam - short, [])
    } else if is_removal {
      twins.replace_range(seam + short, seam + sizes[1] + 1, [])
    } else {
      (start, end) = if is_before { (0, full + short) } else { (full - short, 2 * full) }
      twins.string.insert(seam, String.of_codes(text).slice(start, end))
      twins.model.replace_range(seam, seam, text[start..end])
    }

    expect_holds(twins.string, twins.model)
  }
}
