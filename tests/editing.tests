// Edits agree with a plain list, and leave copies alone.
import random
import /core/leaves { max_listed_size }
import /core/plain { Length, Run, byte_count, codes_of, edge_codes, run_of }
import /core/width { Width }
import /narrow { String, chunks_of, expect_holds, expect_reads_as }
import ./helpers/making { Runs }
import ./helpers/twins { Keystroke, Place, Step, Steps, Twins }

test "every character is read where it now is, after its chunk or an earlier one changes size" {
  var codes = run_of(each(Width.all), 6000), string = String.of_codes(codes)
  start = each(10, 3000, 5990)
  (removed, new) = (each(0, 1, 3), run_of(:one, each(0, 2)))
  string.replace_range(start, start + removed, String.of_codes(new))
  codes.replace_range(start, start + removed, new)
  for index, code in codes { expect string.at(index) == code }
  expect_reads_as(string, codes)
}

test "a string can be put inside itself" {
  codes = run_of(:two, 1500)
  var string = String.of_codes(codes)
  string.insert(700, string)
  expect_holds(string, codes[..700] + codes + codes[700..])
}

test "every edit agrees with a plain list, and leaves copies alone" (runs: Runs, steps: Steps) {
  var twins = Twins { string: String.of_codes(codes_of(runs)), model: codes_of(runs) }
  for (step, is_kept) in steps {
    if is_kept { twins.keep_version() }
    twins.apply(step)
  }

  twins.expect_versions_unchanged()
}

test "each character at the edge of a width is set, typed and pushed, and then overwritten" {
  width = each(Width.all)
  codes = run_of(width, each(1, 20, 2048 / byte_count(width) + 200))
  key: Keystroke = :edge(u8(each(0..edge_codes.size)))
  var twins = Twins { string: String.of_codes(codes), model: codes }

  // The first of each pair opens a chunk, and the second finds it open.
  for step in [Step.push(:ordinary(width)), :push(key)] { twins.apply(step) }
  for index in [0, codes.size / 2] {
    place: Place = :anywhere(u16(index))
    for step in [Step.type_at(place, :ordinary(width)), :type_at(place, key)] { twins.apply(step) }
    for step in [Step.set(place, :ordinary(:one)), :set(place, key)] { twins.apply(step) }
    twins.apply(:set(place, :ordinary(width)))
  }
}

// Generated lists of steps are short, and seldom make enough chunks for a tree of several levels.
test "a long run of small edits to a string of many chunks" {
  set_time_limit(120s)
  var rng = random.new(each(1, 2))
  codes = List.filled_by(130, i => run_of(:one, 100 + i % 70) + run_of(:four, 1)).flatten()
  var twins = Twins { string: String.of_codes(codes), model: codes }
  expect chunks_of(twins.string).size > 7 * 32
  for count in 0..400 {
    place: Place = if rng.chance(0.5) {
      :anywhere(u16.wrap(rng.next()))
    } else {
      :near_seam(u8.wrap(rng.next()), rng.between(-2, 2))
    }

    width = Width.all[rng.below(3)]
    length = Length.all[rng.below(4)]
    if count % 50 == 0 { twins.keep_version() }
    twins.apply(match rng.below(3) {
      0 => :insert(place, Run { width, length, extra: u8.wrap(rng.next()) })
      1 => :remove_few(place, u8(rng.below(200)))
      else => :set(place, if count % 2 == 0 { :ordinary(width) } else { :edge(u8.wrap(count)) })
    })
  }

  twins.expect_versions_unchanged()
}

test "ranges on each side of the size at which branches are shared are cut and pasted" {
  set_time_limit(120s)
  size = max_listed_size + each(0, 1)
  start = each(0, 4700)
  codes = List.filled_by(45, i => run_of(:one, 3000 + i, i) + run_of(:four, 1)).flatten()
  var string = String.of_codes(codes)
  clipboard = string.slice(start, start + size)
  expect_holds(clipboard, codes[start..start + size])
  string.remove_range(start, start + size)
  rest = codes[..start] + codes[start + size..]
  expect_holds(string, rest)
  string.replace_range(2000, 2500, clipboard)
  expect_holds(string, rest[..2000] + codes[start..start + size] + rest[2500..])
}

test "bursts of typing agree with a plain list, and leave the copies for undo alone" {
  set_time_limit(120s)
  var rng = random.new(1)
  width = each(Width.all)
  codes = run_of(width, 2100 / byte_count(width)) + run_of(:one, 1900)
  var twins = Twins { string: String.of_codes(codes), model: codes }
  for _ in 0..20 {
    var cursor = rng.below(twins.model.size + 1)
    for _ in 0..20 {
      if cursor > 0 and rng.chance(0.2) {
        cursor -= 1
        twins.apply(:remove_few(:anywhere(u16(cursor)), 1))
      } else {
        typed = if rng.chance(0.1) { Width.all[rng.below(3)] } else { :one }
        twins.apply(:insert(:anywhere(u16(cursor)), Run {
          width: typed,
          length: :single,
          extra: 0,
        }))

        cursor += 1
      }
    }

    twins.keep_version()
  }

  twins.expect_versions_unchanged()
}
