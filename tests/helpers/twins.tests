// Makes generated edits to a string and to a plain list, and compares them after each.
import /core/casing { Case }
import /core/plain {
  Run, codes_of, edge_codes, farthest_from_wide, in_case, line_ranges, narrowest_of, reach_of,
  run_of,
}
import /core/width { Width }
import /narrow { String, chunk_sizes_of, expect_holds, expect_reads_as, shapes_of }
import ./making { with_case }

// Picks a position. Most mistakes would be at a seam between chunks, so it favors those.
pub type Place = anywhere(u16) | near_seam(u8, Nudge)
pub type Nudge = Int where -2 <= it <= 2

// Picks a character. Most mistakes would be where the width changes, so it favors those.
pub type Keystroke = ordinary(Width) | edge(u8) | other(u32)

fn Keystroke.code(self) -> u32 {
  match self {
    :ordinary(width) => run_of(width, 1)[0]
    :edge(number) => edge_codes[Int(number) % edge_codes.size]
    :other(code) => code
  }
}

pub type Step =
  | replace(Place, Place, Run)
  | insert(Place, Run)
  | insert_earlier_version(Place, u8)
  | remove(Place, Place)
  | remove_few(Place, u8)
  | set(Place, Keystroke)
  | type_at(Place, Keystroke)
  | push(Keystroke)
  | append(Run)
  | slice(Place, Place)
  | change_case(Place, Place, Case)

pub type Steps = List<(Step, Bool)> where it.size <= 16

// A string and a plain list that take the same steps, along with all of their earlier versions.
pub data Twins { string: String, model: List<u32>, earlier: List<(String, List<u32>)> = [] }

pub fn Twins.position(self, place: Place) -> Int {
  match place {
    :anywhere(number) => Int(number) % (@model.size + 1)
    :near_seam(number, nudge) => {
      sizes = chunk_sizes_of(@string)
      (sizes[..Int(number) % (sizes.size + 1)].sum() + nudge).clamp(0, @model.size)
    }
  }
}

fn Twins.range(self, a: Place, b: Place) -> (Int, Int) {
  (min(@position(a), @position(b)), max(@position(a), @position(b)))
}

pub fn Twins.apply(edit self, step: Step) {
  match step {
    :replace(a, b, run) => {
      (start, end) = @range(a, b)
      @string.replace_range(start, end, String.of_codes(codes_of([run])))
      @model.replace_range(start, end, codes_of([run]))
    }
    :insert(place, run) => {
      index = @position(place)
      @string.insert(index, String.of_codes(codes_of([run])))
      @model.replace_range(index, index, codes_of([run]))
    }
    :insert_earlier_version(place, number) => if @earlier.size > 0 and @model.size < 10_000 {
      index = @position(place)
      (string, codes) = @earlier[Int(number) % @earlier.size]
      @string.insert(index, string)
      @model.replace_range(index, index, codes)
    }
    :remove(a, b) => {
      (start, end) = @range(a, b)
      @string.remove_range(start, end)
      @model.remove_range(start, end)
    }
    :remove_few(place, count) => {
      start = @position(place)
      end = min(start + count, @model.size)
      @string.remove_range(start, end)
      @model.remove_range(start, end)
    }
    :set(place, key) => if @position(place) < @model.size {
      index = @position(place)
      @string.set(index, key.code())
      @model[index] = key.code()
    }
    :type_at(place, key) => {
      index = @position(place)
      @string.insert(index, String.of_codes([key.code()]))
      @model.insert(index, key.code())
    }
    :push(key) => {
      @string.push(key.code())
      @model.push(key.code())
    }
    :append(run) => {
      @string.append(String.of_codes(codes_of([run])))
      @model.append(codes_of([run]))
    }
    :slice(a, b) => {
      (start, end) = @range(a, b)
      @string = @string.slice(start, end)
      @model = copy @model[start..end]
    }
    :change_case(a, b, case) => {
      (start, end) = @range(a, b)
      @change_case(start, end, case)
    }
  }

  expect_holds(@string, @model)
  expect_reads_as(@string, @model)
  fresh = String.of_codes(@model)
  expect @string == fresh and @string.hash() == fresh.hash()
}

pub fn Twins.replace_range(edit self, start: Int, end: Int, new: [u32]) {
  @string.replace_range(start, end, String.of_codes(new))
  @model.replace_range(start, end, new)
}

// The chunks, and so the report, may only change if one of them would break a rule as it was.
fn Twins.change_case(edit self, start: Int, end: Int, case: Case) {
  (shapes, memory, ranges) = (shapes_of(@string), @string.memory(), line_ranges(@model))
  @string = with_case(@string, case, start, end)
  @model = in_case(@model, start, end, case)
  expect line_ranges(@model) == ranges and @string.line_count() == ranges.size
  var seam = 0
  for (width, size) in shapes {
    codes = @model[seam..seam + size]
    if narrowest_of(codes) != width or farthest_from_wide(width, codes) > reach_of(width) { return }
    seam += size
  }

  expect shapes_of(@string) == shapes and @string.memory() == memory
}

pub fn Twins.keep_version(edit self) { @earlier.push((@string, @model)) }

pub fn Twins.expect_versions_unchanged(self) {
  for (string, codes) in @earlier {
    expect_holds(string, codes)
    expect_reads_as(string, codes)
  }
}
