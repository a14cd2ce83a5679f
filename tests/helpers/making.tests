// Makes strings for the tests.
import /core/casing { Case }
import /core/plain { Run, narrowest_of, run_of }
import /narrow { String, join }

pub type Runs = List<Run> where it.size <= 6

// The ways to make one string out of pieces, each of which leaves it with different chunks.
pub type Assembly = append | prepend | insert_in_middle | push | join | overwrite | trim_and_append

// `:trim_and_append` first collects the pieces into lines, and the others take them one at a time.
pub fn Assembly.make(self, pieces: [String], pieces_per_line: Int = 1) -> String {
  var string = String.new()
  match self {
    :append => for piece in pieces { string.append(piece) }
    :prepend => for piece in reverse pieces { string.insert(0, piece) }
    :insert_in_middle => {
      half = pieces.size / 2
      var middle = 0
      for i in 0..half {
        string.insert(middle, pieces[pieces.size - 1 - i])
        string.insert(middle, pieces[i])
        middle += pieces[i].size()
      }

      if pieces.size % 2 == 1 { string.insert(middle, pieces[half]) }
    }
    :push => for code in pieces.flat_map(piece => piece.to_codes()) { string.push(code) }
    :join => string = join(pieces)
    :overwrite => {
      wide = narrowest_of(pieces.flat_map(piece => piece.to_codes()))
      string = String.of_codes(run_of(wide, pieces.sum(piece => piece.size())))
      var start = 0
      for piece in pieces {
        string.replace_range(start, start + piece.size(), piece)
        start += piece.size()
      }
    }
    :trim_and_append => for parts in pieces.chunks(pieces_per_line) {
      var line = String.new()
      for piece in parts { line.append(piece) }
      line.push('\n')
      string.append(line.slice(0, line.size() - 1))
    }
  }

  string
}

pub fn pieces_of(codes: [u32], piece_size: Int) -> List<String> {
  codes.chunks(piece_size).map(piece => String.of_codes(piece))
}

// Appends a string to itself until it has at least this many characters, nearly all of them shared.
pub fn doubled_to(size: Int, take string: String) -> String {
  while string.size() < size { string.append(copy string) }
  string
}

// Returns a copy with the case of a range changed.
pub fn with_case(original: String, case: Case, start: Int, end: Int) -> String {
  var string = copy original
  match case {
    :upper => string.uppercase_range(start, end)
    :lower => string.lowercase_range(start, end)
  }

  string
}
