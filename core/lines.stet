// Finds a rope's lines, from its counts of line breaks.
//
// A break is counted at its first character, so the counts lead to where a line ends. The next line
// starts one character later, or two after a CR and its LF.
must only panic explicitly

import ./counts { Unit }
import ./cursor { Mark }
import ./rope { Reader, Rope }
import ./tally { carriage_return, line_feed }

pub fn line_count(rope: Rope) -> Int { rope.mark_at(rope.size()).tally.breaks + 1 }

pub fn line_end(rope: Rope, line: Int) -> Mark {
  proved require line >= 0

  rope.seek(:breaks, line)
}

// Returns the offset at which a line starts.
pub fn line_start(rope: Rope, line: Int, unit: Unit) -> Int {
  proved require line >= 0

  if line == 0 { return 0 }
  previous = line_end(rope, line - 1)
  previous.offset(unit) + break_size(rope, previous.position)
}

// Returns the size of the break that starts at a position, which is the same in every unit.
fn break_size(rope: Rope, position: Size) -> Int {
  if is_inside_break(rope, position + 1) { 2 } else { 1 }
}

// Returns a mark whose count of breaks is a position's line. It's at the position, unless that's
// between a CR and its LF, when it's at the end of their line.
pub fn mark_in_line(rope: Rope, position: Size) -> Mark {
  proved require position <= rope.size()

  rope.mark_at(if is_inside_break(rope, position) { position - 1 } else { position })
}

fn is_inside_break(rope: Rope, position: Int) -> Bool {
  0 < position < rope.size()
    and rope.at(position - 1) == carriage_return
    and rope.at(position) == line_feed
}

// Returns where a line ends and where the next would start, given where this one starts. Most lines
// end in the chunk that they start in, which the reader already has.
pub fn rest_of_line(edit reader: Reader, line: Int, start: Size) -> (Size, Int) {
  proved require line >= 0, start <= reader.rope.size()

  size = reader.rope.size()
  if start == size { return (size, size + 1) }
  span = reader.first_span(start, size)
  index = span.find_either(line_feed, carriage_return)
  if index < span.size() and span.at(index) == line_feed {
    return (start + index, start + index + 1)
  }

  end = if index < span.size() { start + index } else { line_end(reader.rope, line).position }
  (end, end + break_size(reader.rope, end))
}
