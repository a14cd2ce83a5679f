// Finds a rope's lines, from its counts of line breaks.
//
// A break is counted at its first character, so the counts lead to where a line ends. The next line
// starts one character later, or two after a CR and its LF.
must only panic explicitly

import ./counts {
  Unit, end_of_line, is_line_end, is_line_start, line_count_in, line_goes_on, line_has_one_end,
  line_has_one_start, line_in, next_line_starts, offset_in, parts_break, start_of_line,
}
import ./cursor { Mark }
import ./rope { Reader, Rope }
import ./tally { carriage_return, line_feed }

pub fn line_count(rope: Rope) -> Int {
  claim result == line_count_in(rope.codes())

  rope.mark_at(rope.size()).tally.breaks + 1
}

// Returns the mark at which a line ends, which is before its break.
pub fn line_end_mark(rope: Rope, line: Int) -> Mark {
  spec codes = rope.codes()
  proved require 0 <= line < line_count_in(codes)
  claim result.is_in(codes) and result.position == end_of_line(codes, line)
  claim is_line_end(codes, line, result.position)

  end = rope.seek(:breaks, line)
  proof line_has_one_end(codes, line, end.position)
  end
}

// Returns the offset at which a line starts.
pub fn line_start_offset(rope: Rope, line: Int, unit: Unit) -> Int {
  spec codes = rope.codes()
  proved require 0 <= line < line_count_in(codes)
  claim result == offset_in(codes, start_of_line(codes, line), unit)
  claim is_line_start(codes, line, start_of_line(codes, line))

  if line == 0 { return 0 }
  previous = line_end_mark(rope, line - 1)
  size = break_size(rope, previous.position)
  proof next_line_starts(codes, line - 1, previous.position, size, unit)
  previous.offset(unit) + size
}

// Returns the size of the break that starts at a position, which is the same in every unit.
fn break_size(rope: Rope, position: Size) -> Int {
  if is_inside_break(rope, position + 1) { 2 } else { 1 }
}

// Returns a mark whose count of breaks is a position's line. It's at the position, unless that's
// between a CR and its LF, when it's at the end of their line.
pub fn mark_in_line(rope: Rope, position: Size) -> Mark {
  spec codes = rope.codes()
  proved require position <= rope.size()
  claim result.is_in(codes) and result.position == position - Int(parts_break(codes, position))
  claim result.tally.breaks == line_in(codes, position) < line_count_in(codes)

  rope.mark_at(if is_inside_break(rope, position) { position - 1 } else { position })
}

fn is_inside_break(rope: Rope, position: Int) -> Bool {
  claim result == parts_break(rope.codes(), position)

  0 < position < rope.size()
    and rope.at(position - 1) == carriage_return
    and rope.at(position) == line_feed
}

// Returns where a line ends and where the next would start, given where this one starts. Most lines
// end in the chunk that they start in, which the reader already has.
pub fn rest_of_line(edit reader: Reader, line: Int, start: Size) -> (Size, Int) {
  spec codes = (old reader).rope.codes()
  proved require is_line_start(codes, line, start)
  claim identical(reader.rope, old reader.rope)
  claim start <= result.0 and is_line_end(codes, line, result.0)
  claim result.1 == result.0 + 1 + Int(parts_break(codes, result.0 + 1))

  proof line_has_one_start(codes, line, start)

  size = reader.rope.size()
  if start == size { return (size, size + 1) }
  span = reader.first_span(start, size)
  index = span.find_either(line_feed, carriage_return)
  prove every i in start..start + span.size() { codes[i] == span.codes()[i - start] }
  proof line_goes_on(codes, start, start + index)
  if index < span.size() and span.at(index) == line_feed {
    return (start + index, start + index + 1)
  }

  end = if index < span.size() { start + index } else { line_end_mark(reader.rope, line).position }
  (end, end + break_size(reader.rope, end))
}
