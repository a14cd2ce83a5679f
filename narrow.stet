// Strings that store their text at one, two or four bytes per character.
//
// A string is held in chunks, each at the narrowest width that its own characters allow, so an
// emoji only widens the text near it. A character is any 32-bit number, and sizes and positions
// count characters. As with a List, a position or a range that's out of bounds panics.

pub module

must only panic explicitly

import ./core/builder { Builder }
import ./core/casing { recased, recasing_keeps_lines }
import ./core/compare
import ./core/chunk { Chunk }
import ./core/counts {
  end_of_line, have_same_lines, inside_line, is_line, is_line_end, is_line_start, is_position_of,
  line_count_in, line_has_one_end, line_has_one_start, line_in, next_line_starts, offset_in,
  offsets_rise, parts_break, start_of_line,
}
import ./core/decode { decode }
import ./core/encode { Encoder }
import ./core/lines
import ./core/lists { is_first_match, replaced, spliced, unmatched_part_is_kept }
import ./core/prefix { Prefix, prefixes_never_mislead }
import ./core/rope { Reader, Rope, Spans }
import ./core/search { Pattern, find_code }
import ./core/span { Span, code_at, codes_in, masked_word }
import ./core/width { Width }

// Copying a String takes constant time, since the copies share all but at most one of their chunks.
pub type String { prefix: Prefix, rope: Rope }
  claim @prefix.stands_for(@rope.codes())

// A string's characters, as a plain list. The claims say what each call does in terms of this.
pub spec fn String.codes(self) -> [u32] { @rope.codes() }

inline fn of_rope(take rope: Rope) -> String {
  claim result.codes() == rope.codes()

  String { prefix: Prefix.of(rope), rope }
}

pub fn String.new() -> String {
  claim result.codes() == []

  of_rope(Rope.empty())
}

pub fn String.of_codes(codes: [u32]) -> String {
  claim result.codes() == codes

  if codes is [code] {
    return String { prefix: Prefix.of_code(code), rope: Rope.of_chunk(Chunk.of_code(code)) }
  }

  var builder = Builder.new()
  builder.add_codes(codes)
  of_rope(builder.finish())
}

// Returns a string with a character for each of the text's code points.
pub fn String.of_text(text: Str) -> String { of_rope(decode(text)) }

pub fn String.size(self) -> Size {
  claim result == @codes().size

  @rope.size()
}

pub fn String.is_empty(self) -> Bool {
  claim result == (@codes() == [])

  @size() == 0
}

// Returns the character at an index. To read many in order, `iter` is faster.
pub inline fn String.at(self, index: Int) -> u32 {
  require 0 <= index < @size()
  claim result == @codes()[index]

  @rope.at(index)
}

// Returns the character at an index, or none if the index is out of bounds.
pub fn String.get(self, index: Int) -> u32? {
  claim result == @codes().get(index)

  if 0 <= index < @size() { @at(index) } else { none }
}

pub fn String.to_codes(self) -> List<u32> {
  claim result == @codes()

  var codes = List<u32>()
  codes.reserve_exact(@size())
  for span in @spans() {
    invariant codes + _rest.codes() == @codes()

    span.append_codes_to(edit codes)
  }

  codes
}

// The first character that UTF-8 can't hold, which is a surrogate or is above U+10FFFF.
pub data NotUnicode { index: Size, code: u32 }

NotUnicode is Shown {
  fn text(self) -> Text {
    "character {@index} is 0x{@code.hex(4)}, which UTF-8 can't hold"
  }
}

pub fn String.to_text(self) -> Text fails NotUnicode {
  var encoder = Encoder.new(@size()), start: Size = 0
  for span in @spans() {
    invariant start + _rest.codes().size == @size()

    if encoder.add(span) is some(offset) {
      fail NotUnicode { index: start + offset, code: span.at(offset) }
    }

    start += span.size()
  }

  encoder.finish()
}

// Like `to_text`, but writes U+FFFD for each character that UTF-8 can't hold.
pub fn String.to_text_lossy(self) -> Text {
  var encoder = Encoder.new(@size())
  for span in @spans() { _ = encoder.add(span) }
  encoder.finish()
}

String is Shown {
  fn text(self) -> Text { @to_text_lossy() }
}

// Yields a string's characters in order.
//
// `bytes` is a chunk's, and has the next character at `offset`. A character is read as four bytes
// and masked, so that the loop doesn't depend on the width.
pub type Iter { spans: Spans, bytes: [u8], offset: Size, step: Stride, mask: u32 }
  claim @step == @width().bytes() and (@bytes.size == 0 or @mask == @width().max_code())
  claim @offset <= @bytes.size and @offset % @step == 0 and @bytes.size % @step == 0

type Stride = Int where 1 <= it <= 4

spec fn Iter.width(self) -> Width {
  if @step == 1 { :one } else if @step == 2 { :two } else { :four }
}

// The characters that are still to come.
pub spec fn Iter.remaining(self) -> [u32] {
  codes_in(@bytes, @width())[@offset / @step..] + @spans.codes()
}

pub inline fn String.iter(self) -> Iter {
  claim result.remaining() == @codes()

  Iter { spans: @spans(), bytes: [], offset: 0, step: 1, mask: 0 }
}

pub Iter is Iterator {
  inline fn next(edit self) -> u32? {
    claim if result is some(code) {
      (old self).remaining() == [code] + @remaining()
    } else {
      (old self).remaining() == [] and @remaining() == []
    }

    offset = @offset
    if offset + 4 <= @bytes.size {
      proof masked_word(@bytes, @width(), offset)
      @offset += @step
      return @bytes.load_le32(offset) & @mask
    }

    if offset == @bytes.size {
      span = try next_span(edit @spans)
      (@bytes, @offset, @step) = (span.bytes, 0, span.width.bytes())
      @mask = span.width.max_code()
    }

    (code, end) = read_exactly(@bytes, @offset, @step)
    @offset = end
    code
  }
}

// `Iter.next` is inlined into users' functions, where a guard that needs this package's claims
// can't be proved, and would stop their release. So its steps that have such guards mustn't be
// `inline`. They don't take the whole Iter, which keeps a loop's fields in registers.

fn next_span(edit spans: Spans) -> Span? {
  claim if result is some(span) {
    (old spans).codes() == span.codes() + spans.codes() and span.size() > 0
  } else {
    (old spans).codes() == [] and spans.codes() == []
  }

  spans.next()
}

// Returns the character at an offset, and where it ends.
fn read_exactly(bytes: [u8], offset: Size, step: Stride) -> (u32, Size) {
  proved require step != 3, offset % step == 0, offset + step <= bytes.size
  claim result.0 == code_at(bytes, step, offset / step) and result.1 == offset + step

  (u32(bytes[offset..offset + step].load_le64_padded()), offset + step)
}

// Returns the characters from `start` up to but not including `end`.
pub fn String.slice(self, start: Int, end: Int) -> String {
  require 0 <= start <= end <= @size()
  claim result.codes() == @codes()[start..end]

  of_rope(@rope.slice(start, end))
}

// Puts `new` in place of the characters from `start` up to but not including `end`.
pub fn String.replace_range(edit self, start: Int, end: Int, new: String) {
  require 0 <= start <= end <= @size()
  claim @codes() == spliced((old self).codes(), start, end, new.codes())

  @rope.replace_range(start, end, new.rope)
  @prefix.refresh(@rope, start)
}

pub fn String.insert(edit self, index: Int, new: String) {
  require 0 <= index <= @size()
  claim @codes() == spliced((old self).codes(), index, index, new.codes())

  @replace_range(index, index, new)
}

pub fn String.append(edit self, other: String) {
  claim @codes() == (old self).codes() + other.codes()

  @insert(@size(), other)
}

pub fn String.remove_range(edit self, start: Int, end: Int) {
  require 0 <= start <= end <= @size()
  claim @codes() == spliced((old self).codes(), start, end, [])

  @rope.splice(start, end, Span.empty())
  @prefix.refresh(@rope, start)
}

// Overwrites one character.
pub fn String.set(edit self, index: Int, code: u32) {
  require 0 <= index < @size()
  claim @codes() == (old self).codes().with_item_at(index, code)

  @rope.splice_code(index, index + 1, code)
  @prefix.refresh(@rope, index)
}

// Appends one character.
pub inline fn String.push(edit self, code: u32) {
  claim @codes() == (old self).codes() + [code]

  index = @size()
  @rope.insert_code(index, code)
  @prefix.refresh(@rope, index)
}

// Puts the characters from `start` up to but not including `end` in upper case.
//
// Each becomes the one character that Unicode's simple case mapping gives, whatever its neighbors
// and language, so ß stays ß. The memory report stays the same, unless the range has a µ or a ÿ,
// whose upper case is wider, or an ı or a ſ, whose upper case is narrower.
pub fn String.uppercase_range(edit self, start: Int, end: Int) {
  require 0 <= start <= end <= @size()
  claim @codes() == recased((old self).codes(), start, end, :upper)
  claim have_same_lines(@codes(), (old self).codes())

  proof recasing_keeps_lines(@codes(), start, end, :upper)
  @rope.change_case(start, end, :upper)
  @prefix.refresh(@rope, start)
}

// Puts the characters from `start` up to but not including `end` in lower case.
//
// Each becomes the one character that Unicode's simple case mapping gives, so Σ always becomes σ.
// The memory report stays the same, unless the range has an İ, a Ÿ, an ẞ, a Kelvin sign or an
// Ångström sign, whose lower case is narrower.
pub fn String.lowercase_range(edit self, start: Int, end: Int) {
  require 0 <= start <= end <= @size()
  claim @codes() == recased((old self).codes(), start, end, :lower)
  claim have_same_lines(@codes(), (old self).codes())

  proof recasing_keeps_lines(@codes(), start, end, :lower)
  @rope.change_case(start, end, :lower)
  @prefix.refresh(@rope, start)
}

const parts_to_prefetch = 8

// Returns the parts one after another, with the separator between each two.
pub fn join(parts: [String], separator: String = String.new()) -> String {
  claim result.codes() == joined(parts, separator)

  var builder = Builder.new()
  for index, part in parts {
    invariant builder.codes() == joined(parts[..index], separator)

    // After a sort, the parts' characters are scattered through memory.
    if parts.get(index + parts_to_prefetch) is some(later) { later.rope.prefetch() }
    if index > 0 { builder.add_rope(separator.rope) }
    builder.add_rope(part.rope)
  }

  of_rope(builder.finish())
}

// The parts' characters, with the separator's between each two.
pub spec fn joined(parts: [String], separator: String) -> [u32] {
  last = parts.last() else return []
  if parts.size == 1 { return last.codes() }
  joined(parts[..parts.size - 1], separator) + separator.codes() + last.codes()
}

// Returns the index at which the pattern first appears, at or after `start`. An empty pattern is
// found at `start`.
pub fn String.find(self, pattern: String, start: Int = 0) -> Size? {
  require 0 <= start <= @size()
  claim is_first_match(result, @codes(), pattern.codes(), start)

  if pattern.is_empty() { return start }
  if pattern.size() > @size() - start { return none }
  if pattern.size() == 1 { return find_code(@rope, pattern.at(0), start) }
  var reader = @rope.reader()
  Pattern.new(pattern.to_codes()).find(edit reader, start)
}

// Returns a copy with `new` in place of each match of the pattern, taking them from left to right
// so that they don't overlap. As with `Str.replace`, an empty pattern replaces nothing.
pub fn String.replace(self, pattern: String, new: String) -> String {
  spec codes = @codes()
  spec sought = pattern.codes()
  claim result.codes() == replaced(codes, sought, new.codes(), 0)

  proof if sought.size == 0 or sought.size > codes.size {
    unmatched_part_is_kept(codes, sought, new.codes(), 0, codes.size)
  }

  if pattern.is_empty() or pattern.size() > @size() { return self }
  search = Pattern.new(pattern.to_codes())
  var builder = Builder.new(), position: Size = 0
  var reader = @rope.reader(), copier = @rope.reader()
  while search.find(edit reader, position) is some(found) {
    invariant builder.codes() + replaced(codes, sought, new.codes(), position)
      == replaced(codes, sought, new.codes(), 0)

    proof unmatched_part_is_kept(codes, sought, new.codes(), position, found)
    builder.add_range(edit copier, position, found)
    builder.add_rope(new.rope)
    position = found + pattern.size()
  }

  proof unmatched_part_is_kept(codes, sought, new.codes(), position, codes.size)
  if position == 0 { return self }
  builder.add_range(edit copier, position, @size())
  of_rope(builder.finish())
}

// What an offset or a column counts: `:characters`, bytes of `:utf8` or units of `:utf16`.
//
// A character that UTF-8 can't hold counts as the U+FFFD that `to_text_lossy` writes for it, which
// is three bytes or one unit.
pub type Unit = counts.Unit

pub fn String.size_in(self, unit: Unit) -> Int {
  claim result == offset_in(@codes(), @size(), unit)

  @offset_of(@size(), unit)
}

// Returns the size of the characters before a position.
pub fn String.offset_of(self, position: Int, unit: Unit) -> Int {
  require 0 <= position <= @size()
  claim result == offset_in(@codes(), position, unit)

  @rope.mark_at(position).offset(unit)
}

// Returns the position of the character that an offset is in, or the size for the last offset.
pub fn String.position_of(self, offset: Int, unit: Unit) -> Size {
  require 0 <= offset <= @size_in(unit)
  claim is_position_of(result, @codes(), offset, unit)

  @rope.seek(:size(unit), offset).position
}

pub proof fn position_comes_back_from_its_offset(string: String, position: Int, unit: Unit) {
  require 0 <= position <= string.size()
  claim string.position_of(string.offset_of(position, unit), unit) == position

  offsets_rise(string.codes(), unit)
}

// Returns one more than the number of line breaks, so it's never 0.
//
// A break is an LF, a CR with no LF after it, or a CR and its LF together. Lines count from 0.
pub fn String.line_count(self) -> Int {
  claim result == line_count_in(@codes())

  lines.line_count(@rope)
}

// Returns the position at which a line starts.
pub fn String.line_start(self, line: Int) -> Size {
  require 0 <= line < @line_count()
  claim is_line_start(@codes(), line, result) and result == start_of_line(@codes(), line)

  lines.line_start_offset(@rope, line, :characters)
}

// Returns the position at which a line ends, which is before its break.
pub fn String.line_end(self, line: Int) -> Size {
  require 0 <= line < @line_count()
  claim is_line_end(@codes(), line, result) and result == end_of_line(@codes(), line)

  lines.line_end_mark(@rope, line).position
}

// Returns a line, without its break.
pub fn String.line(self, line: Int) -> String {
  require 0 <= line < @line_count()
  claim is_line(result.codes(), @codes(), line)

  start = lines.line_start_offset(@rope, line, :characters)
  end = lines.line_end_mark(@rope, line)
  @slice(start, end.position)
}

// Yields a string's lines in order, without their breaks.
//
// The next is number `line`, and starts at `start`. After the last, that's past the string's end.
pub type Lines { reader: Reader, line: Int, start: Int }
  claim if @line == line_count_in(@codes()) {
    @start > @codes().size
  } else {
    is_line_start(@codes(), @line, @start)
  }

// The characters of the whole string.
pub spec fn Lines.codes(self) -> [u32] { @reader.rope.codes() }

// How many lines it has yielded.
pub spec fn Lines.passed(self) -> Int { @line }

pub fn String.lines(self) -> Lines {
  claim result.codes() == @codes() and result.passed() == 0

  Lines { reader: @rope.reader(), line: 0, start: 0 }
}

pub Lines is Iterator {
  fn next(edit self) -> String? {
    spec number = (old self).passed()
    claim @codes() == (old self).codes()
    claim (result is none) == (number == line_count_in(@codes()))
    claim @passed() == number + Int(result is not none)
    claim if result is some(line) { is_line(line.codes(), @codes(), number) }

    start = @start
    if start > @reader.rope.size() { return none }
    (end, next_start) = lines.rest_of_line(edit @reader, @line, start)
    proof {
      codes = @reader.rope.codes()
      line_has_one_end(codes, @line, end)
      if end < codes.size {
        next_line_starts(codes, @line, end, next_start - end, :characters)
      }
    }

    (@line, @start) = (@line + 1, next_start)
    of_rope(@reader.rope.slice(start, end))
  }
}

// Returns the line that a position is on. One between a CR and its LF is on the line that they end.
pub fn String.line_of(self, position: Int) -> Int {
  require 0 <= position <= @size()
  claim result == line_in(@codes(), position)

  lines.mark_in_line(@rope, position).tally.breaks
}

// A line, and an offset from its start.
pub data Location { line: Int, column: Int }

// Returns a position's line and column. Between a CR and its LF, that's the end of their line.
pub fn String.location_of(self, position: Int, unit: Unit) -> Location {
  spec codes = @codes()
  require 0 <= position <= @size()
  claim result.line == line_in(codes, position)
  claim result.column
    == offset_in(codes, position - Int(parts_break(codes, position)), unit)
      - offset_in(codes, start_of_line(codes, result.line), unit)

  mark = lines.mark_in_line(@rope, position)
  line = mark.tally.breaks
  Location { line, column: mark.offset(unit) - lines.line_start_offset(@rope, line, unit) }
}

// Returns the position of the character that a column is in. A column past the line's end gives the
// line's end, since language servers send those.
pub fn String.position_at(self, line: Int, column: Int, unit: Unit) -> Size {
  spec codes = @codes()
  spec first = start_of_line(codes, line)
  spec last = end_of_line(codes, line)
  spec offset = offset_in(codes, first, unit) + column

  require 0 <= line < @line_count(), column >= 0

  claim if offset < offset_in(codes, last, unit) {
    is_position_of(result, codes, offset, unit)
  } else {
    result == last
  }

  // Whatever column it's sent, an edit there doesn't land on another line, or inside a break.
  claim line_in(codes, result) == line and not parts_break(codes, result)

  start = lines.line_start_offset(@rope, line, unit)
  end = lines.line_end_mark(@rope, line)
  if column >= end.offset(unit) - start { return end.position }
  position = @rope.seek(:size(unit), start + column).position
  proof {
    offsets_rise(codes, unit)
    inside_line(codes, line, first, position, last)
  }

  position
}

// Between a CR and its LF, it comes back as the end of their line.
pub proof fn position_comes_back_from_its_location(string: String, position: Int, unit: Unit) {
  spec codes = string.codes()
  spec location = string.location_of(position, unit)

  require 0 <= position <= string.size()

  claim 0 <= location.line < string.line_count() and location.column >= 0
  claim string.position_at(location.line, location.column, unit)
    == position - Int(parts_break(codes, position))

  line = line_in(codes, position)
  line_has_one_start(codes, line, string.line_start(line))
  line_has_one_end(codes, line, string.line_end(line))
  offsets_rise(codes, unit)
}

pub String is Equal {
  fn equals(self, other: String) -> Bool {
    claim result == (@codes() == other.codes())

    @size() == other.size()
      and @prefix == other.prefix
      and compare.common_prefix_size(@rope, other.rope) == @size()
  }
}

pub type Order = less | equal | greater

pub spec fn order_of(a: [u32], b: [u32]) -> Order {
  if a < b { :less } else if a == b { :equal } else { :greater }
}

// Orders strings by their character numbers. A string comes before any longer one that it starts.
pub inline fn String.compare(self, other: String) -> Order {
  claim result == order_of(@codes(), other.codes())

  proof prefixes_never_mislead(@prefix, @codes(), other.prefix, other.codes())

  is_before = @prefix.is_before(other.prefix) else return @compare_in_full(other)
  if is_before { :less } else { :greater }
}

fn String.compare_in_full(self, other: String) -> Order {
  claim result == order_of(@codes(), other.codes())

  same = compare.common_prefix_size(@rope, other.rope)
  if same == @size() {
    return if same == other.size() { :equal } else { :less }
  }

  if same == other.size() or @at(same) > other.at(same) { :greater } else { :less }
}

// Returns a hash that's the same for equal strings. It's based on XXH64, so don't rely on it
// against someone who chooses strings to collide.
pub fn String.hash(self, seed: u64 = 0) -> u64 {
  claim result == compare.hash_of(@codes(), seed)

  compare.hash(@rope, seed)
}

// This holds however the two strings were made, and whatever their chunks are.
pub proof fn same_characters_compare_and_hash_alike(a: String, b: String, seed: u64) {
  require a.codes() == b.codes()
  claim a == b and a.compare(b) == :equal and a.hash(seed) == b.hash(seed)
}

// Enough for the longest string, at four bytes a character.
pub type ByteCount = Int where 0 <= it <= 1 << 58

// What a string stores at one width.
pub data Usage { chunks: Size = 0, characters: Size = 0, bytes: ByteCount = 0 }

// Whether the numbers agree with each other, and the width is only used if a character needs it.
spec fn Usage.is_true_of(self, width: Width, codes: [u32]) -> Bool {
  @bytes == @characters * width.bytes()
    and @chunks <= @characters
    and @bytes <= 2048 * @chunks
    and (@chunks == 0 or width.is_needed_in(codes))
}

pub data Memory { one_byte: Usage, two_byte: Usage, four_byte: Usage }

pub fn Memory.total_bytes(self) -> Int { @one_byte.bytes + @two_byte.bytes + @four_byte.bytes }

// Reports the memory that the characters take at each width, by visiting every chunk. It leaves out
// each chunk's bookkeeping, and counts a chunk that's shared wherever it appears.
pub fn String.memory(self) -> Memory {
  claim result.one_byte.characters + result.two_byte.characters + result.four_byte.characters
    == @size()
  claim result.one_byte.is_true_of(:one, @codes())
  claim result.two_byte.is_true_of(:two, @codes())
  claim result.four_byte.is_true_of(:four, @codes())

  var usages = [Usage {}; 3]
  for span in @spans() {
    invariant usages[0].characters
        + usages[1].characters
        + usages[2].characters
        + _rest.codes().size
      == @size()

    edit usage = usages[Int(span.width)]
    usage.chunks += 1
    usage.characters += span.size()
    usage.bytes += span.bytes.size
  }

  Memory { one_byte: usages[0], two_byte: usages[1], four_byte: usages[2] }
}

fn String.spans(self) -> Spans { @rope.spans(0, @size()) }
