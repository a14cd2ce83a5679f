// Goes through characters from the left, as far as a limit on their size or their line breaks.
must only panic explicitly

import ./counts { Unit, breaks_before, offset_in }
import ./lists { has_at }
import ./span { Span }
import ./tally { Tally, tallies_add_up }

pub type Metric = size(Unit) | breaks

// A position, and the tally of the characters before it.
pub data Mark { position: Size = 0, tally: Tally = Tally {} }

pub spec fn Mark.is_in(self, codes: [u32]) -> Bool { @tally.counts(codes, @position) }

pub inline fn Mark.offset(self, unit: Unit) -> Int {
  match unit {
    :characters => @position
    :utf8 => @tally.utf8
    :utf16 => @tally.utf16
  }
}

inline fn Mark.count(self, metric: Metric) -> Int {
  match metric {
    :size(unit) => @offset(unit)
    :breaks => @tally.breaks
  }
}

pub spec fn Metric.before(self, codes: [u32], position: Int) -> Int {
  match self {
    :size(unit) => offset_in(codes, position, unit)
    :breaks => breaks_before(codes, position)
  }
}

// `codes` is all of the characters that it could go through, which takes no memory.
pub type Cursor {
  pub readonly mark: Mark,
  pub readonly metric: Metric,
  pub readonly limit: Int,
  pub readonly codes: ProofOnly<List<u32>>,
}
  claim @codes.size <= 1 << 56 and @mark.is_in(@codes)
  claim @metric.before(@codes, @mark.position) <= @limit

// Whether these are the next characters.
pub spec fn Cursor.is_at(self, part: [u32]) -> Bool { has_at(@codes, @mark.position, part) }

// Whether it would be over its limit at a position.
pub spec fn Cursor.stops_before(self, position: Int) -> Bool {
  position <= @codes.size and @metric.before(@codes, position) > @limit
}

pub spec fn Cursor.has_goal_of(self, other: Cursor) -> Bool {
  @metric == other.metric and @limit == other.limit and identical(@codes, other.codes)
}

// Whether it has gone through `size` more characters, or else has gone as far as it ever can.
pub spec fn Cursor.has_advanced(self, earlier: Cursor, size: Int, is_through: Bool) -> Bool {
  @has_goal_of(earlier)
    and if is_through {
      @mark.position == earlier.mark.position + size
    } else {
      @stops_before(@mark.position + 1)
    }
}

pub fn Cursor.new(metric: Metric, limit: Int, take codes: ProofOnly<List<u32>>) -> Cursor {
  proved require limit >= 0, codes.size <= 1 << 56

  Cursor { mark: Mark {}, metric, limit, codes }
}

// Passes all of the next `size` characters, given their tally, or else none of them.
pub inline fn Cursor.try_pass(
  edit self,
  size: Size,
  tally: Tally,
  part: ProofOnly<List<u32>>,
) -> Bool {
  proved require size == part.size > 0, tally.counts(part, size), @is_at(part)
  claim @has_advanced(old self, if result { size } else { 0 }, true)
  claim result or @stops_before(@mark.position + size)

  proof tallies_add_up(@codes, @mark.position, part, @mark.tally, tally)

  next = Mark { position: @mark.position + size, tally: @mark.tally.then(tally) }
  if next.count(@metric) > @limit { return false }
  @mark = next
  true
}

inline fn Cursor.try_pass_span(edit self, span: Span) -> Bool {
  proved require span.size() > 0, @is_at(span.codes())
  claim @has_advanced(old self, if result { span.size() } else { 0 }, true)
  claim result or @stops_before(@mark.position + span.size())

  @try_pass(span.size(), Tally.of(span), proof_only(span.codes()))
}

// Passes as many of the characters as the limit allows, and returns whether that's all of them.
pub fn Cursor.pass(edit self, span: Span) -> Bool {
  proved require @is_at(span.codes())
  claim @has_advanced(old self, span.size(), result)

  if span.size() == 0 or @try_pass_span(span) { return true }

  // The cursor is at `start`, and `end` is too far. Between them, the halves are only read once.
  var start: Size = 0, end = span.size()
  while end - start > 1 {
    invariant start < end <= span.size() and @has_advanced(old self, start, true)
    invariant @stops_before(old @mark.position + end)

    middle = start + (end - start) / 2
    if @try_pass_span(span.slice(start, middle)) { start = middle } else { end = middle }
  }

  false
}
