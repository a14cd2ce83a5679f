// Goes through characters from the left, as far as a limit on their size or their line breaks.
must only panic explicitly

import ./span { Span }
import ./tally { Tally }

// What an offset or a column counts: characters, bytes of UTF-8 or units of UTF-16.
pub type Unit = characters | utf8 | utf16

pub type Metric = size(Unit) | breaks

// A position, and the tally of the characters before it.
pub data Mark { position: Size = 0, tally: Tally = Tally {} }

pub inline fn Mark.offset(self, unit: Unit) -> Int {
  match unit {
    :characters => @position
    :utf8 => @tally.utf8
    :utf16 => @tally.utf16
  }
}

inline fn Mark.count(self, metric: Metric) -> Int {
  match metric {
    :size(unit) => @offset(unit)
    :breaks => @tally.breaks
  }
}

pub type Cursor { pub readonly mark: Mark, metric: Metric, limit: Int }

pub fn Cursor.new(metric: Metric, limit: Int) -> Cursor { Cursor { mark: Mark {}, metric, limit } }

// Passes all of the next `size` characters, given their tally, or else none of them.
pub inline fn Cursor.try_pass(edit self, size: Size, tally: Tally) -> Bool {
  next = Mark { position: @mark.position + size, tally: @mark.tally.then(tally) }
  if next.count(@metric) > @limit { return false }
  @mark = next
  true
}

// Passes as many of the characters as the limit allows, and returns whether that's all of them.
pub fn Cursor.pass(edit self, span: Span) -> Bool {
  if span.size() == 0 or @try_pass(span.size(), Tally.of(span)) { return true }

  // The cursor is at `start`, and `end` is too far. Between them, the halves are only read once.
  var start: Size = 0, end = span.size()
  while end - start > 1 {
    middle = start + (end - start) / 2
    if @try_pass(middle - start, Tally.of(span.slice(start, middle))) {
      start = middle
    } else {
      end = middle
    }
  }

  false
}
