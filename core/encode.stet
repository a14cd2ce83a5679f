// Converts characters to UTF-8.
import ./span { Span }

// Appends the characters to a text. One that isn't a Unicode scalar value is written as U+FFFD, and
// the result is the index of the first such, if there is one.
pub fn encode(span: Span, edit text: Text) -> Size? {
  if span.width == :one and span.bytes.ascii() is some(ascii) {
    text.add(ascii.as_str())
    return none
  }

  var first_invalid: Size? = none
  for index in 0..span.size() {
    if Char.of(span.at(index)) is some(char) {
      text.push_char(char)
    } else {
      text.add("\u{fffd}")
      if first_invalid is none { first_invalid = index }
    }
  }

  first_invalid
}
