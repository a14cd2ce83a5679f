// The calls that take a position or a range, as data that a test can go through.
import /narrow { String }

// Each call that takes a position, or a range from `start` to `end`, and some common uses of them.
pub type Call =
  | at
  | set
  | insert
  | find
  | slice
  | replace_range
  | remove_range
  | uppercase_range
  | lowercase_range
  | head
  | tail
  | append_tail
  | paste_itself

// `other` is the text that the call puts in or looks for, if it takes any.
pub fn Call.make(self, edit string: String, start: Int, end: Int, other: String) {
  match self {
    :at => _ = string.at(start)
    :set => string.set(start, other.get(0) else 'x')
    :insert => string.insert(start, other)
    :find => _ = string.find(other, start)
    :slice => string = string.slice(start, end)
    :replace_range => string.replace_range(start, end, other)
    :remove_range => string.remove_range(start, end)
    :uppercase_range => string.uppercase_range(start, end)
    :lowercase_range => string.lowercase_range(start, end)
    :head => string = string.slice(0, end)
    :tail => string = string.slice(start, string.size())
    :append_tail => string.append(string.slice(start, string.size()))
    :paste_itself => string.replace_range(start, end, copy string)
  }
}
