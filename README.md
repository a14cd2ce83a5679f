# narrow
A Stet package of strings that store their text at one, two or four bytes per character. A string is held in chunks of up to 2 KB, each at the narrowest width that its own characters allow. So an emoji only widens the text near it, and that text narrows again when the emoji goes.

Add it to a program with `stet add PATH_TO_THIS_FOLDER local/narrow`.

```stet
import local/narrow { String }

fn main() {
  var text = String.of_text("plain text ".repeat(1000))
  text.insert(5005, String.of_text("🎉"))
  Console.print("{text.slice(4994, 5011)}")        // plain text 🎉plain
  Console.print("{text.memory().total_bytes()}")   // 11004, where UTF-32 takes 44004

  text.remove_range(5005, 5006)
  Console.print("{text.memory().four_byte.bytes}") // 0
}
```

demo/main.stet is a longer example. To build and run it: `stet run demo/main.stet`.

## Calls
A character is any `u32`, and sizes and positions count characters. A range runs from `start` up to but not including `end`. As with a List, a position that's out of bounds panics, except in `get`.

| Call | What it does | Time |
|-|-|-|
| `String.new()`, `String.of_text(text)`, `String.of_codes(codes)` | Makes a string | n |
| `size()`, `is_empty()`, and copying | A copy shares its memory until it's edited | 1 |
| `at(index)`, `get(index)` | Reads a character. `get` returns none if it's out of bounds | log n |
| `iter()`, `to_codes()` | Reads all the characters | n |
| `to_text()` | Returns UTF-8, or fails with `NotUnicode` at a surrogate or a number above U+10FFFF | n |
| `to_text_lossy()`, `"{string}"` | Writes U+FFFD for those instead | n |
| `slice(start, end)` | Returns a range, which shares the chunks inside it | log n |
| `append(other)`, `narrow.join(parts, separator)` | Joins strings. The separator is optional | log n for each |
| `replace_range(start, end, new)`, `insert(index, new)`, `remove_range(start, end)`, `set(index, code)`, `push(code)` | Edits in place | log n |
| `find(pattern, start)` | Returns the first match's index, or none. `start` is optional | n |
| `replace(pattern, new)` | Returns a copy with every match replaced | n + the output |
| `==`, `compare(other)` | Compares character numbers. `compare` returns `:less`, `:equal` or `:greater` | n |
| `hash(seed)` | Returns a u64 that's the same for equal strings. The seed is optional | n |
| `memory()` | Reports the chunks, characters and bytes at each width | The chunks |

Stet doesn't let a type with its own `==` use `<` or be a Map's key. So sort with `compare`, and key a Map by `to_codes()` or `to_text()`. The hash isn't cryptographic.

`memory()` counts the bytes of the characters. Bookkeeping and the allocator's rounding come on top, and on a billion characters they added 15% to plain text, and 30% to text with an emoji in each 1,000.

## Speed
These are from bench/main.stet, on 16 million characters and one core of a shared Xeon, where times vary by half from run to run. `stet build bench/main.stet -o tmp/bench` builds it.

| | ASCII | An emoji in each 1,000 | Chinese |
|-|-:|-:|-:|
| Bytes a character | 1.00 | 1.10 | 2.00 |
| `of_text` | 3 ms | 18 ms | 60 ms |
| `==` | 3 ms | 9 ms | 9 ms |
| `hash` | 4 ms | 17 ms | 12 ms |
| `find`, with no match | 2 ms | 6 ms | 5 ms |
| `at`, at random | 160 ns | 300 ns | 240 ns |
| `slice` of 100,000 | 2 µs | 3 µs | 3 µs |
| Inserting and removing an emoji, at random | 4 µs | 4 µs | 5 µs |

## What's proved
These are about calls that return.
- Every chunk is at the narrowest width that holds its characters, however it was made or edited.
- Widening and narrowing a chunk change none of its characters. A new chunk has the characters that it was given, and replacing a range of one chunk gives what a list would.
- Comparing two runs of characters finds their first difference, at any two widths.
- The vector loop that a search skips ahead with never passes a place where a match could start.
- A chunk that grows at the same width never becomes one that should be merged.

## What's only tested
The tree that holds the chunks, and everything that spans more than one, is tested against a plain list of character numbers. That covers indexing, slicing, joining, editing, searching, comparing, hashing, UTF-8 and the memory report. After each generated edit, the tests also check that no two neighbors should have been merged and that the tree is balanced, and at the end that earlier copies haven't changed. test/large.stet makes a million edits to 20 million characters.

Indexes and sums that the compiler can't prove safe are checked at run time. It isn't proved that no call panics, or that every loop ends.

## The code
narrow.stet is the interface. In core/, each of these builds on those before it: `span` has the vector loops, `chunk` keeps one run at its narrowest, `layout` decides where chunks end, `tree` is a B-tree of them, and `edits` keeps a tree's layout good.
