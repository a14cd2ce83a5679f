# narrow
This Stet package gives you a string for text that's large or often edited, such as an editor's documents. You can read, slice or edit it at any position in microseconds, and copies share their memory, so keeping one for undo is cheap.

It stores text in chunks of up to 2 KB, each at one, two or four bytes per character, whichever is the narrowest that holds it. So an emoji only widens the text near it, and that text narrows again when the emoji goes. After any call, an emoji widens at most 128 characters on each side, and a two-byte character at most 256.

## Getting started
In your project, run `stet add PATH_TO_THIS_FOLDER local/narrow`. Then put this in src/main.stet, and run `stet run`. The comments show what it prints.

```stet
import local/narrow { String }

fn main() {
  var text = String.of_text("plain text ".repeat(1000))
  text.insert(5005, String.of_text("🎉"))
  Console.print("{text.slice(4994, 5011)}")        // plain text 🎉plain
  Console.print("{text.memory().total_bytes()}")   // 11004, where UTF-32 takes 44004

  text.remove_range(5005, 5006)
  Console.print("{text.memory().four_byte.bytes}") // 0
}
```

For a longer example, run `stet run demo/main.stet` in this folder.

## Calls
A character is any `u32`, even a surrogate or a number above U+10FFFF, and sizes and positions count characters. A range runs from `start` up to but not including `end`. As with a List, a position that's out of bounds panics, except in `get`. So does growing a string past 2^56 characters, which sharing makes possible.

| Call | What it does | Time |
|-|-|-|
| `String.new()`, `String.of_text(text)`, `String.of_codes(codes)` | Makes a string | n |
| `size()`, `is_empty()`, and copying | A copy shares all but a short string or the chunk that was last edited | 1 |
| `at(index)`, `get(index)` | Reads a character. `get` returns none if it's out of bounds | log n |
| `iter()`, `to_codes()` | Reads all the characters | n |
| `to_text()` | Returns UTF-8, or fails with `NotUnicode` at a surrogate or a number above U+10FFFF | n |
| `to_text_lossy()`, `"{string}"` | Writes U+FFFD for those instead | n |
| `slice(start, end)` | Returns a range, which shares all but its ends | log n |
| `append(other)`, `narrow.join(parts, separator)` | Joins strings. The separator is optional | log n for each |
| `replace_range(start, end, new)`, `insert(index, new)`, `remove_range(start, end)`, `set(index, code)`, `push(code)` | Edits in place | log n |
| `uppercase_range(start, end)`, `lowercase_range(start, end)` | Changes the case of a range, in place | log n + the range |
| `find(pattern, start)` | Returns the first match's index, or none. `start` is optional | n |
| `replace(pattern, new)` | Returns a copy with every match replaced | n + the output |
| `==`, `compare(other)` | Compares character numbers. `compare` returns `:less`, `:equal` or `:greater` | n |
| `hash(seed)` | Returns a u64 that's the same for equal strings. The seed is optional | n |
| `memory()` | Reports the chunks, characters and bytes at each width | The chunks |
| `line_count()` | Returns one more than the number of line breaks | log n |
| `line_start(line)`, `line_end(line)` | Returns where a line starts, or where it ends, which is before its break | log n |
| `line(line)` | Returns a line as a String, without its break | log n |
| `lines()` | Yields all the lines in order, without their breaks | log n for each |
| `line_of(position)` | Returns the line of a position, from 0 up to and including the size | log n |
| `size_in(unit)` | Returns the size in `:characters`, bytes of `:utf8` or units of `:utf16` | log n |
| `offset_of(position, unit)`, `position_of(offset, unit)` | Turns a position into an offset in that unit, and back | log n |
| `location_of(position, unit)`, `position_at(line, column, unit)` | Turns a position into a `Location { line, column }` whose column is in that unit, and back | log n |

- An edit, an append or a slice takes that time on every call, whatever the string holds and however it was built. The text far from it stays shared with copies.
- `replace` takes its matches from left to right, so they don't overlap. An empty pattern replaces nothing, as with `Str.replace`, and `find` finds it where the search starts.
- Strings are ordered by character number, with no normalization, and a string comes before any longer one that it starts.
- Stet doesn't let a type with its own `==` use `<` or be a Map's key. So sort with `compare`, and key a Map by `to_codes()` or `to_text()`. The hash isn't cryptographic.
- Under `must only panic explicitly`, you have to test that a returned position, such as `position_at`'s, is at most the size before you edit there. The prover doesn't work that out, so write `if position > text.size() { panic("past the end") }`.

## Lines, columns and offsets
These calls work on any string at any time, with no index to build or refresh. This example applies a language server's edit, whose columns count UTF-16 units.

```stet
import local/narrow { Location, String }

fn apply_edit(edit document: String, start: Location, end: Location, new_text: Str) {
  document.replace_range(
    position_in(document, start),
    position_in(document, end),
    String.of_text(new_text),
  )
}

// A server may name a line after the last, to mean the end of the document.
// allow(slow-guard): Checking a line takes under a microsecond.
fn position_in(document: String, location: Location) -> Int {
  if location.line >= document.line_count() { return document.size() }
  document.position_at(location.line, location.column, :utf16)
}

// allow(slow-guard): Checking a line takes under a microsecond.
fn main() {
  var document = String.of_text("x\r\n🎉é=1\r\nz")
  apply_edit(edit document, Location { line: 1, column: 4 }, Location { line: 1, column: 99 }, "42")
  Console.print("{document.line(1)}")                            // 🎉é=42
  Console.print("{document.location_of(8, :characters).column}") // 5
}
```

- A line break is an LF, a CR with no LF after it, or a CR and its LF together. An empty string has one line, and a final break is followed by an empty line. Lines and columns count from 0.
- A position between a CR and its LF is on the line that they end, and has the column of that line's end.
- An offset or a column inside a character gives that character's position. A column past the line's end, however large, gives the line's end.
- A character that UTF-8 can't hold counts as the U+FFFD that `to_text_lossy` writes: three bytes, or one unit. Two surrogates side by side stay two such characters.
- A line, a position or an offset that's out of bounds panics, as does a negative column. Stet may warn that checking a line or an offset runs a loop, which you can allow as the example does.

## Changing case
`uppercase_range` and `lowercase_range` follow the simple case mapping of Unicode 17.0, which they take from Stet's `unicode` package.

```stet
import local/narrow { String }

fn main() {
  var text = String.of_text("Straße ΟΔΟΣ ёж")
  text.uppercase_range(0, 6)
  text.lowercase_range(7, 11)
  Console.print("{text}") // STRAßE οδοσ ёж
}
```

- One character always becomes one character, whatever its neighbors and language. So ß stays ß, Σ always lowers to σ, and positions and lines stay where they were. UTF-8 offsets may move, since a few letters take more or fewer bytes in the other case.
- A character with no mapping stays as it is, as does a surrogate or a number above U+10FFFF.
- `memory()` gives the same report before and after, unless one of nine characters changes. In upper case, µ (U+00B5) and ÿ widen, and ı and ſ narrow. In lower case, İ, Ÿ, ẞ, the Kelvin sign (U+212A) and the Ångström sign (U+212B) narrow. The text near them may widen or narrow too, so the report can nearly double, as it does for text with a µ in each 100 characters.
- Text in which no character changes stays shared, with copies and within the string. Only the few kilobytes around each changed character take new memory, along with bookkeeping.

## Speed and memory
These times are for 16 to 32 million characters, on one core of a shared Xeon, where they vary by half from run to run. [bench/README.md](bench/README.md) has the full tables.

| Job | Time |
|-|-:|
| Loading 16 million characters from UTF-8 | 6 to 20 ms |
| Reading a character at random | 90 ns |
| Typing or pushing near the last edit | Tens of ns |
| Typing that keeps falling where two widths meet, such as overwriting English with Russian | About 1 µs |
| An edit at a random place, or a slice | 2 to 4 µs |
| Finding a line, a column or an offset | 1 to 5 µs |

English takes one byte a character, even with an emoji in each 1,000, and Chinese takes two. That's what `memory()` counts. Bookkeeping and the allocator's rounding add about 6% to a large text, or about a third if it has an emoji in each 100 characters. A String itself takes 72 bytes, and one that has been edited also keeps up to 2 KB of the last edited chunk's earlier version.

## What's proved
These hold for strings of any size, however they were made and edited. They leave out two things. Nothing is proved about how long a call takes, or that it always finishes. And it's only tested that `of_text`, `to_text` and `to_text_lossy` give the right characters.
- **Calls agree with a plain list of character numbers.** That's `new`, `of_codes`, `size`, `is_empty`, `at`, `get`, `iter`, `to_codes`, `slice`, `append`, `join`, `replace_range`, `insert`, `remove_range`, `set`, `push`, `find` and `replace`. So widening and narrowing never change a character.
- **Every chunk is at the narrowest width that holds its characters,** and takes at most 2 KB. That includes the chunk that's being edited.
- **`==` and `compare` give the same answers as for plain lists.** Strings with the same characters hash alike for the same seed, however they're chunked.
- **`memory()` counts as many characters as the string has.** At each width, the bytes are the characters times that width, and it only reports a width of two or four bytes if some character needs it.
- **Lines, columns and offsets are what counting through the plain list gives.** That's every call in the table from `line_count` on, in all three units. `position_at` always gives a position on the line that was asked for, and never one between a CR and its LF.
- **A position comes back from its offset, and from its line and column.** The exception is a position between a CR and its LF, whose line and column give the position of the CR.
- **Changing case maps each character in the range, and changes none outside it.** The mapping is what `unicode.upper_char` or `unicode.lower_char` gives, and a surrogate or a number above U+10FFFF stays as it is. The size, the number of lines, and where each line starts and ends stay as they were.
- **A call within bounds can only panic at the check that refuses more than 2^56 characters.** That includes the calls for UTF-8. It doesn't rule out running out of memory or stack, or an overflow in counting a tree's levels or the report's chunks. Those two counts and six checks of the stack are the 8 guards that `stet add` mentions.

The claims are on the calls in narrow.stet, in terms of `string.codes()`, which is a string's characters as a list. Your own claims can use it too. The package's claims rely on those of std, unicode and xxh. `stet add` doesn't prove them again. To do that, run `stet prove deps` in your project, which takes a minute or two.

## What's only tested
The tests compare generated edits with a plain list, and the scripts in test/ do the same on tens of millions of characters. These things rest on them alone.
- **UTF-8 is converted correctly.** That covers the characters that `of_text` gives, the text that `to_text` and `to_text_lossy` return, when `to_text` fails, and that `size_in(:utf8)` is that text's size.
- **A wide character keeps to its reach of 128 or 256, and small chunks are merged.** The proofs would allow one emoji to keep a whole chunk wide, so they don't say how much memory is saved.
- **`memory()` counts each character at the width that it's stored at.** Its claims would allow a wide character to be counted as narrow.
- **Changing case leaves the memory report alone,** apart from the nine characters, and leaves unchanged text shared.
- **The `unicode` package's tables are Unicode's.** The proofs take them as given, and the tests try some awkward characters.
- **The tree stays balanced, and an edit or a slice only lays out the text near it.** The times above and the depth of the recursion depend on that.
- **A call that's out of bounds panics,** and the size check only refuses a string that's too long. The tests try both sides of each bound.
- **An edit leaves copies and slices alone.** No claim says so, since that's how Stet's values work.

## Working on the package
narrow.stet is the interface, and [core/README.md](core/README.md) is a map of the code and its tests. To check a change, run `stet prove --thorough` and `stet test --thorough --scripts`. Those leave out two checks.
- They don't run the package's vector instructions, since the tests and scripts go through vector code a lane at a time. To convert every Unicode character with the real ones, run `stet build test/large.stet -o tmp/large`, and then `tmp/large`.
- slow/release_as_user.sh adds the package to a new project, builds the examples above, and releases a program that makes every call. Run it after changing an example, a proof, a public call or anything that's `inline`.
