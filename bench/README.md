# Benchmarks
These times are from one core of a shared Xeon, where they vary by half from run to run. To build a benchmark, run `stet build bench/editor.stet -o tmp/editor` in the package's folder.

## An editor's work
editor.stet does an editor's work on six documents of 32 million characters, in lines of 20 to 120. They're English in ASCII, French in Latin-1, English with a few curly quotes in every 200 characters, chat with an emoji in about every 200, Russian and Chinese. For each one, it:
- loads the document from UTF-8
- takes a million keystrokes in bursts of about 20 at random places, with a backspace in ten and an emoji in a hundred, and keeps a copy for undo after each of the last 1,000 bursts
- cuts and pastes 20,000 ranges of 10 to 100,000 characters
- reads a million characters at random, and 10,000 screens of 4,000 by slicing and iterating
- replaces five words, one of them by an emoji
- splits the document into lines, hashes and sorts them, and joins them again
- pushes 5 million characters onto a new string
- asks for the memory report, writes the document as UTF-8, and compares and hashes it against a fresh string

Its times are in milliseconds, and Chinese, which needs the most memory, peaks at 450 MB.

| | English | French | Curly quotes | Chat | Russian | Chinese |
|-|-:|-:|-:|-:|-:|-:|
| Loading | 14 | 28 | 45 | 55 | 39 | 52 |
| A million keystrokes, with undo | 360 | 320 | 620 | 420 | 460 | 440 |
| 20,000 cuts and pastes | 240 | 270 | 530 | 390 | 410 | 350 |
| A million reads at random | 140 | 190 | 160 | 180 | 180 | 190 |
| Replacing five words | 160 | 170 | 450 | 370 | 250 | 610 |
| Splitting, hashing, sorting and joining the lines | 390 | 380 | 550 | 500 | 440 | 610 |
| Writing UTF-8 | 14 | 22 | 36 | 30 | 42 | 78 |
| All of the work | 1,500 | 1,700 | 2,700 | 2,400 | 2,100 | 2,800 |

## Single calls
main.stet times single calls, on 16 million characters.

| | ASCII | An emoji in each 1,000 | Chinese |
|-|-:|-:|-:|
| Bytes a character | 1.00 | 1.00 | 2.00 |
| `of_text` | 6 ms | 8 ms | 20 ms |
| `==` | 3 ms | 4 ms | 7 ms |
| `hash` | 3 ms | 7 ms | 7 ms |
| `find`, with no match | 1 ms | 2 ms | 4 ms |
| `at`, at random | 90 ns | 80 ns | 90 ns |
| `push` | 9 ns | 8 ns | 11 ns |
| `slice` of 100,000 | 2 µs | 2 µs | 4 µs |
| Inserting and removing an emoji, at random | 3 µs | 3 µs | 4 µs |

Edits are fastest in the same chunk as the last one, so ordinary typing and pushing take tens of nanoseconds. In text of mixed widths they also look for characters that are too far from a wide one, which on average adds up to 15 ns to a `push`, and up to 40 ns to a keystroke. An edit that moves to another chunk takes a microsecond or more. Keystrokes that keep falling where two widths meet take about that long too, however near they are to the last. Inserting emoji again and again at one fixed position in Russian takes 1.3 µs each, and overwriting English with ж, a character at a time and in order, takes 0.6 µs each.

## Lines, columns and offsets
positions.stet times the calls for lines, columns and offsets, at random places in 32 million characters, straight after an edit. The times are in microseconds, apart from the last row's.

| | English | Chat | Chinese | English in one line |
|-|-:|-:|-:|-:|
| `line_count`, `size_in` | 0.7 | 0.7 | 0.7 | 0.7 |
| `line_start`, `line_end` | 2.5 | 2.4 | 2.5 | 1 |
| `line` | 3.2 | 4 | 3.6 | 1.4 |
| `line_of`, `offset_of` | 1.4 | 1.6 | 1.8 | 1.5 |
| `position_of` | 2.3 | 2.2 | 2.6 | 2.2 |
| `location_of` | 2.8 | 3.2 | 3.1 | 1.5 |
| `position_at` | 5 | 5.1 | 4.8 | 2.6 |
| A keystroke, then the last character's line and UTF-16 offset | 3.4 | 3.3 | 3 | 2.6 |
| `lines()`, through all 450,000 | 66 ms | 230 ms | 120 ms | |

## Changing case
casing.stet times changing the case of the editor's six documents. A word is six characters at a random place, and "by hand" is `at` and `set` on each character. The last column is English with ÿ for every y, so that nearly all of its chunks are laid out again. Chinese has no case, so it's only read.

| | English | French | Curly quotes | Chat | Russian | Chinese | With ÿ |
|-|-:|-:|-:|-:|-:|-:|-:|
| A word, to either case | 2.2 µs | 2.6 µs | 3.6 µs | 3.8 µs | 3 µs | 0.5 µs | 3.4 µs |
| All of it, to upper case | 80 ms | 100 ms | 130 ms | 150 ms | 220 ms | 150 ms | 140 ms |
| All of it, to lower case | 90 ms | 110 ms | 130 ms | 140 ms | 240 ms | 160 ms | 130 ms |
| All of it, to upper case by hand | 1,100 ms | 1,100 ms | 2,200 ms | 1,500 ms | 1,700 ms | 1,300 ms | 3,200 ms |

## Many short strings
messages.stet keeps 500,000 messages of 280 characters, each with an emoji at its start.

| Made by | `memory()` of each | The program's peak |
|-|-:|-:|
| `of_text` | 283 bytes | 255 MB |
| Appending a few words at a time, or pushing | 283 bytes | 358 MB |
