# Notes

## Rules that must always hold
1. Whatever I do to a string, it holds the characters that a plain list would, and widening or narrowing never changes one.
2. After any operation, every chunk uses the narrowest width that holds its characters.
3. Strings with the same characters compare equal and hash alike, however they were made.
4. Editing a string never changes a copy or a slice of it.
5. A wide character only widens the text near it, after every call, in the chunk that was edited last as in any other. Edits never leave small chunks that could be merged.
6. The memory report accounts for every character, at the width that it's stored at.
7. A position, a range, a line or an offset that's out of bounds panics, except in `get`, and so does a negative column. No other call does unless a string grows too long.
8. Lines, columns and offsets are what counting through the plain list of characters gives, however the string was made, chunked or edited.
9. A position that's turned into an offset, or into a line and a column, comes back as the same position. The one exception is the line and column between a CR and its LF.
10. Changing case turns each character in the range into its simple case mapping, and changes none outside it.
11. Changing case leaves the string's size, and where each line starts and ends, as they were.
12. Every small edit, append or slice takes logarithmic time, whatever the string holds and however it was built, and leaves the text far from it shared with copies. Changing case may add the size of its range.
13. Changing case leaves text shared, with copies and within the string, wherever no character near it changes.
14. The nine characters whose other case needs another width are mapped like any other. Rules 2, 5 and 6 still hold, so the memory report may change for them, and can nearly double.

## Other rules
- A character is any 32-bit number, including a lone surrogate and anything above U+10FFFF. Only turning a string into UTF-8, counting its bytes or UTF-16 units, and changing its case care.
- Replacement covers both ranges and patterns.
- An empty pattern is found at the position where the search starts, and `replace` replaces nothing for it, as with `Str.replace`.
- `replace` takes its matches from left to right, so they don't overlap.
- Strings are ordered by character number, with no normalization, and a string comes before any longer one that it starts.
- A string that grows past 2^56 characters, which sharing makes possible, panics.
- An emoji widens at most 128 characters on each side, and a two-byte character at most 256. The caller does nothing to get this.
- Two neighbors are merged if together they take at most 2,048 bytes, and widening the narrower one adds at most 256 bytes.
- Ordinary typing and `push` take tens of nanoseconds on average, in text of mixed widths too. Keystrokes that keep falling where two widths meet take about a microsecond each, such as 1.3 µs to insert emoji at one fixed position in Russian, and 0.6 µs to overwrite English with ж in order.
- A slice or a new string of up to 128 characters may be one chunk, at the width of its widest character.
- The package offers no map of its own, and a String can't be a Map's key.
- The memory report leaves out bookkeeping, and counts a shared chunk wherever it appears.
- Equal strings can report different memory, since their chunks depend on how they were made.
- Changing case leaves the memory report as it was, unless a chunk would then break rule 2 or 5.
- Like any edit that moves away from the chunk that was edited last, a change of case puts that chunk back among its neighbors. That copies a few kilobytes once, even if no character changes.
