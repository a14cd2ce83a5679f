# Notes

## Open questions
- **What is a character number?** SPEC.md gives no range, so it's any 32-bit number, including a lone surrogate and anything above U+10FFFF. Only turning a string into UTF-8 cares.
- **What is replacement?** It could mean replacing a range or replacing a pattern, so the package does both.
- **When is a chunk small?** Two neighbors are merged if together they take at most 2,048 bytes, and widening the narrower one adds at most 256 bytes. Should that be lower? With 96, the editor's benchmark was as fast and peaked 10% lower, but `memory()` would show more small chunks, so it was left alone.
- **How much may the chunk that was edited last stay wide?** It's only cut afresh when an edit goes elsewhere or it fills up. So a string that's an emoji and then 511 pushed letters takes 2,048 bytes, where 515 would do. That's at most 1.5 KB for each string, which matters for many short ones. Cutting it sooner would cost a scan while typing, so it was left alone.
- **Should a String be a Map's key?** SPEC.md asks for equal hashes, which `hash` gives, but Stet doesn't let a type with its own `==` be a key. A Map has to be keyed by `to_codes()` or `to_text()`, which copy the string. The package could offer a map of its own.

## Rules that must always hold
1. Whatever I do to a string, it holds the characters that a plain list would, and widening or narrowing never changes one.
2. After any operation, every chunk uses the narrowest width that holds its characters.
3. Strings with the same characters compare equal and hash alike, however they were made.
4. Editing a string never changes a copy or a slice of it.
5. A wide character only widens the text near it, and edits never leave small chunks that could be merged.
6. The memory report accounts for every character, at the width that it's stored at.
7. A position or a range that's out of bounds panics, except in `get`, and no other call does unless a string grows too long.

## Other rules
- An empty pattern is found at the position where the search starts, and `replace` replaces nothing for it, as with `Str.replace`.
- `replace` takes its matches from left to right, so they don't overlap.
- Strings are ordered by character number, with no normalization, and a string comes before any longer one that it starts.
- A string that grows past 2^56 characters, which sharing makes possible, panics.
- An emoji that's far from others widens up to about 128 characters on each side, and a two-byte character about 256. In the chunk that was edited last, either may widen all 2 KB.
- A slice or a new string of up to 128 characters may be one chunk, at the width of its widest character.
- The memory report counts a shared chunk wherever it appears.
- Equal strings can report different memory, since their chunks depend on how they were made.
