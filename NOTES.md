# Notes

## Rules that must always hold
1. Whatever I do to a string, it holds the characters that a plain list would, and widening or narrowing never changes one.
2. After any operation, every chunk uses the narrowest width that holds its characters.
3. Strings with the same characters compare equal and hash alike, however they were made.
4. Editing a string never changes a copy or a slice of it.
5. An emoji widens at most 128 characters on each side, and a two-byte character at most 256. That holds after every call, in the chunk that was edited last as in any other, and the caller does nothing to get it.
6. Edits never leave small chunks that could be merged. Two neighbors are merged if together they take at most 2,048 bytes, and widening the narrower one adds at most 256 bytes.
7. The memory report accounts for every character, at the width that it's stored at.
8. A position, a range, a line or an offset that's out of bounds panics, except in `get`, and so does a negative column. No other call does unless a string grows past 2^56 characters.
9. Lines, columns and offsets are what counting through the plain list of characters gives, however the string was made, chunked or edited.
10. A position that's turned into an offset, or into a line and a column, comes back as the same position. The one exception is the line and column between a CR and its LF.
11. Every small edit, append or slice takes logarithmic time, whatever the string holds and however it was built, and leaves the text far from it shared with copies. Changing case may add the size of its range.
12. Changing case turns each character in the range into its simple case mapping, and disturbs nothing else:
    - The characters outside the range, the string's size, and where each line starts and ends stay as they were.
    - So does the memory report, unless a chunk would then break rule 2 or 5. Only the nine characters whose other case needs another width can cause that. They're mapped like any other, and the report can nearly double.
    - Text stays shared, with copies and within the string, wherever no character near it changes. But like any edit that moves away from the chunk that was edited last, it puts that chunk back among its neighbors, which copies a few kilobytes once.

## Other rules
- A slice or a new string of up to 128 characters may be one chunk, at the width of its widest character.
- The memory report counts a shared chunk wherever it appears.
- Equal strings can report different memory, since their chunks depend on how they were made.
