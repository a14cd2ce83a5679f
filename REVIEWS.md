# Reviews

## 2027-01-07, at aeb8d25
One bug, in speed. I found no wrong answer and no unexpected panic.

### Bug: one small edit or slice can take time in proportion to the whole string, or to its square
**Input.** A log that's built by appending lines of one shape, with ASCII on each side of some Russian.

```stet
line = "a".repeat(230) + "ж".repeat(230) + "a".repeat(59) + "\n"
var log = String.new()
for _ in 0..64_000 { log.append(String.of_text(line)) }
```

With `n = log.size()`, time each call below on its own copy of the log, in a program made by `stet build`.

**Right answer.** A few microseconds at any size. README.md gives `log n` for `remove_range`, `insert` and `slice`, and 2 to 4 µs for a slice or an edit. The same characters take about that long if they're loaded by one `of_text`, as in the last column.

**What it did.**

| Lines | 4,000 | 16,000 | 64,000 | 256,000 | 64,000, by `of_text` |
|-|-:|-:|-:|-:|-:|
| Characters | 2 million | 8 million | 33 million | 133 million | 33 million |
| `remove_range(n - 4939, n - 4889)` | 12 ms | 121 ms | 1.8 s | 28 s | 4 µs |
| `insert(n - 4900, String.of_text("🎉"))` | 12 ms | 115 ms | 1.7 s | 26 s | 10 µs |
| `slice(300, n)` | 6 ms | 22 ms | 112 ms | 460 ms | 7 µs |
| 2,000 slices, each from a random place to the end | | | 71 s | | 13 ms |

- It isn't one unlucky place. In 8,000 of these lines, about nine in ten of such calls at random places took over 200 µs.
- Edits in a row soon get fast again, but slices of the log stay slow, and so does an edit after each undo. Twenty of those took 6.5 s in 64,000 lines.
- Real Russian sentences in fields of those sizes are as slow. So are other sizes, such as 200, 200 and 200, even if the first two vary by up to 3. Two logs whose fields varied by 10 to 20 characters were fast.
- It also happens with runs of emoji, and in strings that are built by prepending, by inserting in the middle, or by appending a string to itself.

### For the owner to decide
README.md names both of these, but the ticket says that changing case costs no memory.
- **Nine characters change the report,** which is the open question in NOTES.md. It can nearly double: a million characters with a µ in each 100 go from 1,000,000 bytes to 1,990,884 in upper case.
- **Changing case stops a range from being shared, even if no character changes.** I appended 1,000 digits to themselves 19 times, and put all of it in upper case. The report stayed the same, and the program's peak went from 13 MB to 558 MB. A copy that's kept for undo is shared in the same way.

### What else I tried
- About 70,000 runs of 300 random steps, with run lengths at the layout's limits, and 260 more on strings of some hundreds of thousands of characters. They mixed edits, typing, slices, joins, `replace` and changes of case. After each step I compared the string with a plain list, and checked its widths, the limits of 128 and 256, its merges, its balance and its report. The report only changed with case if one of the nine did. For this, a scratch copy had two more calls, to list the chunks and check the balance.
- Both cases of every character, against Rust's tables for Unicode 17.0. They agree wherever Rust gives one character.
- Nine numbers that aren't Unicode, at each place in strings of 1 to 139 characters of each width, through `to_text`, `to_text_lossy` and `size_in`.
- `==` inside lists, tuples and records, the extremes of Int in `get` and `position_at`, and `to_codes` and `to_text_lossy` on 2^56 characters, which run out of memory at once.
- `stet add`, `stet prove deps` and slow/release_as_user.sh, which pass.

## 2027-01-07, at cfc0720
No new bug. I found no wrong answer, lost data or unexpected panic. The bug above is still there, and so are the two points for the owner.

### More cases of the bug above
These are for whoever fixes it. Each string has 2 million characters, and is built by appending one pattern again and again. README.md gives a few microseconds for both kinds of call.
- **Shorter lines do it too.** With 121 ж, 50 🎉 and 91 ж, or with 85 ж, 64 🎉 and 128 ж, one small edit took about 50 ms.
- **So does changing case.** With 174 ÿ, 24 ж, 109 ÿ, 2 İ and 224 ÿ, putting six characters in upper case and then in lower case took 10 ms.

I timed edits and slices on about 20,000 repeating patterns. About one in 100 of those that I aimed at the layout's limits was slow. It only happened in strings that were built by appending or prepending, or joined from such parts. It never did in those from `of_text`, `of_codes`, `push`, `replace` or a `join` of short parts.

### What else I tried
- **UTF-8.** 200,000 random strings with NULs, the edges of each UTF-8 size and numbers that aren't Unicode, through `of_text`, `to_text`, `to_text_lossy`, `size_in`, `hash` and the lines. The answers were the same with and without AVX-512, and on 3,000 of them in a JavaScript build.
- **Case.** Go's simple mappings for Unicode 15.0 agree on all 2,879 of their characters. Those include the 103 whose full mapping is several characters, which the comparison with Rust left out.
- **A text of 4.4 billion characters,** which is past 2^32, through `of_text`, `to_text_lossy`, `size_in`, `line_count`, `location_of` and `find`.
- **The program's real memory.** A scrollback that 3 million lines passed through stayed at 3 MB. Small slices don't keep their large strings alive. 100,000 copies for undo of 32 million characters peaked at 232 MB.
- **Threads.** Sixteen jobs in `parallel.map`, each editing a copy of one shared string, gave the same answers as in turn, and left the original alone.
- **Typing without moving the cursor on,** so that each key goes before the last. In Russian that averages up to 3 µs a key, and `set` on each character in order takes up to 1 µs. README.md says tens of nanoseconds near the last edit, but no user would feel it.
- **Releasing.** `stet release` passes on the package, and on README.md's three examples in a new project, which print what it says. Under `must only panic explicitly`, a caller had to check for itself that `position_at`'s answer is at most the size before it could edit there, since the prover didn't find that from the claims.
