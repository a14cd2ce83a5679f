# The code
Each of these modules builds on those before it.

| Module | What it does |
|-|-|
| `lists`, `counts` | The plain lists that the claims compare with, and their lines and offsets |
| `width`, `span`, `runs` | The three widths, and the vector loops on characters of one width |
| `tally` | Counts a run's line breaks, and its size in UTF-8 and UTF-16 |
| `cursor` | Goes through characters as far as a limit on one of those counts |
| `chunk` | Keeps one run at its narrowest as it's edited |
| `casing` | Changes the case of a run |
| `layout` | Decides where chunks end |
| `reach` | The rule on how far a wide character reaches, and what an edit does to keep it |
| `page` | Packs up to seven chunks into one block of up to 4 KB |
| `tree` | A B-tree of pages, which copies share, with a tally for each node. Its lemmas are in `tree_lemmas` |
| `leaves` | Makes new leaves for a tree |
| `merging` | Puts leaves side by side, and merges the chunks that meet |
| `edits` | Slices, joins and replaces ranges of a tree |
| `case_edits` | Changes the case of a range of a tree |
| `rope` | A tree, and the chunk that's open for editing |
| `lines` | Finds a rope's lines |
| `builder`, `decode`, `encode`, `search`, `compare`, `prefix` | Make and read ropes |

The claims that every chunk is at its narrowest are on `Page` and `Chunk`.

## The tests
| Where | What's there |
|-|-|
| core/NAME.tests | The tests of one module |
| core/plain.tests | The plain models, which call none of the package's code |
| core/fixtures.tests | Makes chunks and reads them back |
| narrow.tests | The checks that look inside a String, and the tests of making and reading one |
| tests/ | The other tests of the public calls, by subject. What they share is in tests/helpers/ |
| test/ | Scripts that use the package as a program would, at large sizes |
