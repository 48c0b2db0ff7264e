# Reviews

## 2027-01-07, at 0d79119
No bug was found.

### What was tried
All of it went through callers that aren't committed.
- 60,000 drawn chains of a sort and then up to 12 syncs, in an optimized build, against a plain model. Each of about 490,000 updates ran with a place and without, and was compared page by page, with its wear, counts and refusal. They had empty lists, many ties, keys of all 0xff, lists out of order, a list added to itself, places next to or on a list, the least memory and one byte less, and prices from 0 to the largest Int.
- Random, sorted, reversed, rising-then-falling and all-equal keys, on up to two million books, with records of 4 to 4,096 bytes. No sort or update by the cheapest plan took over 2 seconds.
- Estimates for 2^31 books and for pages of 2^56 bytes, and the cheapest estimate as the memory grows.
- The demo, and README's three examples in an empty project after `stet add`.

### For the owner to decide
These follow README.md and NOTES.md, but could hurt a user. The worst is first.
1. **A `BookList` whose pages were reused gives wrong books, with no warning.** Two areas that take turns do this to every list, two syncs later. With two books to a page, store Emma, Omoo, Dracula and Dune on pages 0 and 1. Remove Emma into pages 4 to 7, and update that back into pages 0 to 3. The first `BookList` now loads Omoo, Dracula, Dune and a book of all 0xff. An update of it succeeds, and keeps that made-up book. Should such a list be refused?
2. **An update that finds its list out of order can spoil the last good list.** With two areas, that's what the place holds. A place with 1811 Undine, 1886 She, 1901 Kim, 1965 Ariel was given to an update of 1815 Emma, 1897 Dracula, 1847 Omoo, 1965 Dune. After `NotSorted` it held Emma, Dracula, Kim, Ariel, which loads without complaint. The ticket allows this, but it takes a third area to have a list to go back to.
3. **A list can't be updated where it lies** (the open question in NOTES.md). It's refused as `overlaps_a_list` and nothing is lost, but syncing needs room for the list twice.
4. **A plan of many passes wears the start of the place.** The ticket's case 6 by `:merge` writes each of the place's first 313 pages five times, and the rest once. By the cheapest plan, it writes each once.
5. **The lowest estimate isn't always the lowest cost.** These have 128-byte records, 32-byte keys, 4 KB pages and writes at 40 reads.
   - In four pages of memory, 10,000 books that are already in order are scanned for 32,802, where `:mixed(0)` costs 25,744.
   - In the same memory, 30,000 random books with `distinct_keys` wrongly at 6 are estimated at 44,086 and cost 188,298. Without it they cost 145,144.
   - A plan always uses all the memory, so more can cost a little more. 1,000 books with 100 different keys cost 4,392 in 8,448 bytes, and 4,512 in 8,512. That was the largest rise found.

### What's called proved
The claim that an update keeps to its estimate gets `distinct_keys` from the same helper as the code, `sorting_of`. In a copy where that always gave 1, `stet prove` passed and six tests failed. So README.md now calls that step only tested.
