# Reviews
The owner has settled every question below. A refusal for memory now gives an advised memory too, and README.md has a rule for temporary pages. The rest stay as the package behaves.

## 2027-01-07, at 0d79119
No bug was found.

### What was tried
All of it went through callers that aren't committed.
- 60,000 drawn chains of a sort and then up to 12 syncs, in an optimized build, against a plain model. Each of about 490,000 updates ran with a place and without, and was compared page by page, with its wear, counts and refusal. They had empty lists, many ties, keys of all 0xff, lists out of order, a list added to itself, places next to or on a list, the least memory and one byte less, and prices from 0 to the largest Int.
- Random, sorted, reversed, rising-then-falling and all-equal keys, on up to two million books, with records of 4 to 4,096 bytes. No sort or update by the cheapest plan took over 2 seconds.
- Estimates for 2^31 books and for pages of 2^56 bytes, and the cheapest estimate as the memory grows.
- The demo, and README's three examples in an empty project after `stet add`.

### For the owner to decide
These follow README.md and NOTES.md, but could hurt a user. The worst is first.
1. **A `BookList` whose pages were reused gives wrong books, with no warning.** Two areas that take turns do this to every list, two syncs later. With two books to a page, store Emma, Omoo, Dracula and Dune on pages 0 and 1. Remove Emma into pages 4 to 7, and update that back into pages 0 to 3. The first `BookList` now loads Omoo, Dracula, Dune and a book of all 0xff. An update of it succeeds, and keeps that made-up book. Should such a list be refused?
2. **An update that finds its list out of order can spoil the last good list.** With two areas, that's what the place holds. A place with 1811 Undine, 1886 She, 1901 Kim, 1965 Ariel was given to an update of 1815 Emma, 1897 Dracula, 1847 Omoo, 1965 Dune. After `NotSorted` it held Emma, Dracula, Kim, Ariel, which loads without complaint. The ticket allows this, but it takes a third area to have a list to go back to.
3. **A list can't be updated where it lies** (the open question in NOTES.md). It's refused as `overlaps_a_list` and nothing is lost, but syncing needs room for the list twice.
4. **A plan of many passes wears the start of the place.** The ticket's case 6 by `:merge` writes each of the place's first 313 pages five times, and the rest once. By the cheapest plan, it writes each once.
5. **The lowest estimate isn't always the lowest cost.** These have 128-byte records, 32-byte keys, 4 KB pages and writes at 40 reads.
   - In four pages of memory, 10,000 books that are already in order are scanned for 32,802, where `:mixed(0)` costs 25,744.
   - In the same memory, 30,000 random books with `distinct_keys` wrongly at 6 are estimated at 44,086 and cost 188,298. Without it they cost 145,144.
   - A plan always uses all the memory, so more can cost a little more. 1,000 books with 100 different keys cost 4,392 in 8,448 bytes, and 4,512 in 8,512. That was the largest rise found.

### What's called proved
The claim that an update keeps to its estimate gets `distinct_keys` from the same helper as the code, `sorting_of`. In a copy where that always gave 1, `stet prove` passed and six tests failed. So README.md now calls that step only tested.

## 2027-01-07, again, at c9bcbb4
No bug was found. This review looked where the one above didn't, and left out the check of what's called proved, as its issue asked.

### What was tried
All of it went through callers that aren't committed.
- The largest list, run and not just estimated: 2^31 one-byte books with three different keys. It was sorted by `:scan`, `:mixed(0)` and `:merge` (27 to 97 seconds each), and then updated into a place. One more book was refused, by `store` and by the update.
- 300,000 drawn sorts and as many updates into a place, by six named plans, against a plain sort. The lists were stretches of longer ones, some stored under another key. Keys had 1 to 26 bytes and often differed in just one or two, memory and places began dirty, and `distinct_keys` was exact. Every call kept to its estimate, including 67,000 that ended in `NotSorted`. A `:merge` that succeeded cost exactly its estimate, spare bytes were erased, and scaling both prices by 2^56 never changed a sort's choice.
- Times, changing one argument at once. 100,000 small syncs take under a second, also on a 1 GB flash or with 500 MB of memory. Removing none, half or all of ten million books takes a quarter of a second. README's times for sorting and updating hold.
- A program and a test that import the package after `stet add`, with numbers out of range for plans, positions, places and pages. Each was refused or stopped the program. (`add_pages(1 << 40)` stops it as out of memory, where README says that it panics.) `stet release` of the package passes.

### For the owner to decide
These follow SPEC.md, README.md and NOTES.md. They have 4 KB pages, 128-byte records with random 32-byte keys, and writes at 40 reads, unless they say otherwise. The worst is first.
1. **Lending exactly the memory that a sort's refusal asks for can cost 50 to 100 times the energy of four bytes more.** 30,000 books in two pages are refused with "the sort needs at least 8260 bytes". In 8,260 bytes only a scan of one region fits, which costs 28,178,458 and takes 12 seconds. In 8,264, `:mixed(0)` costs 517,564 and takes 0.05. For 70,000 books it's 153,249,708 in 71 seconds, against 1,425,786 in 0.1. Trying again with `needed` is the natural thing to write. Should the refusal or README warn of this?
2. **The pages' wear leaves out temporary pages.** README says so, but it can be a third of an update's writes. Adding 10,000 books to 30,000 by `:merge`, into a place and in four pages of memory, makes 3,754 writes, and the pages' counts rise by 2,502. By the cheapest plan it's 1,563 and 1,250. Nor does an estimate say how many temporary pages are needed, so a flash that's sized for two areas and the new books would be too small on a device.
3. **A scan has no use for memory beyond one key for each page.** For 30,000 books it's chosen, and estimated at 68,458, in 48 KB and in 1 MB alike. NOTES.md's "a plan always makes use of all the memory" only means that regions are as small as they can be. Should spare memory hold pages, to save rereads?
4. **The cheapest plan can be the slow one to simulate,** since the choice only weighs energy. With reads at 0, `sort` scans a million books in eight pages of memory, in 42 seconds. With 8-byte records that are all key, 128 KB pages, four pages of memory and writes at 100,000 reads, just 200,000 books take 29 seconds.
