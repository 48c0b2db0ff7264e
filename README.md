# flashsort
Sorts a book list on simulated flash for as little energy as it can. You give it the list, a few pages of memory, and the prices of reading and writing a page. It estimates each plan that fits, runs the cheapest, and returns the sorted list with the estimated and the actual energy. It can also update a list that's already sorted, without sorting it again, and put the result on pages that you already have.

Add it to a Stet program with `stet add DIR local/flashsort`, where DIR is this folder.

```stet
import local/flashsort { BookList, Flash, Job, Layout, Prices }

fn main() {
  // A record is a year and then a title, and the key is the year. A page holds two records.
  layout = Layout { record_size: 12, key_start: 0, key_size: 4 }
  var flash = Flash.new(24)
  records = "1965 Dune   1815 Emma   1897 Dracula1965 Stoner 1847 Omoo   1901 Kim    1886 She    "
  books = BookList.store(edit flash, layout, records)

  var memory = List.filled(3 * flash.page_size, u8(0))
  job = Job { books, prices: Prices { per_read: 1, per_write: 50 } }
  report = flashsort.sort(edit flash, edit memory, job)

  Console.print(report.sorted.load(edit flash).utf8_lossy())
  Console.print("{report.plan}: estimated {report.estimated.energy}, actual {report.actual.energy}")
}
```
```text
1815 Emma   1847 Omoo   1886 She    1897 Dracula1901 Kim    1965 Dune   1965 Stoner
scan: estimated 218, actual 216
```

demo/main.stet compares the plans on 12,000 books. Build it with `stet build demo/main.stet -o tmp/demo`, and run tmp/demo.

## The plans
| Plan | What it does | How often it writes the list |
|-|-|-|
| `:scan` | Remembers each region's smallest remaining key, and rereads the region whose key is next. | Once |
| `:merge` | Writes sorted runs as large as the memory, and merges them with a page buffer for each. | Once, and again for each pass of merging |
| `:mixed(n)` | Writes runs and makes n ordinary passes, for n up to 30. After that it remembers each run's smallest remaining key, and rereads pages in place of buffering them, so a pass takes many more runs. | The same, with fewer passes |

A scan gains nothing from memory beyond one key for each page of the list, besides its two page buffers and the key that's next. Its regions are then single pages, and it doesn't keep pages in the rest.

An estimate is a ceiling. Its writes are exact, and so are the reads of `:merge`. For rereads it assumes the worst, which is that every key is different, as far as its size allows: a key of one byte has only 256 values. If you know better, as when you sort by genre, set the job's `distinct_keys`. Too low a number can cost energy, but can't spoil the order.

## Too little memory
A sort or an update that's refused for memory fails with `TooLittleMemory { needed, advised }`. **Try again with `advised`.**

`needed` is the least memory that would do, but it may leave room only for a scan of one region, which rereads the whole list for every key. If you named no plan, `advised` is the least in which a mixture fits. With 128-byte records, 32-byte keys, 4 KB pages and writes at 40 reads, sorting 30,000 random books costs 28,178,458 in the 8,260 bytes that are needed, and at most 652,852 in the 8,264 that are advised. If you named a plan, the two figures are the same.

## Temporary pages
A sort or an update whose estimated writes are just its result's pages takes no temporary pages. That's so of every `:scan`. Any other takes at most as many as the books being sorted have, which for an update are the new books. This holds at every moment of the call, even of one that fails.

They're added at the end of the flash, and given back before the call ends. Allow for them besides your lists and the result, whose pages are added at the start of the call unless you give a place. So sorting a list of 938 pages takes a flash of 2,814, or of 1,876 if it's estimated at 938 writes.

## Updating a sorted list
An update takes a sorted list, a list of new books in any order, and the positions of the books to remove, counted from 0 and strictly rising. Any of the three may be empty. It writes the kept books and the new ones to new pages, or to a place that you give it, and among equal keys the kept ones come first.

```stet
import local/flashsort { BookList, Flash, Layout, Prices, UpdateJob }

fn main() {
  layout = Layout { record_size: 12, key_start: 0, key_size: 4 }
  var flash = Flash.new(24)
  records = "1815 Emma   1847 Omoo   1897 Dracula1965 Dune   1965 Stoner "
  sorted = BookList.store(edit flash, layout, records)
  new_books = BookList.store(edit flash, layout, "1965 Ariel  1811 Undine ")

  // Omoo and Dune are removed.
  var memory = List.filled(4 * flash.page_size, u8(0))
  prices = Prices { per_read: 1, per_write: 50 }
  job = UpdateJob { sorted, new_books, removals: [1, 3], prices }
  report = flashsort.update(edit flash, edit memory, job)

  Console.print(report.sorted.load(edit flash).utf8_lossy())
  Console.print("{report.plan}: estimated {report.estimated.energy}, actual {report.actual.energy}")
}
```
```text
1811 Undine 1815 Emma   1897 Dracula1965 Stoner 1965 Ariel
merge: estimated 154, actual 154
```

The plans only differ in how they put the new books in order, and `distinct_keys` is about those. A plan's last pass reads the sorted list alongside them, and writes the result. That takes a page and a key of the memory, so a merge may need one more pass than in a sort. New books that fit beside those and an output page are sorted there by `:merge` and `:mixed`, and written only to the result. With four 4 KB pages and writes at 40 reads, adding 20 128-byte books to 30,000 costs 38,499, and adding 10,000 at most 74,084.

A refusal spends nothing, and the first of these that applies is given:

| Failure | Why |
|-|-|
| `NotOnFlash` | One of the lists isn't on the flash. |
| `UpdateError.layouts_differ` | The lists have different layouts. |
| `UpdateError.bad_position(position)` | This is the first position that's outside the sorted list, or isn't above the one before it. |
| `UpdateError.too_many_books` | The result would have more than 2^31 books. |
| `TooLittleMemory { needed, advised }` | The memory is too small, as above. |

If the sorted list isn't in order, the update fails with `NotSorted { position, spent }`. That's the first book with a smaller key than the one before it, even if either is being removed. It's only found in the last pass, so `spent` has the reads, writes and energy up to then. The update's pages are given back.

## Giving an update a place
The flash can only give up its latest pages, so `update` never frees the old list's. To reuse pages, call `update_into` with a `Place`, which is a first page and a number of pages.

Two areas can take turns for any number of syncs, if each has room for the longest list. The flash then needs **both areas, and twice the pages of the most new books in one sync:** once to store those, and once for [temporary pages](#temporary-pages). With 32 books to a page, adding 10,000 books to 30,000 takes two areas of 1,250 pages and twice 313 more, which is 3,126.

```stet
import local/flashsort { BookList, Flash, Layout, Place, Prices, UpdateJob }

fn main() {
  layout = Layout { record_size: 12, key_start: 0, key_size: 4 }
  var flash = Flash.new(24), memory = List.filled(4 * 24, u8(0))
  prices = Prices { per_read: 1, per_write: 50 }

  // The areas are pages 0 to 3 and 4 to 7, and the list begins in the first.
  var sorted = BookList.store(edit flash, layout, "1815 Emma   1897 Dracula1965 Dune   ")
  _ = flash.add_pages(8 - flash.page_count())

  for record in ["1847 Omoo   ", "1811 Undine ", "1901 Kim    "] {
    new_books = BookList.store(edit flash, layout, record)
    job = UpdateJob { sorted, new_books, prices }
    place = Place { first_page: if sorted.first_page == 0 { 4 } else { 0 }, page_count: 4 }
    sorted = flashsort.update_into(edit flash, edit memory, job, place).sorted
    flash.keep_pages(new_books.first_page)
  }

  Console.print(sorted.load(edit flash).utf8_lossy())
  Console.print("from page {sorted.first_page}, on a flash of {flash.page_count()}")
}
```
```text
1811 Undine 1815 Emma   1847 Omoo   1897 Dracula1901 Kim    1965 Dune
from page 4, on a flash of 8
```

Take care with the older of the two lists:
- **A list is only good until its area is used again.** After that its `BookList` gives whatever those pages hold, and isn't refused.
- **An update that fails with `NotSorted` can spoil the older list** in the area that it was writing to. It takes a third area to be sure of a list to go back to.

The result starts at the place's first page and takes as many pages as it needs, which is none if it's empty. It replaces what they held, and their wear counts on. The rest of the place is left as it was, and may hold either list. Temporary pages never come from it. The plan, the estimate, the least memory and the cost are the same as without a place.

These refusals come after `too_many_books` and before `TooLittleMemory`, in this order, and spend nothing:

| Failure | Why |
|-|-|
| `PlaceError.past_last_page` | The place reaches past the flash's last page. |
| `PlaceError.too_few_pages(needed)` | The result needs this many pages, and the place has fewer. |
| `PlaceError.overlaps_a_list` | The result would take a page of the sorted list or of the new books. So a list can't be updated where it lies. |

After a `NotSorted`, the pages that the result would have taken may hold anything. All the others are as they were, including both lists'.

## The calls
| Call | What it does |
|-|-|
| `sort(edit flash, edit memory, job)` | Sorts onto new pages by the cheapest plan, and returns a Report. It fails with `TooLittleMemory`, which says how much is needed and advised, or `NotOnFlash`. |
| `sort_with_plan(edit flash, edit memory, job, plan)` | The same, by the plan that you name. |
| `job.estimate(memory_size, plan)` | A plan's reads, writes and energy, or none if it doesn't fit. |
| `job.cheapest(memory_size)` | The plan that `sort` would choose, and its estimate. |
| `plan.least_memory(books)` | The fewest bytes that a plan fits in. |
| `update(edit flash, edit memory, job)`, `update_with_plan(edit flash, edit memory, job, plan)` | Carry out an `UpdateJob`, by the cheapest plan or the one that you name, and return a Report. |
| `update_into(edit flash, edit memory, job, place)`, `update_into_with_plan(edit flash, edit memory, job, place, plan)` | The same, with the result in a `Place`. |
| An `UpdateJob`'s `estimate(memory_size, plan)`, `cheapest(memory_size)` and `least_memory(plan)` | As for a sort, and they cover the whole update. They're none if it would fail with an `UpdateError`. |
| `BookList.store(edit flash, layout, records)`, `books.load(edit flash)` | Write a list to new pages, and read one back. The flash counts these too, but they're no part of a report. |
| `flash.reads`, `flash.writes`, `flash.times_written(page)` | What the flash has counted. A page's own count is lost when the page is given up, as a sort's temporary pages are. |
| `flash.add_pages(count)` | Adds erased pages, such as those for a place, and returns the number of the first. |
| `flash.keep_pages(count)` | Gives up the later pages, such as those of a sorted list that you've finished with. |

A `BookList` only says where its pages are. If you give them up and later add others, let an update's result replace them, or use it with another flash, it refers to whatever those pages hold, and isn't refused.

Records all have one size, which is at most a page, and a list has at most 2^31 of them. A key is a range of a record's bytes, compared from the first, so pad text and store numbers big-endian. Prices are whole numbers, in any unit.

Every page buffer and every remembered key is in the memory that you lend. Each remembered key takes four bytes more than its size. Beyond that, a sort uses only its local variables and a list of at most 32 passes. An update's list has at most 33, and it reads your positions where they are. The simulated flash grows as needed, and both give back their temporary pages.

## What's proved
The rules hold for every list, layout, memory and price. A list's books are whatever its pages hold when you make the call, so no rule protects a `BookList` whose pages you've given up or reused.

These hold for `sort` and `sort_with_plan`.
- **The order.** The result has every book once, in order of key, with equal keys in the order that you gave them. Storing records, sorting them and loading the result gives the same bytes by any two plans that fit.
- **The scan's writes.** The scanning plan writes each output page exactly once, and makes no other write.
- **The rest of the flash.** Every earlier page is still there afterward, with the same bytes and the same wear, and the result's pages are the only new ones. A refusal leaves the flash as it was.
- **Temporary pages.** At no moment has the flash grown by more than the result's pages and as many again, or by more than the result's alone if those are all of the estimated writes.
- **The report.** Its actual reads and writes are those that the flash counted during the sort, and its energy is exactly those at your prices.
- **The estimate.** A sort makes exactly the estimated writes. Its reads and its energy are no higher than estimated, unless you gave a `distinct_keys` and the list has more different keys than that.
- **The choice.** No plan that fits has a lower estimate than the one that `sort` chooses. A tie goes to the fewest writes, and then the fewest reads.
- **Refusals.** A sort is refused exactly when the flash has too few pages for the list or another page size, or the memory is too small. That's too small for the named plan, or for every plan if you name none, and `needed` is the least memory that would do. A plan fits exactly when there's room for its smallest passes: a scan of one region, the whole list as one run, or a merge of two runs.
- **The advised memory.** It's the least in which any mixture fits, or `needed` if you named a plan. The same call isn't refused in that much memory, or in more.
- **The memory.** Every pass works in the memory that you lend, and none allocates. No smaller region, longer run or wider merge would have fitted.
- **It ends.** A sort always ends, and none of its indexes or sums can go out of range, apart from the flash's counters below. `estimate` and `cheapest` never panic, even for a list that's larger than any flash.

These hold for `update` and `update_with_plan`.
- **The order.** The result is the stable sort of the kept books followed by the new ones. Storing, updating and loading by any plan gives the same bytes as sorting those records by any plan.
- **The sorted list's pages.** An update that succeeds reads each of them exactly once. After the first of those reads, it writes only the result's pages. Neither rule covers a page that's in both the sorted list and the new books.
- **The estimate.** An update that succeeds makes exactly the estimated writes, and one that finds its list out of order makes no more. Either way, its reads and its energy are no higher than estimated, unless you gave a `distinct_keys` and the new books have more different keys than that.
- **The scan's writes, the rest of the flash, the report, the choice and the advised memory** are as for a sort.
- **Temporary pages.** However the call ends, at no moment has the flash grown by more than the result's pages and as many as the new books have, or by more than the result's alone if those are all of the estimated writes.
- **It ends,** as a sort does. `estimate`, `cheapest` and `least_memory` never panic.
- **Refusals.** Each is given exactly when it's the first that applies, and leaves the flash as it was. `needed` is the least memory that would do.
- **A list that isn't sorted.** An update that isn't refused fails exactly when the sorted list is out of order. It gives the first such position and exactly what the flash counted, and leaves the flash with just the pages that it had, with the same bytes and wear.
- **The memory.** Every pass works in the memory that you lend, and none allocates. No smaller region, longer run or wider merge would have fitted, once the last pass has set aside a page and a key for the sorted list.

These hold for `update_into` and `update_into_with_plan`.
- **The rest of the flash.** However the call ends, the flash has as many pages as it had. Every page outside the place has the same bytes and wear, and so has every page of the sorted list and of the new books.
- **The place.** The result starts at the place's first page, and only the result's pages change. Each one's wear rises from what it was. A scan writes each exactly once, and makes no other write.
- **Temporary pages.** However the call ends, at no moment has the flash grown by more pages than the new books have. It never grows if the estimated writes are just the result's pages.
- **The same update.** The loaded result, the plan, the estimate and the number of writes are those of the same update without a place. That the reads are the same, and so the actual energy, is only tested.
- **The order, the sorted list's pages, the report, the estimate, the choice, the memory, the advised memory and that it ends** are as for `update`.
- **Refusals** are as for `update`, and include those for the place. `too_few_pages` has the fewest pages that would hold the result.
- **A list that isn't sorted** fails as for `update`, except that the pages that the result would have taken may hold anything.

The proofs are about the simulated flash, and take it that the machine has enough memory and stack for it. The claims are in flashsort.stet and proved.stet, src/order.stet says what a stable sort is, src/kept.stet says which books are kept, and the longer lemmas are in src/proofs/. `stet add` proves the ones that rule out panics, which can take two minutes.

## What's only tested
- That an estimate isn't needlessly high: a `:merge` makes all of its estimated reads, and some lists cost a scan or a mixture its whole estimate, even with short keys.
- That an update makes as many reads with a place as without one, and wears each page of its result as much.
- That the spare bytes of a list's pages are erased, and the wording of failures.
- The built program, on lists of up to a million books (test/large.sh).

## What's checked at run time
These panic:
- A caller's mistake: a `Layout` whose key isn't inside the record, a `BookList` whose record is larger than its page, a negative price, a `Place` with a negative number, or a page or a buffer that the flash doesn't have room for.
- Adding pages that come to 2^63 bytes or more in one call. This is the one call of `panic` that `stet add` mentions.
- A flash's 2^56th read or write, which overflows its counters. These are the three guards that it mentions.

Adding fewer pages than that, but more than the machine can hold, doesn't panic. It stops the whole program as out of memory, as 2^40 pages of 4 KB do, since the simulated flash keeps all its pages in memory.

## Speed
bench/main.stet times the plans on 128-byte records and 4 KB pages. With eight pages of memory, each plan sorts 10,000 books in under 10 ms. A million take about a second by merging or by a mixture. They take up to a minute by scanning, whose reads grow as the square of the list. Replacing a tenth of a million sorted books takes about a quarter of a second by merging or by a mixture, with a place or without.
