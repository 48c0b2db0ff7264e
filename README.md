# flashsort
On an e-reader, writing a page of flash takes far more battery than reading one. This package sorts a book list on simulated flash, and then keeps it up to date, for as little energy as it can. You give it the list, a few pages of memory, and the prices of a read and a write. It runs the plan with the lowest estimate, and returns the sorted list with the estimated and the actual energy.

Add it to a Stet program with `stet add DIR local/flashsort`, where DIR is this folder. That proves some of its claims, and can take two minutes.

## Sorting a list
Store your records on a `Flash`, and call `sort`. It writes the sorted list to new pages, and books with equal keys stay in their order.

```stet
import local/flashsort { BookList, Flash, Job, Layout, Prices }

fn main() {
  // A record is a year and then a title, and the key is the year. A page holds two records.
  layout = Layout { record_size: 12, key_start: 0, key_size: 4 }
  var flash = Flash.new(24)
  records = "1965 Dune   1815 Emma   1897 Dracula1965 Stoner 1847 Omoo   1901 Kim    1886 She    "
  books = BookList.store(edit flash, layout, records)

  var memory = List.filled(3 * flash.page_size, u8(0))
  job = Job { books, prices: Prices { per_read: 1, per_write: 50 } }
  report = flashsort.sort(edit flash, edit memory, job)

  Console.print(report.sorted.load(edit flash).utf8_lossy())
  Console.print("{report.plan}: estimated {report.estimated.energy}, actual {report.actual.energy}")
}
```
```text
1815 Emma   1847 Omoo   1886 She    1897 Dracula1901 Kim    1965 Dune   1965 Stoner
scan: estimated 218, actual 216
```

Records all have one size, which is at most a page, and a list has at most 2^31 of them. A key is a range of a record's bytes, compared from the first, so pad text and store numbers big-endian. Prices are whole numbers, in any unit.

There are three kinds of plan, which demo/main.stet compares on 12,000 books (`stet run demo/main.stet`).

| Plan | What it does | How often it writes the list |
|-|-|-|
| `:scan` | It remembers each region's smallest remaining key, and rereads the region whose key is next. | Once |
| `:merge` | It writes sorted runs as large as the memory, and merges them with a page buffer for each. | Once, and again for each pass of merging |
| `:mixed(n)` | A mixture writes runs and makes n ordinary passes, for n up to 30. After that it rereads pages instead of buffering them, so a pass takes many more runs. | The same, with fewer passes |

An estimate is a ceiling. It assumes that every key is different, as far as the key's size allows. If you know better, as when you sort by genre, set the job's `distinct_keys`. Too low a number can cost energy, but can't spoil the order.

## Keeping it up to date
`update` takes a sorted list, new books in any order, and the positions of the books to remove, counted from 0 and strictly rising. Any of the three may be empty. It writes the result to new pages, and among equal keys the kept books come first.

```stet
import local/flashsort { BookList, Flash, Layout, Prices, UpdateJob }

fn main() {
  layout = Layout { record_size: 12, key_start: 0, key_size: 4 }
  var flash = Flash.new(24)
  records = "1815 Emma   1847 Omoo   1897 Dracula1965 Dune   1965 Stoner "
  sorted = BookList.store(edit flash, layout, records)
  new_books = BookList.store(edit flash, layout, "1965 Ariel  1811 Undine ")

  // Omoo and Dune are removed.
  var memory = List.filled(4 * flash.page_size, u8(0))
  prices = Prices { per_read: 1, per_write: 50 }
  job = UpdateJob { sorted, new_books, removals: [1, 3], prices }
  report = flashsort.update(edit flash, edit memory, job)

  Console.print(report.sorted.load(edit flash).utf8_lossy())
  Console.print("{report.plan}: estimated {report.estimated.energy}, actual {report.actual.energy}")
}
```
```text
1811 Undine 1815 Emma   1897 Dracula1965 Stoner 1965 Ariel
merge: estimated 154, actual 154
```

The plan and `distinct_keys` are only about the new books. The plan's last pass reads the sorted list alongside them, and writes the result. If the new books fit in the memory beside two pages and a key, a merge or a mixture sorts them there, and writes nothing but the result.

### Reusing pages
The flash can only give up its latest pages, so `update` never frees the old list's. To reuse pages, call `update_into` with a `Place`, which is a first page and a number of pages. The result replaces as many pages as it needs from the start of the place. The rest of the place is left as it was, and may hold either list. The plan, the estimate, the least memory and the cost are the same as without a place.

A list can't be updated where it lies, but two areas can take turns, if each has room for the longest list.

```stet
import local/flashsort { BookList, Flash, Layout, Place, Prices, UpdateJob }

fn main() {
  layout = Layout { record_size: 12, key_start: 0, key_size: 4 }
  var flash = Flash.new(24), memory = List.filled(4 * 24, u8(0))
  prices = Prices { per_read: 1, per_write: 50 }

  // The areas are pages 0 to 3 and 4 to 7, and the list begins in the first.
  var sorted = BookList.store(edit flash, layout, "1815 Emma   1897 Dracula1965 Dune   ")
  _ = flash.add_pages(8 - flash.page_count())

  for record in ["1847 Omoo   ", "1811 Undine ", "1901 Kim    "] {
    new_books = BookList.store(edit flash, layout, record)
    job = UpdateJob { sorted, new_books, prices }
    place = Place { first_page: if sorted.first_page == 0 { 4 } else { 0 }, page_count: 4 }
    sorted = flashsort.update_into(edit flash, edit memory, job, place).sorted
    flash.keep_pages(new_books.first_page)
  }

  Console.print(sorted.load(edit flash).utf8_lossy())
  Console.print("from page {sorted.first_page}, on a flash of {flash.page_count()}")
}
```
```text
1811 Undine 1815 Emma   1847 Omoo   1897 Dracula1901 Kim    1965 Dune
from page 4, on a flash of 8
```

Take care with the older of the two lists:
- **A list is only good until its pages are used again.** A `BookList` only says where its pages are. If a result replaces them, or you give them up and add others, or you use it with another flash, it gives whatever those pages hold, and isn't refused.
- **An update that fails with `NotSorted` can spoil the older list,** since the pages that its result would have taken may then hold anything. It takes a third area to be sure of a list to go back to.

## How much memory and flash you need
The figures here are for 128-byte records with 32-byte keys, 4 KB pages, and writes that cost 40 reads.

### Memory
Every page buffer and every remembered key is in the memory that you lend, and a remembered key takes four bytes more than its size. Beyond that, a call only uses its local variables and a list of at most 33 passes. An update reads your positions where they are. Its last pass sets aside a page and a key for the sorted list, so a merge may need one more pass than in a sort.

With too little memory, a call fails with `TooLittleMemory { needed, advised }`. **Try again with `advised`,** which is the least that a mixture fits in. `needed` is the least that would do, but it may leave room only for a scan of one region, which rereads the whole list for every key. Sorting 30,000 random books costs 28,178,458 in the 8,260 bytes that are needed, and at most 652,852 in the 8,264 that are advised. If you named a plan, both figures are that plan's least memory.

Four pages go a long way. With those, adding 20 books to 30,000 costs 38,499, and adding 10,000 costs at most 74,084. A scan gains nothing from memory beyond one key for each page of the list, besides its two page buffers and the key that's next.

### Flash
The simulated flash grows as needed, but a real one has to have room for your lists, the result and any temporary pages. Without a place, the result's pages are added at the start of the call, even if it then fails.

A call whose estimated writes are just its result's pages, such as any scan, takes no temporary pages. Any other takes at most as many as the books being sorted have, which for an update are the new books. They're added at the end of the flash, and never come from a place. They're given back before the call ends.

So sorting a list of 938 pages takes a flash of 2,814, or of 1,876 if it's estimated at 938 writes. Two areas that take turns need **both areas, and twice the pages of the most new books in one update:** once to store those, and once for temporary pages. Adding 10,000 books to 30,000 takes two areas of 1,250 pages and twice 313 more, which is 3,126.

## Failures
A call is refused for the first of these reasons that applies, and then spends nothing. A sort can only meet the first and the last.

| Refusal | Why |
|-|-|
| `NotOnFlash` | The flash has too few pages for a list, or another page size. |
| `UpdateError.layouts_differ` | The lists have different layouts. |
| `UpdateError.bad_position(position)` | This is the first position that's outside the sorted list, or isn't above the one before it. |
| `UpdateError.too_many_books` | The result would have more than 2^31 books. |
| `PlaceError.past_last_page` | The place reaches past the flash's last page. |
| `PlaceError.too_few_pages(needed)` | The result needs this many pages, and the place has fewer. |
| `PlaceError.overlaps_a_list` | The result would take a page of the sorted list or of the new books. |
| `TooLittleMemory { needed, advised }` | The named plan doesn't fit in the memory, or you named none and none fits. |

If its sorted list isn't in order, an update fails with `NotSorted { position, spent }`. The position is that of the first book with a smaller key than the one before it, even if either is being removed. That's only found in the last pass, so `spent` has the cost up to then. Any pages that the update added are given back.

These panic, and are only checked at run time:
- A caller makes a mistake, such as a key that isn't inside its record, a `BookList` whose record is larger than its page, a negative price, a `Place` with a negative number, or a page or a buffer that the flash doesn't have room for.
- One call adds pages that come to 2^63 bytes or more. This is the one call of `panic` that `stet add` mentions.
- A flash makes its 2^56th read or write, which overflows its counters. These are the three guards that `stet add` mentions.

The simulated flash keeps all its pages in memory. So adding more than the machine can hold, such as 2^40 pages of 4 KB, stops the whole program as out of memory.

## The calls
| Call | What it does |
|-|-|
| `sort(edit flash, edit memory, job)` | Sorts a `Job` by the cheapest plan, and returns a `Report`. |
| `update(edit flash, edit memory, job)` | Does the same for an `UpdateJob`. |
| `update_into(edit flash, edit memory, job, place)` | Updates into a `Place`. |
| `sort_with_plan`, `update_with_plan`, `update_into_with_plan` | Take the plan to run as one more argument. |
| `job.estimate(memory_size, plan)`, `job.cheapest(memory_size)` | Give a plan's estimate, or the plan that would be chosen and its estimate. They give none if it doesn't fit, or for an update that has an `UpdateError`. |
| `plan.least_memory(books)`, an `UpdateJob`'s `least_memory(plan)` | Give the fewest bytes that a plan fits in. The second gives none for an `UpdateError`. |
| `BookList.store(edit flash, layout, records)`, `books.load(edit flash)` | Write a list to new pages, and read one back. The flash counts these too, but they're no part of a report. |
| `flash.reads`, `flash.writes`, `flash.times_written(page)` | Say what the flash has counted. A page's own count is lost when the page is given up, as temporary pages are. |
| `flash.add_pages(count)`, `flash.keep_pages(count)` | Add erased pages and return the number of the first, or give up all but the first `count`. |

## What's proved
These rules hold for all six calls, and for every list, layout, memory and price. A list's books are whatever its pages hold when you make the call, and the proofs take it that the machine has enough memory and stack for the simulated flash.

- **The order.** The result has every book once, in order of key, with equal keys in the order that you gave them. For an update, those are the kept books followed by the new ones. So every plan gives the same bytes, and an update gives the same bytes as a sort of those books.
- **The choice.** If you name no plan, no plan that fits has a lower estimate than the chosen one. A tie goes to the fewest writes, and then the fewest reads.
- **The estimate.** A call that succeeds makes exactly the estimated writes, and one that ends in `NotSorted` makes no more. Either way, its reads and its energy are no higher than estimated, unless the books being sorted have more different keys than the `distinct_keys` that you gave.
- **The report.** The actual reads and writes, or those that a `NotSorted` has spent, are what the flash counted during the call. The energy is exactly those at your prices.
- **The scan's writes.** A scan that succeeds writes each page of its result exactly once, and makes no other write.
- **The sorted list.** An update that isn't refused fails exactly when this list is out of order, and gives the first such position. One that succeeds reads each of the list's pages once, and after the first of those reads it writes only the result's pages. That leaves out any page that also holds the new books.
- **The flash, without a place.** Every earlier page keeps its bytes and its wear. The only new pages are the result's, and a call that fails leaves none.
- **The flash, with a place.** However the call ends, the flash has as many pages as it had, and only those that the result takes or would have taken can change. They begin the place, lie within it, and belong to neither list. If the call succeeds, each one's wear has risen.
- **A place only moves the result.** The loaded list, the plan, the estimate and the number of writes are those of the same update without one.
- **Temporary pages.** At every moment of a call, even one that fails, the flash has grown by no more than the [temporary pages that it may take](#flash), and the result's pages if it has no place.
- **Refusals.** Each is given exactly when it's the first that applies, and leaves the flash as it was. `too_few_pages` has the fewest pages that would do, and `needed` the least memory. `advised` is the least that any mixture fits in, or `needed` if you named a plan, and the same call isn't refused in that much or more.
- **The memory.** Every pass works in the memory that you lend, and none allocates. A plan fits exactly when there's room for its smallest passes, such as a scan of one region, a single run or a merge of two. No smaller region, longer run or wider merge would have fitted in the memory that a pass has.
- **It ends.** Every call ends, and none of its indexes or sums can go out of range, apart from the flash's counters. A job's `estimate`, `cheapest` and `least_memory` never panic, even for a list that's larger than any flash.

## What's only tested
- An estimate isn't needlessly high. A `:merge` makes all of its estimated reads, and some lists cost a scan or a mixture its whole estimate, even with short keys.
- An update makes as many reads with a place as without one, and so costs the same energy. It also wears each page of its result as much.
- The spare bytes of a list's pages are erased, and each failure's message is worded as it should be.
- The optimized build gets lists of up to a million books right (test/large.sh).

## Speed
bench/main.stet times the plans on 128-byte records and 4 KB pages. With eight pages of memory, each plan sorts 10,000 books in under 10 ms. A million take about a second by merging or by a mixture. They take up to a minute by scanning, whose reads grow as the square of the list. Replacing a tenth of a million sorted books takes about a quarter of a second by merging or by a mixture, with a place or without.

## Reading the code
Start with the six calls in flashsort.stet. src/promises.stet words what they promise, and proved.stet has the claims that compare several calls. The calls share src/runner.stet. It gets a plan's passes from src/schedule.stet and src/update_plan.stet, prices them with src/energy.stet, and has src/carry_out.stet make them. The longer lemmas are in src/proofs/, and tests/ has particular cases by subject.
