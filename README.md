# flashsort
Sorts a book list on simulated flash for as little energy as it can. You give it the list, a few pages of memory, and the prices of reading and writing a page. It estimates each plan that fits, runs the cheapest, and returns the sorted list with the estimated and the actual energy.

Add it to a Stet program with `stet add DIR local/flashsort`, where DIR is this folder.

```stet
import local/flashsort { BookList, Flash, Job, Layout, Prices }

fn main() {
  // A record is a year and then a title, and the key is the year. A page holds two records.
  layout = Layout { record_size: 12, key_start: 0, key_size: 4 }
  var flash = Flash.new(24)
  records = "1965 Dune   1815 Emma   1897 Dracula1965 Stoner 1847 Omoo   1901 Kim    1886 She    "
  books = BookList.store(edit flash, layout, records)

  var memory = List.filled(3 * flash.page_size, u8(0))
  job = Job { books, prices: Prices { per_read: 1, per_write: 50 } }
  report = flashsort.sort(edit flash, edit memory, job)

  Console.print(report.sorted.load(edit flash).utf8_lossy())
  Console.print("{report.plan}: estimated {report.estimated.energy}, actual {report.actual.energy}")
}
```
```text
1815 Emma   1847 Omoo   1886 She    1897 Dracula1901 Kim    1965 Dune   1965 Stoner
scan: estimated 218, actual 216
```

demo/main.stet compares the plans on 12,000 books. Build it with `stet build demo/main.stet -o tmp/demo`, and run tmp/demo.

## The plans
| Plan | What it does | How often it writes the list |
|-|-|-|
| `:scan` | Remembers each region's smallest remaining key, and rereads the region whose key is next. | Once |
| `:merge` | Writes sorted runs as large as the memory, and merges them with a page buffer for each. | Once, and again for each pass of merging |
| `:mixed(n)` | Writes runs and makes n ordinary passes, for n up to 30. After that it remembers each run's smallest remaining key, and rereads pages in place of buffering them, so a pass takes many more runs. | The same, with fewer passes |

An estimate is a ceiling. Its writes are exact, and so are the reads of `:merge`. For rereads it assumes the worst, which is that every key is different. If you know better, as when you sort by genre, set the job's `distinct_keys`. Too low a number can cost energy, but can't spoil the order.

## The calls
| Call | What it does |
|-|-|
| `sort(edit flash, edit memory, job)` | Sorts onto new pages by the cheapest plan, and returns a Report. It fails with `TooLittleMemory`, which says how much is needed, or `NotOnFlash`. |
| `sort_with_plan(edit flash, edit memory, job, plan)` | The same, by the plan that you name. |
| `job.estimate(memory_size, plan)` | A plan's reads, writes and energy, or none if it doesn't fit. |
| `job.cheapest(memory_size)` | The plan that `sort` would choose, and its estimate. |
| `plan.least_memory(books)` | The fewest bytes that a plan fits in. |
| `BookList.store(edit flash, layout, records)`, `books.load(edit flash)` | Write a list to new pages, and read one back. The flash counts these too, but they're no part of a report. |
| `flash.reads`, `flash.writes`, `flash.times_written(page)` | What the flash has counted. |
| `flash.keep_pages(count)` | Gives up the later pages, such as those of a sorted list that you've finished with. |

Records all have one size, which is at most a page, and a list has at most 2^31 of them. A key is a range of a record's bytes, compared from the first, so pad text and store numbers big-endian. Prices are whole numbers, in any unit.

Every page buffer and every remembered key is in the memory that you lend. Each remembered key takes four bytes more than its size. Beyond that, a sort uses only its local variables and a list of at most 32 passes. The simulated flash grows as needed, and a sort gives back its temporary pages.

## What's proved
- No plan that fits has a lower estimate than the chosen one. A sort is refused exactly when no plan fits or the list isn't on the flash, and a refusal leaves the flash as it was. The estimates' own sums are only tested, and so is that a plan is never wrongly said not to fit.
- A report's actual reads and writes are those that the flash counted during the sort, and its energy is exactly those at your prices.
- The scanning plan writes only to the output's pages, and to none of them twice. That it writes them all is only tested.
- No plan writes to a page that was on the flash before the sort.
- Every pass of a plan that fits has room in the memory for its buffers and its keys, and no pass allocates.

## What's only tested
- Every plan gives the order of a plain stable sort, on generated layouts, keys and memory sizes, and on lists of up to a million books (test/large.sh).
- No plan costs more than its estimate, unless `distinct_keys` is too low.

A `Layout` whose key isn't inside the record, a negative price or a page number that the flash doesn't have is a caller's mistake, which is checked at run time and panics.

## Speed
bench/main.stet times the plans on 128-byte records and 4 KB pages. With eight pages of memory, each plan sorts 10,000 books in under 10 ms. A million take about a second by merging or by a mixture. They take 40 seconds by scanning, whose reads grow as the square of the list.
