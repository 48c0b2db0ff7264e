// Sorts an e-reader's library in three ways, and shows what every plan would have cost.

import flashsort { BookList, Flash, Job, Layout, Plan, Prices }
import random

const page_size = 2048
const memory_pages = 5
const book_count = 12_000

// A record is a title and then a genre, each padded with spaces.
const by_title = Layout { record_size: 64, key_start: 0, key_size: 52 }
const by_genre = Layout { record_size: 64, key_start: 52, key_size: 12 }

const genres = ["Cooking", "Fantasy", "History", "Mystery", "Poetry", "Travel"]
const adjectives = ["Amber", "Broken", "Distant", "Hidden", "Last", "Quiet", "Salt", "Winter"]
const nouns = ["Atlas", "Bridge", "Garden", "Harbor", "Lantern", "Orchard", "River", "Tower"]

fn make_library() -> List<u8> {
  var rng = random.new(1), records = List<u8>()
  for _ in 0..book_count {
    adjective = adjectives[rng.below(adjectives.size)]
    title = "{adjective} {nouns[rng.below(nouns.size)]}, part {1 + rng.below(99)}"
    records.extend(title.pad_end(by_title.key_size))
    records.extend(genres[rng.below(genres.size)].pad_end(by_genre.key_size))
  }

  records
}

fn row(name: Str, cells: [Text]) -> Text {
  "  {name.pad_end(10)}{cells.map(cell => cell.pad_start(11)).join("")}"
}

fn show(heading: Str, edit flash: Flash, job: Job) {
  var memory = List.filled(memory_pages * page_size, u8(0))
  chosen = flashsort.sort(edit flash, edit memory, job)

  Console.print(
    "{heading}, with reads at {job.prices.per_read} and writes at {job.prices.per_write}"
  )
  Console.print(row("plan", ["reads", "writes", "estimated", "actual"]))
  for plan in [Plan.scan, :merge, :mixed(0), :mixed(1)] {
    report = flashsort.sort_with_plan(edit flash, edit memory, job, plan)
    flash.keep_pages(report.sorted.first_page)

    cost = report.actual
    cells = ["{cost.reads}", "{cost.writes}", "{report.estimated.energy}", "{cost.energy}"]
    Console.print(row("{plan}", cells) + if plan == chosen.plan { "  <- chosen" } else { "" })
  }

  first = chosen.sorted.load(edit flash)[..by_title.record_size].utf8_lossy()
  Console.print(
    "  first: {first[..by_title.key_size].trim()} ({first[by_title.key_size..].trim()})"
  )
}

fn main() {
  var flash = Flash.new(page_size)
  books = BookList.store(edit flash, by_title, make_library())
  Console.print(
    "{books.count} books on {books.page_count()} pages, {memory_pages} pages of memory\n"
  )

  cheap_writes = Prices { per_read: 10, per_write: 20 }
  show("By title", edit flash, Job { books, prices: cheap_writes })
  Console.print("")

  prices = Prices { per_read: 10, per_write: 400 }
  show("By title", edit flash, Job { books, prices })
  Console.print("")

  // The same pages can be sorted by another key.
  shelved = BookList { ..books, layout: by_genre }
  show("By genre", edit flash, Job { books: shelved, prices, distinct_keys: genres.size })
}
