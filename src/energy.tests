import ./books { Layout }
import ./carry_out { carry_out }
import ./samples { Bench, Few, dirty_memory, library }

const prices = Prices { per_read: 2, per_write: 50 }

fn Bench.cost_of(edit self, memory_size: Size, plan: Plan) -> Cost? {
  passes = try schedule(@books, Kept.nothing(@books), memory_size, plan)
  var memory = dirty_memory(memory_size)
  stored = @flash.writes
  _ = carry_out(edit @flash, edit memory, @books, Kept.nothing(@books), passes)
  prices.cost(@flash.reads, @flash.writes - stored)
}

test "estimates agree with sums worked by hand" {
  job = Job { books: library, prices }

  // There are 33 regions of three pages and 12 books, and one of a single page.
  expect job.estimate(1600, :scan)?.reads == 100 + 33 * 3 * 12 + 4
  expect Job { ..job, distinct_keys: 5 }.estimate(1600, :scan)?.reads == 100 + 33 * 3 * 5 + 4

  // There are 25 runs, which take five passes to merge in twos.
  expect job.estimate(1600, :merge) == Cost { reads: 600, writes: 600, energy: 31_200 }
  expect job.estimate(1600, :mixed(0)) == Cost { reads: 600, writes: 200, energy: 11_200 }
  expect job.estimate(1200, :merge) is none
}

test "a region is visited no more often than its key has values" {
  (key_size, visits) = each((1, 1 << 8), (2, 1 << 16), (3, 1 << 24), (4, 1 << 30), (8, 1 << 30))
  layout = Layout { record_size: 8, key_start: 0, key_size }
  books = BookList { layout, count: 1 << 30, page_size: 8 << 20 }

  // The list is one region, of 1024 pages.
  estimated = Job { books, prices }.estimate(Plan.scan.least_memory(books), :scan)
  expect estimated?.reads == 1024 + visits * 1024
}

test "no plan costs more than its estimate" (keys: List<u8>, per_page: Few, size: u8) {
  plan = each(Plan.scan, :merge, :mixed(0), :mixed(1))
  spread = each(3, 256)
  few_keys = keys.map(key => u8(Int(key) % spread))
  var bench = Bench(few_keys, per_page)
  job = Job { books: bench.books, prices, distinct_keys: Set.of(few_keys).size }
  estimated = job.estimate(size, plan) else return
  actual = try bench.cost_of(size, plan)
  expect actual.writes == estimated.writes and actual.reads <= estimated.reads
  if plan is :merge { expect actual == estimated }
}

test "a list whose keys take turns between its parts costs the whole estimate" {
  // Each of the four parts has two pages, and the keys 0 to 7. The memory has no room to spare.
  var bench = Bench(List.filled_by(32, at => u8(at % 8)), 4)
  job = Job { books: bench.books, prices, distinct_keys: 8 }
  expect bench.cost_of(45, :scan) == job.estimate(45, :scan)

  // These are three runs of three pages, which share one buffer.
  var runs = Bench(List.filled_by(36, at => u8(at % 6)), 4)
  expect runs.cost_of(39, :mixed(0))
    == Job { books: runs.books, prices, distinct_keys: 6 }.estimate(39, :mixed(0))
}

test "the dearest scan of the largest list doesn't overflow" {
  books = BookList { ..library, count: max_books, page_size: 100 }
  job = Job { books, prices: Prices { per_read: Int.max_value(), per_write: Int.max_value() } }
  expect job.estimate(236, :scan)?.energy == i128((1 << 62) + (1 << 32)) * Int.max_value()
}

test "a list of more bytes than an Int can count still has estimates" {
  layout = Layout { record_size: 1 << 40, key_start: 0, key_size: 1 }
  books = BookList { layout, count: max_books, page_size: 1 << 40 }
  expect books.byte_count() == i128(1) << 71
  expect Plan.merge.least_memory(books) == (3 << 40) + 10

  // There are 2^28 runs of eight books, and the index has room for them all.
  quote = try Job { books, prices }.cheapest(1 << 43)
  expect quote.plan == :scan and quote.cost.writes == max_books
  expect Job { books, prices }.estimate(1 << 43, :mixed(0))?.writes == 2 * max_books
}

// The sizes of real lists never reach the ends of their types' ranges.
test "any job has estimates, in any memory" (job: Job, memory_size: Size, plan: Plan) {
  fits = memory_size >= plan.least_memory(job.books)
  expect (job.estimate(memory_size, plan) is not none) == fits
  if fits { expect job.cheapest(memory_size) is not none }
}

fn priced(books: BookList, per_read: Count, per_write: Count) -> Job {
  Job { books, prices: Prices { per_read, per_write } }
}

test "as writes get dearer, the choice moves from merging to a mixture and then to scanning" {
  books = BookList { ..library, count: 6400, page_size: 1600 }
  expect priced(books, 1, 1).cheapest(6500)?.plan == :merge
  expect priced(books, 1, 10).cheapest(6500)?.plan == :mixed(0)
  expect priced(books, 1, 200).cheapest(6500)?.plan == :scan
}

test "few different keys make scanning cheaper" {
  job = priced(library, 1, 3)
  expect job.cheapest(1600)?.plan == :mixed(0)
  expect Job { ..job, distinct_keys: 2 }.cheapest(1600)?.plan == :scan
}

test "a tie in energy goes to the plan with the fewest writes, and then the fewest reads" {
  expect priced(library, 1, 0).cheapest(1600)?.plan == :mixed(0)
  expect priced(library, 0, 0).cheapest(1600)?.plan == :scan
  expect priced(library, 0, 0).cheapest(40_000)?.plan == :merge
}

test "a plan that doesn't fit is never chosen" {
  job = priced(library, 1, 1)
  expect job.cheapest(836)?.plan == :scan
  expect job.cheapest(835) is none
}
