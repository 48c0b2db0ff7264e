import ./books { BookCount, Layout }

const prices = Prices { per_read: 1, per_write: 40 }
const layout = Layout { record_size: 128, key_start: 0, key_size: 32 }

fn list_of(count: BookCount) -> BookList { BookList { layout, count, page_size: 4096 } }

fn adding(count: BookCount, listed: BookCount, removals: [Int] = []) -> UpdateJob {
  UpdateJob { sorted: list_of(listed), new_books: list_of(count), removals, prices }
}

test "estimates agree with sums worked by hand" {
  // The sorted list has 938 pages. A scan visits the page of new books for each of them.
  expect adding(20, 30_000).estimate(16_384, :scan) == prices.cost(938 + 1 + 20, 939)
  expect adding(20, 30_000).cheapest(16_384) == Quote { plan: :merge, cost: prices.cost(939, 939) }

  // The 313 pages of new books make 79 runs. They share one buffer, or are merged in twos.
  job = adding(10_000, 30_000)
  expect job.estimate(16_384, :mixed(0)) == prices.cost(938 + 2 * 313 + 10_000, 313 + 1250)
  expect job.estimate(16_384, :merge) == prices.cost(938 + 9 * 313, 8 * 313 + 1250)
  expect UpdateJob { ..job, distinct_keys: 5 }.estimate(16_384, :mixed(0))?.reads
    == 938 + 2 * 313 + 79 * 5
}

test "the largest list has an estimate, until it would grow" {
  expect adding(1, max_books, [7]).estimate(16_384, :scan)?.writes == 67_108_864

  too_large = adding(1, max_books)
  expect mistake_in(too_large) == :too_many_books
  expect too_large.estimate(16_384, each(Plan.scan, :merge, :mixed(0))) is none
  expect too_large.cheapest(16_384) is none and too_large.least_memory(:scan) is none
}

test "there's no estimate for a bad position" {
  (removals, bad) = each<(List<Int>, Int)>(
    ([3, 1], 1),
    ([2, 2], 2),
    ([5], 5),
    ([-1], -1),
    ([0, Int.max_value(), 1], Int.max_value()),
    ([0, 1, 2, 3, 4, 5], 5),
  )

  // Too many books are only the reason if the positions are good.
  job = adding(each(1, max_books), 5, removals)
  expect mistake_in(job) == :bad_position(bad)
  expect job.estimate(16_384, :scan) is none and job.cheapest(16_384) is none
  expect job.least_memory(:scan) is none
}

test "there's no estimate for lists of different layouts or page sizes, even empty ones" {
  alike = list_of(each(0, 1))
  new_books = each(
    BookList { ..alike, layout: Layout { ..layout, key_size: 3 } },
    BookList { ..alike, layout: Layout { ..layout, key_start: 1 } },
    BookList { ..alike, layout: Layout { ..layout, record_size: 64 } },
    BookList { ..alike, page_size: 2048 },
  )

  job = UpdateJob { ..adding(0, 5), new_books }
  expect job.estimate(16_384, :scan) is none and job.cheapest(16_384) is none
}

test "an update of an empty list is estimated as a sort" (job: Job, memory_size: Size, plan: Plan) {
  update = UpdateJob {
    sorted: BookList { ..job.books, count: 0 },
    new_books: job.books,
    prices: job.prices,
    distinct_keys: job.distinct_keys,
  }

  expect update.estimate(memory_size, plan) == job.estimate(memory_size, plan)
  expect update.least_memory(plan) == plan.least_memory(job.books)
}

// The sizes of real lists never reach the ends of their types' ranges.
test "any update has estimates, in any memory" (
  job: Job,
  listed: BookCount,
  memory_size: Size,
  plan: Plan,
) {
  sorted = BookList { ..job.books, count: listed }
  update = UpdateJob { sorted, new_books: job.books, prices: job.prices }
  least = update.least_memory(plan)
  expect (least is none) == (listed + job.books.count > max_books)

  fits = least is some(size) and memory_size >= size
  expect (update.estimate(memory_size, plan) is not none) == fits
  if fits { expect update.cheapest(memory_size) is not none }
}
