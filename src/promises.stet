// For proofs: what the six public calls promise.
//
// A call ends in one of four ways: `is_refused`, `lacks_memory`, `has_stopped` or `is_done`. Each
// says which refusal applies first, if any, so together they also say exactly when it ends in each
// way. `may_add` and `may_write` hold at every moment, however it ends.

import ./books { BookList }
import ./carry_out { is_next_new_page, leaves_unread }
import ./energy { Cost, Job, Prices, Quote }
import ./flash { Flash }
import ./key_counts { key_count }
import ./order { Book, is_first_out_of_order, is_sorted, is_stable_sort }
import ./place { Place, PlaceError, list_in, refusal_of }
import ./plan { OrdinaryPasses, Plan }
import ./report { NotSorted, Report, TooLittleMemory }
import ./update_job { UpdateError, UpdateJob, can_run, kept_by, mistake_in }

// A call's arguments, as they were when it began.
pub spec data Call {
  work: Work,
  place: Place? = none,
  plan: Plan? = none,
  flash: Flash,
  memory: [u8],
}

pub spec type Work = sort(Job) | update(UpdateJob)

pub spec type Refusal =
  | not_on_flash
  | bad_job(UpdateError)
  | bad_place(PlaceError)
  | too_little_memory

// This is the first refusal that applies, and the flash is as it was.
pub spec fn Call.is_refused(self, refusal: Refusal, after: Flash) -> Bool {
  @first_refusal() == refusal and identical(after, @flash)
}

// The call is refused for memory, and `needed` is the least that would do. `advised` is the same if
// it named a plan, and otherwise the least that a mixture fits in.
pub spec fn Call.lacks_memory(self, figures: TooLittleMemory, after: Flash) -> Bool {
  @is_refused(:too_little_memory, after)
    and (every size: Size { (size >= figures.needed) == @fits(size) })
    and if @plan is none {
      every size: Size {
        (size >= figures.advised) == any passes: OrdinaryPasses { @work.fits(size, :mixed(passes)) }
      }
    } else {
      figures.advised == figures.needed
    }
}

// No refusal applies to the update, and it has stopped at the first book that's out of order.
pub spec fn Call.has_stopped(self, failure: NotSorted, after: Flash) -> Bool {
  :update(job) = @work else return false

  @first_refusal() is none
    and is_first_out_of_order(job.sorted.on(@flash.pages()), failure.position)
    and is_exact(failure.spent, @flash, after, @work.prices())
    and @estimate() is some(ceiling)
    and @keeps_to(ceiling, failure.spent)
    and if @place is some(place) {
      @keeps_to_place(place, list_in(place, job.new_books, kept_by(job)), after)
    } else {
      after.pages() == @flash.pages()
    }
}

// No refusal applies, and the result and the report are right.
pub spec fn Call.is_done(self, report: Report, after: Flash) -> Bool {
  @first_refusal() is none
    and @has_stable_order(report.sorted, after)
    and @has_read_sorted_list(after)
    and @has_right_plan(report)
    and is_exact(report.actual, @flash, after, @work.prices())
    and @keeps_to(report.estimated, report.actual)
    and report.actual.writes == report.estimated.writes
    and if @place is some(place) {
      @keeps_to_place(place, report.sorted, after) and @has_rewritten(report, after)
    } else {
      @has_only_added(report, after)
    }
}

// The flash only grows by temporary pages, and by the result's if there's no place for those.
pub spec fn Call.may_add(self, now: Flash, count: Int) -> Bool {
  result_pages = @work.pages_of_result()
  added = if @place is none { result_pages } else { 0 }
  temporary = most_temporary_pages(@work.books(), result_pages, @estimate())
  now.page_count() + count <= @flash.page_count() + added + temporary
}

// Without a place, only new pages are written, and a call that names the scan writes its result's
// in order. An update writes the sorted list's books only to its result.
pub spec fn Call.may_write(self, now: Flash, page: Int) -> Bool {
  @spares_sorted_books(now, page)
    and if @place is none {
      page >= @flash.page_count()
        and if @plan is some(:scan) { is_next_new_page(@work.pages_of_result(), @flash, now, page) }
    }
}

spec fn Call.first_refusal(self) -> Refusal? {
  if not @work.books().is_on(@flash) { return :not_on_flash }
  if @work is :update(job) {
    if not job.sorted.is_on(@flash) { return :not_on_flash }
    if mistake_in(job) is some(mistake) { return :bad_job(mistake) }
    if @place is some(place)
        and refusal_of(place, @flash, job.new_books, kept_by(job)) is some(reason) {
      return :bad_place(reason)
    }
  }

  if @fits(@memory.size) { none } else { :too_little_memory }
}

// Whether the named plan fits in this much memory, or any plan if none is named.
spec fn Call.fits(self, memory_size: Size) -> Bool {
  named = @plan else return any plan: Plan { @work.fits(memory_size, plan) }
  @work.fits(memory_size, named)
}

// The estimate that the caller could have asked for beforehand.
spec fn Call.estimate(self) -> Cost? {
  named = @plan else return @work.cheapest(@memory.size)?.cost
  @work.estimate(@memory.size, named)
}

// Whether the report has the named plan, or else the cheapest, and that plan's estimate.
spec fn Call.has_right_plan(self, report: Report) -> Bool {
  size = @memory.size
  @work.estimate(size, report.plan) == report.estimated
    and if @plan is some(named) {
      report.plan == named
    } else {
      @work.cheapest(size) == Quote { plan: report.plan, cost: report.estimated }
        and every plan: Plan {
          if @work.estimate(size, plan) is some(cost) { report.estimated.energy <= cost.energy }
        }
    }
}

// Whether the result has each book once, in the stable order. An update's kept books come first.
spec fn Call.has_stable_order(self, sorted: BookList, after: Flash) -> Bool {
  before = @flash.pages()
  (layout, given) = match @work {
    :sort(job) => (job.books.layout, job.books.on(before))
    :update(job) => (job.sorted.layout, kept_by(job).on(before) + job.new_books.on(before))
  }

  sorted.layout == layout
    and sorted.is_on(after)
    and is_stable_sort(sorted.on(after.pages()), given)
}

// Whether an update's sorted list was in order, and each of its pages has been read once.
spec fn Call.has_read_sorted_list(self, after: Flash) -> Bool {
  :update(job) = @work else return true

  is_sorted(job.sorted.on(@flash.pages()))
    and kept_by(job).is_read_once(job.new_books, @flash, after)
}

spec fn Call.keeps_to(self, estimate: Cost, cost: Cost) -> Bool {
  is_within(cost, estimate, @work.books().on(@flash.pages()), @work.distinct_keys())
}

// Whether a cost is what the flash counted between two moments, at these prices. It's opaque, since
// its products slow the public calls' proofs, which get it from `run`.
pub spec fn is_exact(cost: Cost, before: Flash, after: Flash, prices: Prices) -> Bool {
  opaque

  cost.reads == after.reads - before.reads
    and cost.writes == after.writes - before.writes
    and cost.energy == cost.reads * prices.per_read + cost.writes * prices.per_write
}

// Whether the writes are no higher than estimated, and nor are the reads and the energy, unless
// `distinct_keys` understates the books' different keys.
pub spec fn is_within(cost: Cost, estimate: Cost, books: [Book], distinct_keys: Size) -> Bool {
  cost.writes <= estimate.writes
    and if key_count(books) <= distinct_keys {
      cost.reads <= estimate.reads and cost.energy <= estimate.energy
    }
}

// A call that's only estimated to write its result takes none. Any other may take as many as the
// books that it puts in order have.
pub spec fn most_temporary_pages(books: BookList, result_pages: Int, estimate: Cost?) -> Int {
  if estimate?.writes == result_pages { 0 } else { books.page_count() }
}

// Whether the earlier pages are all there, with the same bytes and wear, and the result's pages are
// the only others. A scan has written each of those once, and made no other write.
spec fn Call.has_only_added(self, report: Report, after: Flash) -> Bool {
  sorted = report.sorted
  @flash.pages().is_prefix_of(after.pages())
    and sorted.first_page == @flash.page_count()
    and after.page_count() == @flash.page_count() + sorted.page_count()
    and if report.plan is :scan {
      after.writes - @flash.writes == sorted.page_count()
        and every page in sorted.first_page..sorted.first_page + sorted.page_count() {
          after.pages().get(page)?.times_written == 1
        }
    }
}

// Whether the flash has as many pages as it had, and only those of `target` have changed, which
// begins the place. No page has changed that's outside the place, or in one of the job's lists.
spec fn Call.keeps_to_place(self, place: Place, target: BookList, after: Flash) -> Bool {
  after.page_count() == @flash.page_count()
    and target.first_page == place.first_page
    and target.is_only_change(@flash.pages(), after.pages())
    and every page in 0..@flash.page_count() {
      if @work.has_page(page) or not 0 <= page - place.first_page < place.page_count {
        after.pages()[page] == @flash.pages()[page]
      }
    }
}

// Whether the wear of each of the result's pages has counted on. A scan has written each of them
// once, and made no other write.
spec fn Call.has_rewritten(self, report: Report, after: Flash) -> Bool {
  (sorted, is_scan) = (report.sorted, report.plan is :scan)
  sorted.is_rewritten(@flash.pages(), after.pages(), is_once: is_scan)
    and if is_scan { after.writes - @flash.writes == sorted.page_count() }
}

// Whether writing `page` now can't put a book of the sorted list outside the result. Either the
// page is one of the result's, or nothing has been read yet but the new books and their runs.
spec fn Call.spares_sorted_books(self, now: Flash, page: Int) -> Bool {
  :update(job) = @work else return true
  kept = kept_by(job)
  if not kept.can_take(job.new_books) { return false }

  first_page = @place?.first_page else @flash.page_count()
  updated = BookList { ..kept.joined_with(job.new_books), first_page }
  updated.has_page(page) or leaves_unread(job.new_books, updated, @flash, now)
}

// The rest read the caller's own job. They don't use `sorting_of`, as the code does, since a slip
// there would then be in the promises too.

// The books that have to be put in order.
spec fn Work.books(self) -> BookList {
  match self {
    :sort(job) => job.books
    :update(job) => job.new_books
  }
}

spec fn Work.prices(self) -> Prices {
  match self {
    :sort(job) => job.prices
    :update(job) => job.prices
  }
}

spec fn Work.distinct_keys(self) -> Size {
  match self {
    :sort(job) => job.distinct_keys
    :update(job) => job.distinct_keys
  }
}

spec fn Work.has_page(self, page: Int) -> Bool {
  @books().has_page(page) or (self is :update(job) and job.sorted.has_page(page))
}

spec fn Work.pages_of_result(self) -> Int {
  kept_count = if self is :update(job) { job.sorted.count - job.removals.size } else { 0 }
  (kept_count + @books().count).ceil_div(@books().books_per_page())
}

spec fn Work.fits(self, memory_size: Size, plan: Plan) -> Bool {
  match self {
    :sort(job) => plan.fits(job.books, memory_size)
    :update(job) => can_run(job, memory_size, plan)
  }
}

spec fn Work.estimate(self, memory_size: Size, plan: Plan) -> Cost? {
  match self {
    :sort(job) => job.estimate(memory_size, plan)
    :update(job) => job.estimate(memory_size, plan)
  }
}

spec fn Work.cheapest(self, memory_size: Size) -> Quote? {
  match self {
    :sort(job) => job.cheapest(memory_size)
    :update(job) => job.cheapest(memory_size)
  }
}
