// What plans and passes are, and the memory that they take. schedule.stet chooses a plan's passes,
// and carry_out.stet makes them.
//
// The spec functions here are what those two are proved against, so they don't share their code.

must only panic explicitly

part proofs/plan

import ./books { BookList }
import ./flash { Count, Positive }
import ./kept { Kept }
import ./merge { MergePass }
import ./scan

// Each pass at least halves the runs, so after this many the largest list has at most two left.
pub const max_ordinary_passes = 30

pub type OrdinaryPasses = Size where it <= max_ordinary_passes

// `scan` rereads regions of the list, and writes only the output. `merge` writes sorted runs, and
// merges them with a buffer for each. `mixed(n)` begins as `merge` does, but after n passes of
// merging it takes as many runs at once as it can remember keys for, and rereads their pages.
pub type Plan = scan | merge | mixed(OrdinaryPasses)

// A pass writes the whole list once. A scan has the pages of a region, and write_runs those of a
// run. Only an update uses in_memory, which is a single run with room beside it for an output page.
pub type Pass = scan(Positive) | write_runs(Positive) | merge(MergePass) | in_memory

// The most pages that the pass reads again, if the list has this many different keys.
pub spec fn Pass.most_rereads(self, books: BookList, key_limit: Int) -> Int {
  require key_limit >= 0

  match self {
    :scan(region_pages) =>
      scan.most_rereads(books.count, books.books_per_page(), region_pages, key_limit)
    :write_runs(_) | :in_memory => 0
    :merge(pass) => pass.most_rereads(books.count, books.books_per_page(), key_limit)
  }
}

// The pages in each of the sorted runs that the pass writes.
pub spec fn Pass.sorted_pages(self, books: BookList) -> Int {
  match self {
    :scan(_) => books.page_count()
    :write_runs(run_pages) => run_pages
    :merge(pass) => pass.fan_in * pass.run_pages
    :in_memory => max(books.page_count(), 1)
  }
}

// Whether the list is long enough for the pass.
pub spec fn Pass.suits(self, books: BookList) -> Bool {
  match self {
    :scan(pages) | :write_runs(pages) => pages <= books.page_count()
    :merge(pass) => pass.suits(books)
    :in_memory => true
  }
}

// Whether each pass suits the list, and each merge takes the runs that the pass before it wrote.
pub spec fn can_follow(passes: [Pass], books: BookList) -> Bool {
  passes.size <= max_ordinary_passes + 3 and every number, pass in passes {
    pass.suits(books) and match pass {
      :scan(_) | :in_memory => passes.size == 1
      :write_runs(_) => number == 0
      :merge(merging) => number > 0 and merging.run_pages == passes[number - 1].sorted_pages(books)
    }
  }
}

// Whether the passes fit in the memory, and end with the whole list in one run.
pub spec fn is_schedule(passes: [Pass], books: BookList, memory_size: Size) -> Bool {
  can_follow(passes, books)
    and (every pass in passes { pass.fits(books, memory_size) })
    and if passes.last() is some(last) {
      last.sorted_pages(books) >= books.page_count()
    } else {
      books.count == 0
    }
}

// The same, where the last pass also puts the kept books in its output.
pub spec fn is_update_schedule(
  passes: [Pass],
  books: BookList,
  kept: Kept,
  memory_size: Size,
) -> Bool {
  is_schedule(passes, books, memory_size)
    and if passes.last() is some(last) {
      last.fits_beside(books, kept, memory_size)
    } else {
      kept.sorted.count == 0
    }
}

// Whether the memory has room for all of a pass's buffers and its index.
pub spec fn Pass.fits(self, books: BookList, memory_size: Size) -> Bool {
  page = books.buffer_size()
  key = books.layout.key_size
  match self {
    :scan(region_pages) => {
      2 * page + key + books.page_count().ceil_div(region_pages) * (key + 4) <= memory_size
    }
    :write_runs(run_pages) => min(run_pages * page, books.byte_count()) <= memory_size
    :merge(pass) => (pass.buffers + 1) * page + pass.fan_in * (key + 4) <= memory_size
    :in_memory => books.byte_count() + page <= memory_size
  }
}

// Whether the pass can put the kept books in its output, and has room to.
pub spec fn Pass.fits_beside(self, books: BookList, kept: Kept, memory_size: Size) -> Bool {
  (kept.sorted.count == 0 or self is not :write_runs(_))
    and kept.memory_needed() <= memory_size
    and @fits(books, memory_size - kept.memory_needed())
}

// Whether no smaller region, longer run or wider merge would fit, nor another buffer. A merge that
// may not reread has a buffer for each run.
pub spec fn Pass.fills(self, books: BookList, memory_size: Size, may_reread: Bool) -> Bool {
  if not @suits(books) { return false }

  match self {
    :in_memory => true
    :scan(pages) => pages == 1 or not Pass.scan(pages - 1).fits(books, memory_size)
    :write_runs(pages) =>
      pages == books.page_count() or not Pass.write_runs(pages + 1).fits(books, memory_size)
    :merge(pass) => {
      wider = MergePass {
        ..pass,
        fan_in: pass.fan_in + 1,
        buffers: if may_reread { 1 } else { pass.fan_in + 1 },
      }

      roomier = MergePass { ..pass, buffers: pass.buffers + 1 }
      (@sorted_pages(books) >= books.page_count() or not Pass.merge(wider).fits(books, memory_size))
        and (pass.buffers == pass.fan_in
          or (may_reread and not Pass.merge(roomier).fits(books, memory_size)))
    }
  }
}

// Whether the plan lets its pass with this number reread. Pass 0 writes the runs.
pub spec fn allows_rereads(plan: Plan, number: Int) -> Bool {
  plan is :mixed(ordinary) and number > ordinary
}

// Whether the memory has room for the smallest passes that the plan could make: a scan of one
// region, a single run, or merges of two runs. Only `mixed(0)` may share a buffer from the start.
pub spec fn Plan.fits(self, books: BookList, memory_size: Size) -> Bool {
  if books.count == 0 { return true }
  if self is :scan {
    return Pass.scan(books.page_count()).fits(books, memory_size)
  }

  narrowest = MergePass { run_pages: 1, fan_in: 2, buffers: if self is :mixed(0) { 1 } else { 2 } }

  books.byte_count() <= memory_size or Pass.merge(narrowest).fits(books, memory_size)
}

pub spec fn any_plan_fits(books: BookList, memory_size: Size) -> Bool {
  any plan: Plan { plan.fits(books, memory_size) }
}

// The smallest memory that the plan fits in.
pub fn Plan.least_memory(self, books: BookList) -> Count {
  claim every size: Size { @fits(books, size) == (size >= result) }

  if books.count == 0 { return 0 }

  match self {
    :scan => Int(scan.memory_needed(books, regions: 1))
    :mixed(0) => least_to_merge(books, buffers: 1)
    :merge | :mixed(_) => least_to_merge(books, buffers: 2)
  }
}

// It takes room to merge two runs, unless the whole list is smaller than that.
fn least_to_merge(books: BookList, buffers: Size) -> Int {
  require buffers <= 2

  Int(min(books.byte_count(), merge.memory_needed(books, fan_in: 2, buffers: buffers)))
}

// Every pass reads each page once, besides what it rereads.
pub spec fn most_reads(passes: [Pass], books: BookList, key_limit: Int) -> Int {
  require key_limit >= 0

  passes.size * books.page_count() + passes.sum(pass => pass.most_rereads(books, key_limit))
}
