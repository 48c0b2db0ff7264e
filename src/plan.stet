// The plans, and the passes that each one makes in a given amount of memory.

must only panic explicitly

part proofs/plan

import ./books as lists { BookList }
import ./flash { Count, Flash, Positive }
import ./index { entry_size }
import ./kept { Kept, joined_after_sorting }
import ./key_counts { key_count }
import ./merge
import ./order { is_sorted_in_runs, is_stable_sort }
import ./output { OutOfOrder }
import ./runs
import ./scan

// Each pass at least halves the runs, so after this many the largest list has at most two left.
pub const max_ordinary_passes = 30

pub type OrdinaryPasses = Size where it <= max_ordinary_passes

// `scan` rereads regions of the list, and writes only the output. `merge` writes sorted runs, and
// merges them with a buffer for each. `mixed(n)` begins as `merge` does, but after n passes of
// merging it takes as many runs at once as it can remember keys for, and rereads their pages.
pub type Plan = scan | merge | mixed(OrdinaryPasses)

// A pass writes the whole list once. A scan has the pages of a region, and write_runs those of a
// run. Only an update uses in_memory, which is a single run with room beside it for an output page.
pub type Pass = scan(Positive) | write_runs(Positive) | merge(merge.Pass) | in_memory

pub fn Pass.run(
  self,
  edit flash: Flash,
  edit memory: [u8],
  source: BookList,
  target: BookList,
  kept: Kept,
) fails OutOfOrder {
  spec before = (old flash).pages()
  spec given = source.on(before)

  proved require kept.can_join(source, target, flash),
    @fits_beside(source, kept, memory.size),
    @suits(source)
  proved require if self is :merge(pass) {
    order.has_sorted_runs(given, pass.run_pages * source.books_per_page())
  }

  claim never allocates
  claim before Flash.write(device, page, _) { target.is_next_page(old flash, device, page) }
  claim before Flash.write(device, _, _) {
    if kept.sorted.count == 0 and self is :write_runs(_) | :merge(_) {
      source.is_read_alone(old flash, device)
    }
  }

  claim if fails OutOfOrder { position } { kept.has_stopped(position, target, old flash, flash) }
  claim if succeeds {
    kept.has_read(kept.sorted.page_count(), source, old flash, flash)
  }

  claim if succeeds { target.is_all_written(before, flash.pages()) }
  claim if succeeds and kept.sorted.count == 0 {
    is_sorted_in_runs(
      target.on(flash.pages()),
      given,
      @sorted_pages(source) * source.books_per_page(),
    )
  }

  claim if succeeds and @sorted_pages(source) >= source.page_count() {
    kept.is_joined(target.on(flash.pages()), before, given)
  }

  claim if succeeds { flash.writes == old flash.writes + target.page_count() }
  claim if succeeds { flash.reads >= old flash.reads + kept.sorted.page_count() }
  claim flash.reads - old flash.reads - kept.sorted.page_count()
    <= source.page_count() + @most_rereads(source, key_count(given))

  match self {
    :scan(region_pages) => scan.scan(edit flash, edit memory, source, target, kept, region_pages)
    :write_runs(run_pages) => runs.write_runs(edit flash, edit memory, source, target, run_pages)
    :merge(pass) => merge.merge(edit flash, edit memory, source, target, kept, pass)
    :in_memory => runs.sort_in_memory(edit flash, edit memory, source, target, kept)
  }
}

// The most pages that the pass reads again, if the list has this many different keys.
pub spec fn Pass.most_rereads(self, books: BookList, key_limit: Int) -> Int {
  require key_limit >= 0

  match self {
    :scan(region_pages) =>
      scan.most_rereads(books.count, books.books_per_page(), region_pages, key_limit)
    :write_runs(_) | :in_memory => 0
    :merge(pass) => pass.most_rereads(books.count, books.books_per_page(), key_limit)
  }
}

// The pages in each of the sorted runs that the pass writes.
pub spec fn Pass.sorted_pages(self, books: BookList) -> Int {
  match self {
    :scan(_) => books.page_count()
    :write_runs(run_pages) => run_pages
    :merge(pass) => pass.fan_in * pass.run_pages
    :in_memory => max(books.page_count(), 1)
  }
}

// Whether the list is long enough for the pass.
pub spec fn Pass.suits(self, books: BookList) -> Bool {
  match self {
    :scan(pages) | :write_runs(pages) => pages <= books.page_count()
    :merge(pass) => pass.suits(books)
    :in_memory => true
  }
}

// Whether each pass suits the list, and each merge takes the runs that the pass before it wrote.
pub spec fn can_follow(passes: [Pass], books: BookList) -> Bool {
  passes.size <= max_ordinary_passes + 3 and every number, pass in passes {
    pass.suits(books) and match pass {
      :scan(_) | :in_memory => passes.size == 1
      :write_runs(_) => number == 0
      :merge(merging) => number > 0 and merging.run_pages == passes[number - 1].sorted_pages(books)
    }
  }
}

// Whether the passes fit in the memory, and end with the whole list in one run.
pub spec fn is_schedule(passes: [Pass], books: BookList, memory_size: Size) -> Bool {
  can_follow(passes, books)
    and (every pass in passes { pass.fits(books, memory_size) })
    and if passes.last() is some(last) {
      last.sorted_pages(books) >= books.page_count()
    } else {
      books.count == 0
    }
}

// The same, where the last pass also puts the kept books in its output.
pub spec fn is_update_schedule(
  passes: [Pass],
  books: BookList,
  kept: Kept,
  memory_size: Size,
) -> Bool {
  is_schedule(passes, books, memory_size)
    and if passes.last() is some(last) {
      last.fits_beside(books, kept, memory_size)
    } else {
      kept.sorted.count == 0
    }
}

// Returns the plan's passes, or none if it doesn't fit in the memory.
pub fn schedule(books: BookList, memory_size: Size, plan: Plan) -> List<Pass>? {
  claim (result is not none) == plan.fits(books, memory_size)
  claim if result is some(passes) { is_schedule(passes, books, memory_size) }
  claim if result is some(passes) { passes.size <= max_ordinary_passes + 2 }
  claim if result is some(passes) {
    every number, pass in passes {
      (pass is :scan(_)) == (plan is :scan)
        and pass is not :in_memory
        and pass.fills(
          books,
          memory_size,
          may_reread: plan is :mixed(ordinary) and number > ordinary,
        )
    }
  }

  if books.count == 0 { return [] }

  match plan {
    :scan => [:scan(try smallest_region(books, memory_size))]
    :merge => merge_schedule(books, memory_size, none)
    :mixed(ordinary_passes) => merge_schedule(books, memory_size, ordinary_passes)
  }
}

// Whether the memory has room for all of a pass's buffers and its index.
pub spec fn Pass.fits(self, books: BookList, memory_size: Size) -> Bool {
  page = books.buffer_size()
  key = books.layout.key_size
  match self {
    :scan(region_pages) => {
      2 * page + key + books.page_count().ceil_div(region_pages) * (key + 4) <= memory_size
    }
    :write_runs(run_pages) => min(run_pages * page, books.byte_count()) <= memory_size
    :merge(pass) => (pass.buffers + 1) * page + pass.fan_in * (key + 4) <= memory_size
    :in_memory => books.byte_count() + page <= memory_size
  }
}

// Whether the pass can put the kept books in its output, and has room to.
pub spec fn Pass.fits_beside(self, books: BookList, kept: Kept, memory_size: Size) -> Bool {
  (kept.sorted.count == 0 or self is not :write_runs(_))
    and kept.memory_needed() <= memory_size
    and @fits(books, memory_size - kept.memory_needed())
}

// Whether no smaller region, longer run or wider merge would fit, nor another buffer. A merge that
// may not reread has a buffer for each run.
pub spec fn Pass.fills(self, books: BookList, memory_size: Size, may_reread: Bool) -> Bool {
  if not @suits(books) { return false }

  match self {
    :in_memory => true
    :scan(pages) => pages == 1 or not Pass.scan(pages - 1).fits(books, memory_size)
    :write_runs(pages) =>
      pages == books.page_count() or not Pass.write_runs(pages + 1).fits(books, memory_size)
    :merge(pass) => {
      wider = merge.Pass {
        ..pass,
        fan_in: pass.fan_in + 1,
        buffers: if may_reread { 1 } else { pass.fan_in + 1 },
      }

      roomier = merge.Pass { ..pass, buffers: pass.buffers + 1 }
      (@sorted_pages(books) >= books.page_count() or not Pass.merge(wider).fits(books, memory_size))
        and (pass.buffers == pass.fan_in
          or (may_reread and not Pass.merge(roomier).fits(books, memory_size)))
    }
  }
}

// Whether the memory has room for the smallest passes that the plan could make: a scan of one
// region, a single run, or merges of two runs. Only `mixed(0)` may share a buffer from the start.
pub spec fn Plan.fits(self, books: BookList, memory_size: Size) -> Bool {
  if books.count == 0 { return true }
  if self is :scan {
    return Pass.scan(books.page_count()).fits(books, memory_size)
  }

  narrowest = merge.Pass { run_pages: 1, fan_in: 2, buffers: if self is :mixed(0) { 1 } else { 2 } }
  books.byte_count() <= memory_size or Pass.merge(narrowest).fits(books, memory_size)
}

pub spec fn any_plan_fits(books: BookList, memory_size: Size) -> Bool {
  any plan: Plan { plan.fits(books, memory_size) }
}

// The smallest memory that the plan fits in.
pub fn Plan.least_memory(self, books: BookList) -> Count {
  claim every size: Size { @fits(books, size) == (size >= result) }

  if books.count == 0 { return 0 }

  match self {
    :scan => Int(scan.memory_needed(books, regions: 1))
    :mixed(0) => least_to_merge(books, buffers: 1)
    :merge | :mixed(_) => least_to_merge(books, buffers: 2)
  }
}

// It takes room to merge two runs, unless the whole list is smaller than that.
fn least_to_merge(books: BookList, buffers: Size) -> Int {
  require buffers <= 2

  Int(min(books.byte_count(), merge.memory_needed(books, fan_in: 2, buffers: buffers)))
}

fn merge_schedule(books: BookList, memory_size: Size, ordinary_passes: Int?) -> List<Pass>? {
  spec least_buffers = if ordinary_passes == 0 { 1 } else { 2 }

  proved require books.count > 0, (ordinary_passes else 0) >= 0
  claim (result is not none)
    == (books.byte_count() <= memory_size
      or merge.memory_needed(books, 2, least_buffers) <= memory_size)
  claim if result is some(passes) { is_schedule(passes, books, memory_size) }
  claim if result is some(passes) { passes.size <= max_ordinary_passes + 2 }
  claim if result is some(passes) { are_merges(passes, books, memory_size, ordinary_passes) }

  var run_pages = try longest_run(books, memory_size)
  var passes: List<Pass> = [:write_runs(run_pages)]
  while run_pages < books.page_count() {
    invariant 1 <= passes.size <= max_ordinary_passes + 2 and 1 << (passes.size - 1) <= run_pages
    invariant can_follow(passes, books) and passes[0] is :write_runs(_)
    invariant passes[passes.size - 1].sorted_pages(books) == run_pages
    invariant if passes.size == 1 {
      (run_pages >= books.page_count()) == (books.byte_count() <= memory_size)
    } else {
      merge.memory_needed(books, 2, least_buffers) <= memory_size
    }

    may_reread = ordinary_passes is some(limit) and passes.size > limit
    pass = try widest_merge(books, memory_size, run_pages, may_reread)
    passes.push(:merge(pass))
    run_pages *= pass.fan_in
  }

  passes
}

spec fn are_merges(
  passes: [Pass],
  books: BookList,
  memory_size: Size,
  ordinary_passes: Int?,
) -> Bool {
  every number, pass in passes {
    pass is :write_runs(_) | :merge(_)
      and pass.fills(
        books,
        memory_size,
        may_reread: ordinary_passes is some(limit) and number > limit,
      )
  }
}

fn smallest_region(books: BookList, memory_size: Size) -> Positive? {
  proved require books.count > 0
  claim (result is not none) == Plan.scan.fits(books, memory_size)
  claim if result is some(pages) {
    Pass.scan(pages).fits(books, memory_size) and Pass.scan(pages).fills(books, memory_size, false)
  }

  regions = (memory_size - Int(scan.memory_needed(books, 0))) / entry_size(books.layout.key_size)
  if regions < 1 { return none }
  books.page_count().ceil_div(regions)
}

fn longest_run(books: BookList, memory_size: Size) -> Positive? {
  proved require books.count > 0
  claim (result is not none) == (min(books.byte_count(), books.buffer_size()) <= memory_size)
  claim if result is some(pages) {
    Pass.write_runs(pages).fits(books, memory_size)
      and Pass.write_runs(pages).fills(books, memory_size, false)
      and (pages == books.page_count()) == (books.byte_count() <= memory_size)
  }

  if books.byte_count() <= memory_size { return books.page_count() }
  Positive.of(memory_size / books.buffer_size())
}

fn widest_merge(
  books: BookList,
  memory_size: Size,
  run_pages: Positive,
  may_reread: Bool,
) -> merge.Pass? {
  proved require run_pages < books.page_count()
  claim (result is not none)
    == (merge.memory_needed(books, 2, if may_reread { 1 } else { 2 }) <= memory_size)
  claim if result is some(pass) {
    Pass.merge(pass).fits(books, memory_size)
      and Pass.merge(pass).fills(books, memory_size, may_reread)
  }

  claim if result is some(pass) {
    pass.run_pages == run_pages and 2 * run_pages <= pass.fan_in * run_pages
  }

  buffer_size = books.buffer_size()
  entry = entry_size(books.layout.key_size)
  room = memory_size - buffer_size  // One page is for the output.
  most_runs = if may_reread { (room - buffer_size) / entry } else { room / (buffer_size + entry) }
  fan_in = min(most_runs, books.page_count().ceil_div(run_pages))
  if fan_in < 2 { return none }

  // Whatever the index leaves goes to buffers, since each one saves rereading a run.
  merge.Pass { run_pages, fan_in, buffers: min(fan_in, (room - fan_in * entry) / buffer_size) }
}

// Every pass reads each page once, besides what it rereads.
pub spec fn most_reads(passes: [Pass], books: BookList, key_limit: Int) -> Int {
  require key_limit >= 0

  passes.size * books.page_count() + passes.sum(pass => pass.most_rereads(books, key_limit))
}

// The pages that the passes add for their runs.
pub spec fn scratch_pages(passes: [Pass], books: BookList) -> Int {
  if passes.size <= 1 { 0 } else { books.page_count() }
}

// Whether the list's pages are the only new ones, and `page` is the next of them in order.
pub spec fn is_next_new_page(list: BookList, start: Flash, now: Flash, page: Int) -> Bool {
  now.page_count() == start.page_count() + list.page_count()
    and page == start.page_count() + now.writes - start.writes
}

// Makes the passes, and returns the sorted list, with the kept books in it. That's on new pages,
// and no others are left behind.
pub fn carry_out(
  edit flash: Flash,
  edit memory: [u8],
  books: BookList,
  kept: Kept,
  passes: [Pass],
) -> BookList fails OutOfOrder {
  spec before = (old flash).pages()
  spec given = books.on(before)

  proved require books.is_on(flash), kept.sorted.is_on(flash), kept.can_take(books)
  proved require is_update_schedule(passes, books, kept, memory.size)
  claim if fails OutOfOrder { position } {
    order.is_first_out_of_order(kept.sorted.on(before), position) and flash.pages() == before
  }

  claim flash.reads >= old flash.reads and flash.writes >= old flash.writes
  claim if succeeds {
    result == BookList { ..kept.joined_with(books), first_page: (old flash).page_count() }
  }

  claim if succeeds {
    before.is_prefix_of(flash.pages()) and flash.page_count() == before.size + result.page_count()
  }

  claim if succeeds { kept.is_joined(result.on(flash.pages()), before, given) }
  claim if fails {
    flash.writes
      <= old flash.writes
        + (passes.size - 1) * books.page_count()
        + kept.joined_with(books).page_count()
  }

  claim if succeeds {
    flash.writes == old flash.writes + (passes.size - 1) * books.page_count() + result.page_count()
  }

  claim flash.reads - old flash.reads - kept.sorted.page_count()
    <= most_reads(passes, books, key_count(given))

  claim if succeeds { kept.is_read_once(books, old flash, flash) }
  claim if succeeds and passes.size <= 1 {
    every page in flash.pages()[before.size..] { page.times_written == 1 }
  }

  claim before Flash.add_pages(device, count) {
    device.page_count() + count
      <= before.size + kept.joined_with(books).page_count() + scratch_pages(passes, books)
  }

  claim before Flash.write(device, page, _) {
    page >= before.size
      and if passes.size <= 1 {
        is_next_new_page(kept.joined_with(books), old flash, device, page)
      }
  }

  claim before Flash.write(device, page, _) {
    target = BookList { ..kept.joined_with(books), first_page: before.size }
    target.has_page(page) or leaves_unread(books, target, old flash, device)
  }

  sorted = kept.joined_with(books).on_new_pages(edit flash)

  // Adding pages leaves both lists as they were.
  proof lists.all_pages_same(books, before, flash.pages())
  proof lists.all_pages_same(kept.sorted, before, flash.pages())
  carry_out_into(edit flash, edit memory, books, sorted, kept, passes) catch e {
    flash.keep_pages(sorted.first_page)
    fail e
  }

  sorted
}

// Makes the passes, and leaves the sorted list, with the kept books in it, on the pages of
// `target`. Any pages that it adds are given back.
pub fn carry_out_into(
  edit flash: Flash,
  edit memory: [u8],
  books: BookList,
  target: BookList,
  kept: Kept,
  passes: [Pass],
) fails OutOfOrder {
  spec before = (old flash).pages()
  spec given = books.on(before)

  proved require kept.can_join(books, target, flash)
  proved require is_update_schedule(passes, books, kept, memory.size)
  claim if fails OutOfOrder { position } {
    order.is_first_out_of_order(kept.sorted.on(before), position)
  }

  claim flash.reads >= old flash.reads and flash.writes >= old flash.writes
  claim flash.page_count() == before.size and target.is_only_change(before, flash.pages())
  claim if succeeds { kept.is_joined(target.on(flash.pages()), before, given) }
  claim if fails {
    flash.writes <= old flash.writes + (passes.size - 1) * books.page_count() + target.page_count()
  }

  claim if succeeds {
    flash.writes == old flash.writes + (passes.size - 1) * books.page_count() + target.page_count()
  }

  claim flash.reads - old flash.reads - kept.sorted.page_count()
    <= most_reads(passes, books, key_count(given))

  claim if succeeds { kept.is_read_once(books, old flash, flash) }
  claim if succeeds {
    target.is_rewritten(before, flash.pages(), is_once: passes.size <= 1)
  }

  claim before Flash.add_pages(device, count) {
    device.page_count() + count <= before.size + scratch_pages(passes, books)
  }

  claim before Flash.write(device, page, _) {
    if passes.size <= 1 { target.is_next_page(old flash, device, page) }
  }

  claim before Flash.write(device, page, _) {
    target.has_page(page)
      or (page >= before.size and leaves_unread(books, target, old flash, device))
  }

  last = passes.last() else return
  pages_to_keep = flash.page_count()

  spare = BookList { ..books, first_page: target.first_page }
  proof lists.fewer_books_fewer_pages(spare, target)
  source = prepare_runs(edit flash, edit memory, books, spare, passes)
  spec prepared = flash.pages()
  proof lists.changed_apart(spare, before, prepared, kept.sorted)
  proof {
    runs = source.on(prepared)
    order.has_every_book_once(runs, given)
    key_counts.fewer_keys(runs, given, -1)
    more_keys_more_rereads(last, books, key_count(runs), key_count(given))
  }

  last.run(edit flash, edit memory, source, target, kept) catch e {
    flash.keep_pages(pages_to_keep)
    fail e
  }

  spec with_scratch = flash.pages()
  proof {
    runs = source.on(prepared)
    lists.all_written(target, prepared, with_scratch, target.on(with_scratch))
    joined_after_sorting(kept, target.on(with_scratch), prepared, runs, given)
  }

  flash.keep_pages(pages_to_keep)
  proof lists.all_pages_same(target, flash.pages(), with_scratch)
}

// Makes all but the last pass, and returns the list for that to read. They write by turns to
// `spare` and to new pages, and end on those, so that the last pass can write over `spare`.
fn prepare_runs(
  edit flash: Flash,
  edit memory: [u8],
  books: BookList,
  spare: BookList,
  passes: [Pass],
) -> BookList {
  spec before = (old flash).pages()
  spec given = books.on(before)
  spec earlier = passes[..passes.size - 1]

  proved require passes.size >= 1, is_schedule(passes, books, memory.size)
  proved require books.can_pass_to(spare, flash), spare.count == books.count
  claim if passes.size == 1 { result == books and identical(flash, old flash) }
  claim if passes.size > 1 {
    result == BookList { ..books, first_page: (old flash).page_count() }
  }

  claim result.is_on(flash) and flash.page_count() >= before.size
  claim spare.is_only_change(before, flash.pages())
  claim is_sorted_in_runs(result.on(flash.pages()), given, run_size_after(earlier, books))
  claim flash.writes == old flash.writes + earlier.size * books.page_count()
  claim 0 <= flash.reads - old flash.reads <= most_reads(earlier, books, key_count(given))
  claim leaves_unread(books, spare, old flash, flash)
  claim before Flash.write(_, page, _) {
    passes.size > 1 and (spare.has_page(page) or page >= before.size)
  }

  claim before Flash.write(device, _, _) { leaves_unread(books, spare, old flash, device) }

  if passes.size == 1 { return books }

  scratch = books.on_new_pages(edit flash)
  var source = books
  spec blank = flash.pages()
  proof lists.all_pages_same(books, before, blank)
  for number, pass in passes[..passes.size - 1] {
    invariant source
      == if number == 0 { books } else if (passes.size - number) % 2 == 0 { spare } else { scratch }

    // Of the pages that the flash had, only the spare ones have been written.
    invariant flash.page_count() == blank.size and spare.is_only_change(before, flash.pages())
    invariant is_sorted_in_runs(
      source.on(flash.pages()),
      given,
      run_size_after(passes[..number], books),
    )
    invariant leaves_unread(books, spare, old flash, flash)
    invariant flash.writes == old flash.writes + number * books.page_count()
    invariant 0
      <= flash.reads - old flash.reads
      <= most_reads(passes[..number], books, key_count(given))

    spec so_far = flash.pages()
    target = if (passes.size - number) % 2 == 1 { spare } else { scratch }
    pass.run(edit flash, edit memory, source, target, Kept.nothing(books)) catch _ { never }
    proof lists.all_written(target, so_far, flash.pages(), target.on(flash.pages()))
    proof order.ties_kept_in_turn(target.on(flash.pages()), source.on(so_far), given)
    proof order.has_every_book_once(source.on(so_far), given)
    proof key_counts.fewer_keys(source.on(so_far), given, -1)
    proof more_keys_more_rereads(pass, books, key_count(source.on(so_far)), key_count(given))
    prove passes[..number + 1] == passes[..number] + [pass]
    source = target
  }

  source
}

// Whether none of the earlier pages has been read, but for those of these two lists.
pub spec fn leaves_unread(books: BookList, target: BookList, before: Flash, after: Flash) -> Bool {
  every page in 0..before.page_count() {
    books.has_page(page)
      or target.has_page(page)
      or after.times_read(page) == before.times_read(page)
  }
}

// The books in each of the sorted runs that these passes leave.
spec fn run_size_after(passes: [Pass], books: BookList) -> Int {
  if passes.last() is some(last) { last.sorted_pages(books) * books.books_per_page() } else { 1 }
}
