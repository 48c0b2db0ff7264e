// Chooses the passes that a plan makes of a list, in a given amount of memory.

must only panic explicitly

import ./books { BookList }
import ./flash { Positive }
import ./index { entry_size }
import ./merge { MergePass }
import ./plan { Pass, Plan, allows_rereads, can_follow, is_schedule, max_ordinary_passes }
import ./scan

// Returns the plan's passes, or none if it doesn't fit in the memory.
pub fn schedule(books: BookList, memory_size: Size, plan: Plan) -> List<Pass>? {
  claim (result is not none) == plan.fits(books, memory_size)
  claim if result is some(passes) { is_schedule(passes, books, memory_size) }
  claim if result is some(passes) { passes.size <= max_ordinary_passes + 2 }
  claim if result is some(passes) {
    every number, pass in passes {
      (pass is :scan(_)) == (plan is :scan)
        and pass is not :in_memory
        and pass.fills(books, memory_size, allows_rereads(plan, number))
    }
  }

  if books.count == 0 { return [] }

  match plan {
    :scan => [:scan(try smallest_region(books, memory_size))]
    :merge | :mixed(_) => merge_schedule(books, memory_size, plan)
  }
}

fn merge_schedule(books: BookList, memory_size: Size, plan: Plan) -> List<Pass>? {
  spec least_buffers = if plan is :mixed(0) { 1 } else { 2 }

  proved require books.count > 0
  claim (result is not none)
    == (books.byte_count() <= memory_size
      or merge.memory_needed(books, 2, least_buffers) <= memory_size)
  claim if result is some(passes) { is_schedule(passes, books, memory_size) }
  claim if result is some(passes) { passes.size <= max_ordinary_passes + 2 }
  claim if result is some(passes) { are_merges(passes, books, memory_size, plan) }

  var run_pages = try longest_run(books, memory_size)
  var passes: List<Pass> = [:write_runs(run_pages)]
  while run_pages < books.page_count() {
    invariant 1 <= passes.size <= max_ordinary_passes + 2 and 1 << (passes.size - 1) <= run_pages
    invariant can_follow(passes, books) and passes[0] is :write_runs(_)
    invariant passes[passes.size - 1].sorted_pages(books) == run_pages
    invariant if passes.size == 1 {
      (run_pages >= books.page_count()) == (books.byte_count() <= memory_size)
    } else {
      merge.memory_needed(books, 2, least_buffers) <= memory_size
    }

    pass = try widest_merge(books, memory_size, run_pages, may_reread_after(passes, plan))
    passes.push(:merge(pass))
    run_pages *= pass.fan_in
  }

  passes
}

// Whether the merge that follows these passes may reread. They begin by writing the runs, and the
// rest are merges, of which a mixture's first few are ordinary.
//
// This and `merge_of` are inline, since choosing a plan runs them for every pass of 32 schedules.
pub inline fn may_reread_after(passes: [Pass], plan: Plan) -> Bool {
  plan is :mixed(ordinary_passes) and passes.size - 1 >= ordinary_passes
}

spec fn are_merges(passes: [Pass], books: BookList, memory_size: Size, plan: Plan) -> Bool {
  every number, pass in passes {
    pass is :write_runs(_) | :merge(_)
      and pass.fills(books, memory_size, allows_rereads(plan, number))
  }
}

fn smallest_region(books: BookList, memory_size: Size) -> Positive? {
  proved require books.count > 0
  claim (result is not none) == Plan.scan.fits(books, memory_size)
  claim if result is some(pages) {
    Pass.scan(pages).fits(books, memory_size) and Pass.scan(pages).fills(books, memory_size, false)
  }

  regions = (memory_size - Int(scan.memory_needed(books, 0))) / entry_size(books.layout.key_size)
  if regions < 1 { return none }
  books.page_count().ceil_div(regions)
}

fn longest_run(books: BookList, memory_size: Size) -> Positive? {
  proved require books.count > 0
  claim (result is not none) == (min(books.byte_count(), books.buffer_size()) <= memory_size)
  claim if result is some(pages) {
    Pass.write_runs(pages).fits(books, memory_size)
      and Pass.write_runs(pages).fills(books, memory_size, false)
      and (pages == books.page_count()) == (books.byte_count() <= memory_size)
  }

  if books.byte_count() <= memory_size { return books.page_count() }
  Positive.of(memory_size / books.buffer_size())
}

fn widest_merge(
  books: BookList,
  memory_size: Size,
  run_pages: Positive,
  may_reread: Bool,
) -> MergePass? {
  proved require run_pages < books.page_count()
  claim (result is not none)
    == (merge.memory_needed(books, 2, if may_reread { 1 } else { 2 }) <= memory_size)
  claim if result is some(pass) {
    Pass.merge(pass).fits(books, memory_size)
      and Pass.merge(pass).fills(books, memory_size, may_reread)
  }

  claim if result is some(pass) {
    pass.run_pages == run_pages and 2 * run_pages <= pass.fan_in * run_pages
  }

  buffer_size = books.buffer_size()
  entry = entry_size(books.layout.key_size)
  room = memory_size - buffer_size  // One page is for the output.
  most_runs = if may_reread { (room - buffer_size) / entry } else { room / (buffer_size + entry) }
  fan_in = min(most_runs, books.page_count().ceil_div(run_pages))
  if fan_in < 2 { return none }
  merge_of(books, memory_size, run_pages, fan_in)
}

// A merge of this many runs. Whatever its index and its output page leave of the memory goes to
// buffers, since each one saves rereading a run.
pub inline fn merge_of(
  books: BookList,
  memory_size: Size,
  run_pages: Positive,
  fan_in: Positive,
) -> MergePass {
  proved require merge.memory_needed(books, fan_in, 1) <= memory_size

  room = memory_size - books.buffer_size() - fan_in * entry_size(books.layout.key_size)
  MergePass { run_pages, fan_in, buffers: min(fan_in, room / books.buffer_size()) }
}
