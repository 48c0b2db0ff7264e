// The passes of an update. They're those of a sort of the new books, but the last one also reads
// the sorted list, and so has less memory for its own work.

must only panic explicitly

import ./books { BookList }
import ./flash { Count, Positive }
import ./kept { Kept }
import ./merge { MergePass }
import ./plan { Pass, Plan, allows_rereads, is_update_schedule }
import ./schedule as sorting { may_reread_after, merge_of }

// Returns the plan's passes, or none if it doesn't fit in the memory.
pub fn schedule(books: BookList, kept: Kept, memory_size: Size, plan: Plan) -> List<Pass>? {
  claim (result is not none) == fits(plan, books, kept, memory_size)
  claim if result is some(passes) { is_update_schedule(passes, books, kept, memory_size) }
  claim if result is some(passes) and plan is :scan { passes.size <= 1 }
  claim if kept.sorted.count == 0 { result == sorting.schedule(books, memory_size, plan) }
  claim if result is some(passes) { fill_memory(passes, books, kept, memory_size, plan) }

  if kept.sorted.count == 0 { return sorting.schedule(books, memory_size, plan) }

  last_room = try Size.of(memory_size - kept.memory_needed())
  if plan is :scan and books.count > 0 { return sorting.schedule(books, last_room, plan) }
  if books.byte_count() + books.buffer_size() <= last_room { return [:in_memory] }

  // The sort's passes are only made until the last one can take all the runs that are left.
  passes = try sorting.schedule(books, memory_size, plan)
  for number, pass in passes {
    invariant number < passes.size or merge.memory_needed(books, 1, 1) > last_room

    may_reread = may_reread_after(passes[..number + 1], plan)
    if last_merge(books, last_room, run_pages_after(pass, books), may_reread) is some(last) {
      return passes[..number + 1] + [Pass.merge(last)]
    }
  }

  none
}

// Whether each pass makes use of all the memory that it has.
pub spec fn fill_memory(
  passes: [Pass],
  books: BookList,
  kept: Kept,
  memory_size: Size,
  plan: Plan,
) -> Bool {
  every number, pass in passes {
    room = memory_size - if number == passes.size - 1 { kept.memory_needed() } else { 0 }
    room >= 0 and pass.fills(books, room, allows_rereads(plan, number))
  }
}

spec fn is_last_merge(
  pass: MergePass,
  books: BookList,
  memory_size: Size,
  may_reread: Bool,
) -> Bool {
  pass.suits(books)
    and pass.fan_in * pass.run_pages >= books.page_count()
    and Pass.merge(pass).fits(books, memory_size)
    and Pass.merge(pass).fills(books, memory_size, may_reread)
}

fn run_pages_after(pass: Pass, books: BookList) -> Positive {
  proved require pass.suits(books), pass is :write_runs(_) | :merge(_)
  claim result == pass.sorted_pages(books) and result < 2 * books.page_count()

  match pass {
    :write_runs(run_pages) => run_pages
    :merge(merging) => merging.fan_in * merging.run_pages
    :scan(_) | :in_memory => never
  }
}

// Returns a merge of all the runs, if it fits.
fn last_merge(
  books: BookList,
  memory_size: Size,
  run_pages: Positive,
  may_reread: Bool,
) -> MergePass? {
  spec fits_one_run = merge.memory_needed(books, 1, 1) <= memory_size

  proved require run_pages < 2 * books.page_count()
  claim if result is some(pass) { fits_one_run and pass.run_pages == run_pages }
  claim if result is some(pass) { is_last_merge(pass, books, memory_size, may_reread) }
  claim if run_pages >= books.page_count() and fits_one_run { result is not none }

  fan_in = books.page_count().ceil_div(run_pages)
  if merge.memory_needed(books, fan_in, if may_reread { 1 } else { fan_in }) > memory_size {
    return none
  }

  merge_of(books, memory_size, run_pages, fan_in)
}

// Whether the memory has room for the smallest passes that the plan could make. Beside the sorted
// list's page and key, that's a scan of one region, all the new books, or a merge of the one run
// that sorting them leaves.
pub spec fn fits(plan: Plan, books: BookList, kept: Kept, memory_size: Size) -> Bool {
  if kept.sorted.count == 0 { return plan.fits(books, memory_size) }
  if plan is :scan and books.count > 0 {
    return Pass.scan(books.page_count()).fits_beside(books, kept, memory_size)
  }

  one_run = MergePass { run_pages: 1, fan_in: 1, buffers: 1 }
  Pass.in_memory.fits_beside(books, kept, memory_size)
    or (plan.fits(books, memory_size) and Pass.merge(one_run).fits_beside(books, kept, memory_size))
}

// The smallest memory that the plan fits in.
pub fn least_memory(plan: Plan, books: BookList, kept: Kept) -> Count {
  claim every size: Size { fits(plan, books, kept, size) == (size >= result) }

  to_sort = plan.least_memory(books)
  if kept.sorted.count == 0 { return to_sort }
  if plan is :scan and books.count > 0 { return to_sort + kept.memory_needed() }

  in_memory = books.byte_count() + books.buffer_size() + kept.memory_needed()
  from_one_run = merge.memory_needed(books, fan_in: 1, buffers: 1) + kept.memory_needed()
  Int(min(in_memory, max(i128(to_sort), from_one_run)))
}
