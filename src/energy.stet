// What a plan will cost, and which plan is cheapest.
//
// An estimate is a ceiling. Its writes are exact, and so are the reads of an ordinary merge.
// Rereads depend on the keys, so it assumes the worst that the list's size, its key's size and
// its different keys allow.

must only panic explicitly

part proofs/energy

import ./books as lists { BookList, max_books }
import ./flash { Count, Page, Positive }
import ./kept { Kept }
import ./key_counts { key_count }
import ./merge { MergePass }
import ./plan { Pass, Plan, any_plan_fits, can_follow, max_ordinary_passes, most_reads }
import ./scan
import ./update_plan { schedule }

// The energy that one page takes, in any unit.
pub data Prices { per_read: Count, per_write: Count }

pub data Job {
  books: BookList,
  prices: Prices,
  // The most different keys that the list can have. Only estimates use it, so a wrong number can
  // cost energy, but can't spoil the order.
  distinct_keys: Size = max_books,
}

// The most different keys that estimates allow for. A short key limits them, whatever the job says.
pub fn key_limit(job: Job) -> Size { min(job.distinct_keys, job.books.layout.possible_keys()) }

// An i128 holds the energy of any counts at any prices.
pub data Cost { reads: Count, writes: Count, energy: i128 }

pub spec fn Cost.is_at(self, prices: Prices) -> Bool {
  @energy == @reads * prices.per_read + @writes * prices.per_write
}

pub fn Prices.cost(self, reads: Count, writes: Count) -> Cost {
  Cost { reads, writes, energy: i128(reads) * @per_read + i128(writes) * @per_write }
}

// Returns the most that a plan can cost, or none if it doesn't fit in the memory.
pub fn Job.estimate(self, memory_size: Size, plan: Plan) -> Cost? {
  claim never panics
  claim terminates
  claim (result is not none) == plan.fits(@books, memory_size)
  claim if result is some(cost) { cost.is_at(@prices) }

  estimate_beside(self, Kept.nothing(@books), memory_size, plan)
}

// The same, for sorting the job's books in among the kept ones.
pub fn estimate_beside(job: Job, kept: Kept, memory_size: Size, plan: Plan) -> Cost? {
  proved require kept.can_take(job.books)
  claim never panics
  claim terminates
  claim (result is not none) == update_plan.fits(plan, job.books, kept, memory_size)
  claim if result is some(cost) { cost.is_at(job.prices) }

  estimate_passes(job, kept, try schedule(job.books, kept, memory_size, plan))
}

pub fn estimate_passes(job: Job, kept: Kept, passes: [Pass]) -> Cost {
  proved require can_follow(passes, job.books), kept.can_take(job.books)
  proved require passes.size > 0 or job.books.count == 0
  claim result.reads == most_reads(passes, job.books, key_limit(job)) + kept.sorted.page_count()
  claim result.writes
    == (passes.size - 1) * job.books.page_count() + kept.joined_with(job.books).page_count()
  claim result.is_at(job.prices)

  keys = key_limit(job)

  // Every pass reads and writes each page once, besides what it rereads.
  pages = passes.size * job.books.page_count()
  var reads = pages
  for number, pass in passes {
    // The rereads of the passes so far have been added.
    invariant reads == pages + passes[..number].sum(done => done.most_rereads(job.books, keys))
    invariant 0 <= reads <= pages + number * if passes.size == 1 { 1 << 62 } else { max_books }

    reads += rereads(pass, job.books, keys)
  }

  // The last pass also reads the sorted list, and what it writes is the whole result.
  writes = pages - job.books.page_count() + kept.joined_with(job.books).page_count()
  job.prices.cost(reads + kept.sorted.page_count(), writes)
}

pub data Quote { plan: Plan, cost: Cost }

// Returns the plan with the lowest estimate among those that fit, or none if none does.
pub fn Job.cheapest(self, memory_size: Size) -> Quote? {
  claim never panics
  claim terminates
  claim (result is not none) == any_plan_fits(@books, memory_size)
  claim if result is some(chosen) { @estimate(memory_size, chosen.plan) == chosen.cost }
  claim every plan: Plan { is_no_worse(result, @estimate(memory_size, plan)) }

  cheapest_beside(self, Kept.nothing(@books), memory_size)
}

// The same, for sorting the job's books in among the kept ones.
pub fn cheapest_beside(job: Job, kept: Kept, memory_size: Size) -> Quote? {
  proved require kept.can_take(job.books)
  claim never panics
  claim terminates
  claim (result is not none)
    == any plan: Plan { update_plan.fits(plan, job.books, kept, memory_size) }
  claim if result is some(chosen) {
    estimate_beside(job, kept, memory_size, chosen.plan) == chosen.cost
  }

  claim every plan: Plan {
    is_no_worse(result, estimate_beside(job, kept, memory_size, plan))
  }

  var best: Quote? = none
  best = cheaper(best, :scan, estimate_beside(job, kept, memory_size, :scan))
  best = cheaper(best, :merge, estimate_beside(job, kept, memory_size, :merge))
  for passes in 0..max_ordinary_passes + 1 {
    invariant every plan: Plan {
      (plan is :mixed(later) and later >= passes)
        or is_no_worse(best, estimate_beside(job, kept, memory_size, plan))
    }

    best = cheaper(best, :mixed(passes), estimate_beside(job, kept, memory_size, :mixed(passes)))
  }

  best
}

// If the other plan fits, then some plan was chosen, and its estimate is no higher. A tie in
// energy goes to the fewest writes, and then the fewest reads.
pub spec fn is_no_worse(choice: Quote?, other: Cost?) -> Bool {
  other_cost = other else return true
  cost = choice?.cost else return false
  if cost.energy != other_cost.energy { return cost.energy < other_cost.energy }
  if cost.writes != other_cost.writes { return cost.writes < other_cost.writes }
  cost.reads <= other_cost.reads
}

// Writes also wear the flash out, so they settle a tie in energy.
fn cheaper(best: Quote?, plan: Plan, estimate: Cost?) -> Quote? {
  cost = estimate else return best
  if best is some(held) and held.cost.rank() <= cost.rank() { best } else { Quote { plan, cost } }
}

fn Cost.rank(self) -> (i128, Int, Int) { (@energy, @writes, @reads) }

// The most pages that a pass reads again, if the list has at most `keys` different keys.
fn rereads(pass: Pass, books: BookList, keys: Size) -> Int {
  proved require pass.suits(books)
  claim result == pass.most_rereads(books, keys)
  claim 0 <= result <= if pass is :scan(_) { 1 << 62 } else { max_books }

  match pass {
    :scan(region_pages) => scan_rereads(books, region_pages, keys)
    :write_runs(_) | :in_memory => 0
    :merge(merging) => merge_rereads(merging, books, keys)
  }
}

fn scan_rereads(books: BookList, region_pages: Int, keys: Size) -> Int {
  proved require 1 <= region_pages <= books.page_count()
  claim result == scan.most_rereads(books.count, books.books_per_page(), region_pages, keys)
  claim 0 <= result <= 1 << 62

  per_page = books.books_per_page()

  // A region is hardly larger than the list, so nothing here overflows.
  proof lists.page_range(books, 0, region_pages)
  proof regions_add_up(books.count, per_page, region_pages, keys)
  proof product_grows(books.count, books.count, max_books, max_books)
  sum_parts(books.count, region_pages * per_page, count => rereads_in_region(count, per_page, keys))
}

fn rereads_in_region(count: Int, per_page: Positive, keys: Size) -> Int {
  proved require 0 <= count <= max_books
  claim result == region_rereads(count, per_page, keys)

  visits(count, keys) * count.ceil_div(per_page)
}

fn merge_rereads(pass: MergePass, books: BookList, keys: Size) -> Int {
  proved require pass.suits(books)
  claim result == pass.most_rereads(books.count, books.books_per_page(), keys)

  run_books = pass.run_pages * books.books_per_page()

  // A group is at most about twice the list, so nothing here overflows.
  proof group_is_small(pass, books)
  proof groups_add_up(pass, books.count, books.books_per_page(), keys)
  sum_parts(
    books.count,
    pass.fan_in * run_books,
    group_books => rereads_in_group(pass, run_books, group_books, keys),
  )
}

fn rereads_in_group(pass: MergePass, run_books: Int, group_books: Int, keys: Size) -> Int {
  proved require run_books >= 1, group_books >= 0, pass.buffers * run_books <= Int.max_value()
  claim result == pass.group_rereads(group_books, run_books, keys)

  // A run that's alone in the last buffer keeps its page there.
  sharing_books = group_books - (pass.buffers - 1) * run_books
  if sharing_books <= run_books { return 0 }
  proof turns_add_up(sharing_books, run_books, keys)
  sum_parts(sharing_books, run_books, count => visits(count, keys))
}

// A region or a run of `count` books is visited at most once for each different key that it has.
fn visits(count: Int, keys: Size) -> Int { min(count, keys) }

// Divides `total` into parts of `part_size` and a remainder, and adds up what each one costs.
inline fn sum_parts(total: Int, part_size: Int, cost_of: fn(Int) -> Int) -> Int {
  whole_parts = total / part_size
  cost_of(total % part_size) + if whole_parts > 0 { whole_parts * cost_of(part_size) } else { 0 }
}
