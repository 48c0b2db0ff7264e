// The passes' ceilings go through a list part by part. An estimate multiplies instead.

part of energy

proof fn one_part_fewer(count: Int, size: Int) {
  require 1 <= size <= count
  claim (count - size) / size == count / size - 1 and (count - size) % size == count % size
}

spec fn region_rereads(books: Int, per_page: Int, key_limit: Int) -> Int {
  require books >= 0, per_page >= 1, key_limit >= 0
  claim 0 <= result <= books * books

  min(books, key_limit) * books.ceil_div(per_page)
}

proof fn regions_add_up(count: Int, per_page: Int, region_pages: Int, key_limit: Int) {
  spec size = region_pages * per_page
  spec total = scan.most_rereads(count, per_page, region_pages, key_limit)

  require count >= 0, per_page >= 1, region_pages >= 1, key_limit >= 0
  decreases count

  claim total
    == region_rereads(count % size, per_page, key_limit)
      + count / size * region_rereads(size, per_page, key_limit)
  claim total <= count * count
  claim 0 <= count / size * region_rereads(size, per_page, key_limit) <= total

  if count >= size {
    one_part_fewer(count, size)
    regions_add_up(count - size, per_page, region_pages, key_limit)
  } else {
    division_is_unique(count, size, 0, count)
  }
}

proof fn groups_add_up(pass: MergePass, count: Int, per_page: Int, key_limit: Int) {
  spec run_size = pass.run_pages * per_page
  spec size = pass.fan_in * run_size

  require count >= 0, per_page >= 1, key_limit >= 0
  decreases count

  claim pass.most_rereads(count, per_page, key_limit)
    == pass.group_rereads(count % size, run_size, key_limit)
      + count / size * pass.group_rereads(size, run_size, key_limit)

  if count >= size {
    one_part_fewer(count, size)
    groups_add_up(pass, count - size, per_page, key_limit)
  }
}

proof fn turns_add_up(count: Int, size: Int, key_limit: Int) {
  require count >= 0, size >= 1, key_limit >= 0
  decreases count
  claim merge.most_turns(count, size, key_limit)
    == min(count % size, key_limit) + count / size * min(size, key_limit)

  if count >= size { turns_add_up(count - size, size, key_limit) }
}

proof fn group_is_small(pass: MergePass, books: BookList) {
  spec per_page = books.books_per_page()
  spec run_size = pass.run_pages * per_page

  require pass.suits(books)

  claim 1
    <= run_size
    <= pass.buffers * run_size
    <= pass.fan_in * run_size
    <= 2 * (books.count + per_page)
}

// An estimate allows for as many keys as the list has, unless the job understates them.
pub proof fn estimate_is_ceiling(job: Job, passes: [Pass], pages: [Page]) {
  spec distinct_keys = key_count(job.books.on(pages))

  claim if distinct_keys <= job.distinct_keys {
    most_reads(passes, job.books, distinct_keys) <= most_reads(passes, job.books, key_limit(job))
  }

  if distinct_keys <= job.distinct_keys {
    lists.keys_are_possible(job.books, pages)
    plan.more_keys_more_reads(passes, job.books, distinct_keys, key_limit(job))
  }
}

pub proof fn less_costs_less(cost: Cost, ceiling: Cost, prices: Prices) {
  require cost.is_at(prices), ceiling.is_at(prices)
  claim if cost.reads <= ceiling.reads and cost.writes <= ceiling.writes {
    cost.energy <= ceiling.energy
  }
}
