part of plan

pub proof fn more_keys_more_reads(passes: [Pass], books: BookList, fewer: Int, more: Int) {
  require 0 <= fewer <= more
  claim most_reads(passes, books, fewer) <= most_reads(passes, books, more)

  prove every pass in passes {
    pass.most_rereads(books, fewer) <= pass.most_rereads(books, more)
  } by {
    more_keys_more_rereads(pass, books, fewer, more)
  }
}

pub proof fn more_keys_more_rereads(pass: Pass, books: BookList, fewer: Int, more: Int) {
  require 0 <= fewer <= more
  claim pass.most_rereads(books, fewer) <= pass.most_rereads(books, more)

  if pass is :scan(region_pages) {
    more_keys_in_scan(books.count, books.books_per_page(), region_pages, fewer, more)
  }

  if pass is :merge(merging) {
    more_keys_in_merge(merging, books.count, books.books_per_page(), fewer, more)
  }
}

proof fn more_keys_in_scan(count: Int, per_page: Int, region_pages: Int, fewer: Int, more: Int) {
  require per_page >= 1, region_pages >= 1, 0 <= fewer <= more
  decreases count
  claim scan.most_rereads(count, per_page, region_pages, fewer)
    <= scan.most_rereads(count, per_page, region_pages, more)

  if count > 0 {
    books = min(count, region_pages * per_page)
    more_keys_in_scan(count - books, per_page, region_pages, fewer, more)
  }
}

proof fn more_keys_in_merge(pass: MergePass, count: Int, per_page: Int, fewer: Int, more: Int) {
  require per_page >= 1, 0 <= fewer <= more
  decreases count
  claim pass.most_rereads(count, per_page, fewer) <= pass.most_rereads(count, per_page, more)

  if count > 0 {
    run_size = pass.run_pages * per_page
    books = min(count, pass.fan_in * run_size)
    more_keys_more_turns(books - (pass.buffers - 1) * run_size, run_size, fewer, more)
    more_keys_in_merge(pass, count - books, per_page, fewer, more)
  }
}

proof fn more_keys_more_turns(count: Int, run_size: Int, fewer: Int, more: Int) {
  require run_size >= 1, 0 <= fewer <= more
  decreases count
  claim merge.most_turns(count, run_size, fewer) <= merge.most_turns(count, run_size, more)

  if count > 0 {
    more_keys_more_turns(count - run_size, run_size, fewer, more)
  }
}
