// Makes a schedule's passes on the flash, and looks after the pages that they write.

must only panic explicitly

import ./books as lists { BookList }
import ./flash { Flash }
import ./kept { Kept, joined_after_sorting }
import ./key_counts { key_count }
import ./merge
import ./order { is_sorted_in_runs }
import ./output { OutOfOrder }
import ./plan { Pass, is_schedule, is_update_schedule, more_keys_more_rereads, most_reads }
import ./runs
import ./scan

// Makes the passes, and returns the sorted list, with the kept books in it. That's on new pages,
// and no others are left behind.
pub fn carry_out(
  edit flash: Flash,
  edit memory: [u8],
  books: BookList,
  kept: Kept,
  passes: [Pass],
) -> BookList fails OutOfOrder {
  spec before = (old flash).pages()
  spec given = books.on(before)

  proved require books.is_on(flash), kept.sorted.is_on(flash), kept.can_take(books)
  proved require is_update_schedule(passes, books, kept, memory.size)
  claim if fails OutOfOrder { position } {
    order.is_first_out_of_order(kept.sorted.on(before), position) and flash.pages() == before
  }

  claim flash.reads >= old flash.reads and flash.writes >= old flash.writes
  claim if succeeds {
    result == BookList { ..kept.joined_with(books), first_page: (old flash).page_count() }
  }

  claim if succeeds {
    before.is_prefix_of(flash.pages()) and flash.page_count() == before.size + result.page_count()
  }

  claim if succeeds { kept.is_joined(result.on(flash.pages()), before, given) }
  claim if fails {
    flash.writes
      <= old flash.writes
        + (passes.size - 1) * books.page_count()
        + kept.joined_with(books).page_count()
  }

  claim if succeeds {
    flash.writes == old flash.writes + (passes.size - 1) * books.page_count() + result.page_count()
  }

  claim flash.reads - old flash.reads - kept.sorted.page_count()
    <= most_reads(passes, books, key_count(given))

  claim if succeeds { kept.is_read_once(books, old flash, flash) }
  claim if succeeds and passes.size <= 1 {
    every page in flash.pages()[before.size..] { page.times_written == 1 }
  }

  claim before Flash.add_pages(device, count) {
    device.page_count() + count
      <= before.size + kept.joined_with(books).page_count() + temporary_pages_of(passes, books)
  }

  claim before Flash.write(device, page, _) {
    page >= before.size
      and if passes.size <= 1 {
        is_next_new_page(kept.joined_with(books).page_count(), old flash, device, page)
      }
  }

  claim before Flash.write(device, page, _) {
    target = BookList { ..kept.joined_with(books), first_page: before.size }
    target.has_page(page) or leaves_unread(books, target, old flash, device)
  }

  sorted = kept.joined_with(books).on_new_pages(edit flash)

  // Adding pages leaves both lists as they were.
  proof lists.all_pages_same(books, before, flash.pages())
  proof lists.all_pages_same(kept.sorted, before, flash.pages())
  carry_out_into(edit flash, edit memory, books, sorted, kept, passes) catch e {
    flash.keep_pages(sorted.first_page)
    fail e
  }

  sorted
}

// Makes the passes, and leaves the sorted list, with the kept books in it, on the pages of
// `target`. Any pages that it adds are given back.
pub fn carry_out_into(
  edit flash: Flash,
  edit memory: [u8],
  books: BookList,
  target: BookList,
  kept: Kept,
  passes: [Pass],
) fails OutOfOrder {
  spec before = (old flash).pages()
  spec given = books.on(before)

  proved require kept.can_join(books, target, flash)
  proved require is_update_schedule(passes, books, kept, memory.size)
  claim if fails OutOfOrder { position } {
    order.is_first_out_of_order(kept.sorted.on(before), position)
  }

  claim flash.reads >= old flash.reads and flash.writes >= old flash.writes
  claim flash.page_count() == before.size and target.is_only_change(before, flash.pages())
  claim if succeeds { kept.is_joined(target.on(flash.pages()), before, given) }
  claim if fails {
    flash.writes <= old flash.writes + (passes.size - 1) * books.page_count() + target.page_count()
  }

  claim if succeeds {
    flash.writes == old flash.writes + (passes.size - 1) * books.page_count() + target.page_count()
  }

  claim flash.reads - old flash.reads - kept.sorted.page_count()
    <= most_reads(passes, books, key_count(given))

  claim if succeeds { kept.is_read_once(books, old flash, flash) }
  claim if succeeds {
    target.is_rewritten(before, flash.pages(), is_once: passes.size <= 1)
  }

  claim before Flash.add_pages(device, count) {
    device.page_count() + count <= before.size + temporary_pages_of(passes, books)
  }

  claim before Flash.write(device, page, _) {
    if passes.size <= 1 { target.is_next_page(old flash, device, page) }
  }

  claim before Flash.write(device, page, _) {
    target.has_page(page)
      or (page >= before.size and leaves_unread(books, target, old flash, device))
  }

  last = passes.last() else return
  pages_to_keep = flash.page_count()

  spare = BookList { ..books, first_page: target.first_page }
  proof lists.fewer_books_fewer_pages(spare, target)
  source = prepare_runs(edit flash, edit memory, books, spare, passes)
  spec prepared = flash.pages()
  proof lists.changed_apart(spare, before, prepared, kept.sorted)
  proof {
    runs = source.on(prepared)
    order.has_every_book_once(runs, given)
    key_counts.fewer_keys(runs, given, -1)
    more_keys_more_rereads(last, books, key_count(runs), key_count(given))
  }

  make_pass(edit flash, edit memory, source, target, kept, last) catch e {
    flash.keep_pages(pages_to_keep)
    fail e
  }

  spec with_temporary = flash.pages()
  proof {
    runs = source.on(prepared)
    lists.all_written(target, prepared, with_temporary, target.on(with_temporary))
    joined_after_sorting(kept, target.on(with_temporary), prepared, runs, given)
  }

  flash.keep_pages(pages_to_keep)
  proof lists.all_pages_same(target, flash.pages(), with_temporary)
}

// Makes all but the last pass, and returns the list for that to read. They write by turns to
// `spare` and to temporary pages, and end on those, so that the last pass can write over `spare`.
fn prepare_runs(
  edit flash: Flash,
  edit memory: [u8],
  books: BookList,
  spare: BookList,
  passes: [Pass],
) -> BookList {
  spec before = (old flash).pages()
  spec given = books.on(before)
  spec earlier = passes[..passes.size - 1]

  proved require passes.size >= 1, is_schedule(passes, books, memory.size)
  proved require books.can_pass_to(spare, flash), spare.count == books.count
  claim if passes.size == 1 { result == books and identical(flash, old flash) }
  claim if passes.size > 1 {
    result == BookList { ..books, first_page: (old flash).page_count() }
  }

  claim result.is_on(flash) and flash.page_count() >= before.size
  claim spare.is_only_change(before, flash.pages())
  claim is_sorted_in_runs(result.on(flash.pages()), given, run_size_after(earlier, books))
  claim flash.writes == old flash.writes + earlier.size * books.page_count()
  claim 0 <= flash.reads - old flash.reads <= most_reads(earlier, books, key_count(given))
  claim leaves_unread(books, spare, old flash, flash)
  claim before Flash.write(_, page, _) {
    passes.size > 1 and (spare.has_page(page) or page >= before.size)
  }

  claim before Flash.write(device, _, _) { leaves_unread(books, spare, old flash, device) }

  if passes.size == 1 { return books }

  temporary = books.on_new_pages(edit flash)
  var source = books
  spec blank = flash.pages()
  proof lists.all_pages_same(books, before, blank)
  for number, pass in passes[..passes.size - 1] {
    invariant source
      == if number == 0 {
        books
      } else if (passes.size - number) % 2 == 0 {
        spare
      } else {
        temporary
      }

    // Of the pages that the flash had, only the spare ones have been written.
    invariant flash.page_count() == blank.size and spare.is_only_change(before, flash.pages())
    invariant is_sorted_in_runs(
      source.on(flash.pages()),
      given,
      run_size_after(passes[..number], books),
    )
    invariant leaves_unread(books, spare, old flash, flash)
    invariant flash.writes == old flash.writes + number * books.page_count()
    invariant 0
      <= flash.reads - old flash.reads
      <= most_reads(passes[..number], books, key_count(given))

    spec so_far = flash.pages()
    target = if (passes.size - number) % 2 == 1 { spare } else { temporary }
    make_pass(edit flash, edit memory, source, target, Kept.nothing(books), pass) catch _ { never }
    proof lists.all_written(target, so_far, flash.pages(), target.on(flash.pages()))
    proof order.ties_kept_in_turn(target.on(flash.pages()), source.on(so_far), given)
    proof order.has_every_book_once(source.on(so_far), given)
    proof key_counts.fewer_keys(source.on(so_far), given, -1)
    proof more_keys_more_rereads(pass, books, key_count(source.on(so_far)), key_count(given))
    prove passes[..number + 1] == passes[..number] + [pass]
    source = target
  }

  source
}

fn make_pass(
  edit flash: Flash,
  edit memory: [u8],
  source: BookList,
  target: BookList,
  kept: Kept,
  pass: Pass,
) fails OutOfOrder {
  spec before = (old flash).pages()
  spec given = source.on(before)

  proved require kept.can_join(source, target, flash),
    pass.fits_beside(source, kept, memory.size),
    pass.suits(source)
  proved require if pass is :merge(merging) {
    order.has_sorted_runs(given, merging.run_pages * source.books_per_page())
  }

  claim never allocates
  claim before Flash.write(device, page, _) { target.is_next_page(old flash, device, page) }
  claim before Flash.write(device, _, _) {
    if kept.sorted.count == 0 and pass is :write_runs(_) | :merge(_) {
      source.is_read_alone(old flash, device)
    }
  }

  claim if fails OutOfOrder { position } { kept.has_stopped(position, target, old flash, flash) }
  claim if succeeds {
    kept.has_read(kept.sorted.page_count(), source, old flash, flash)
  }

  claim if succeeds { target.is_all_written(before, flash.pages()) }
  claim if succeeds and kept.sorted.count == 0 {
    is_sorted_in_runs(
      target.on(flash.pages()),
      given,
      pass.sorted_pages(source) * source.books_per_page(),
    )
  }

  claim if succeeds and pass.sorted_pages(source) >= source.page_count() {
    kept.is_joined(target.on(flash.pages()), before, given)
  }

  claim if succeeds { flash.writes == old flash.writes + target.page_count() }
  claim if succeeds { flash.reads >= old flash.reads + kept.sorted.page_count() }
  claim flash.reads - old flash.reads - kept.sorted.page_count()
    <= source.page_count() + pass.most_rereads(source, key_count(given))

  match pass {
    :scan(region_pages) => scan.scan(edit flash, edit memory, source, target, kept, region_pages)
    :write_runs(run_pages) => runs.write_runs(edit flash, edit memory, source, target, run_pages)
    :merge(merging) => merge.merge(edit flash, edit memory, source, target, kept, merging)
    :in_memory => runs.sort_in_memory(edit flash, edit memory, source, target, kept)
  }
}

// The temporary pages that the passes add for their runs.
pub spec fn temporary_pages_of(passes: [Pass], books: BookList) -> Int {
  if passes.size <= 1 { 0 } else { books.page_count() }
}

// Whether the flash has grown by just `count` pages, and `page` is the next of them in order.
pub spec fn is_next_new_page(count: Int, start: Flash, now: Flash, page: Int) -> Bool {
  now.page_count() == start.page_count() + count
    and page == start.page_count() + now.writes - start.writes
}

// Whether none of the earlier pages has been read, but for those of these two lists.
pub spec fn leaves_unread(books: BookList, target: BookList, before: Flash, after: Flash) -> Bool {
  every page in 0..before.page_count() {
    books.has_page(page)
      or target.has_page(page)
      or after.times_read(page) == before.times_read(page)
  }
}

// The books in each of the sorted runs that these passes leave.
spec fn run_size_after(passes: [Pass], books: BookList) -> Int {
  if passes.last() is some(last) { last.sorted_pages(books) * books.books_per_page() } else { 1 }
}
