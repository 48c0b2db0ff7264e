// Sorts by rereading, and writes nothing but the output.
//
// The list is divided into regions, and the index has each one's smallest key that hasn't been
// output. A visit to the first region in the index outputs its records with that key, and finds the
// key that comes next there.

must only panic explicitly

part proofs/scan, proofs/scan_reads

import ./books as lists { BookList }
import ./flash { Flash, Positive }
import ./index { Index, entry_size, first_is_least }
import ./key_counts { key_after, key_count, keys_above }
import ./kept { Kept, joined_after_sorting }
import ./keys
import ./order { Book, Entry, is_stable_sort, with_key }
import ./output as outputs { OutOfOrder, Output }
import ./pages { Reader }
import ./progress { entry_at, sorted_before }

// The memory holds an input page, an output page, a region's next key and then the index. An
// update's output takes more.
pub fn memory_needed(books: BookList, regions: Size) -> i128 {
  key_size = books.layout.key_size
  i128(regions) * entry_size(key_size) + 2 * books.buffer_size() + key_size
}

// The most pages that are read again in a scan of `count` books with this many different keys. A
// region is visited once for each key that it has.
pub spec fn most_rereads(count: Int, per_page: Int, region_pages: Int, key_limit: Int) -> Int {
  require per_page >= 1, region_pages >= 1, key_limit >= 0
  decreases count
  claim result >= 0

  if count <= 0 { return 0 }
  region_books = min(count, region_pages * per_page)
  min(region_books, key_limit) * region_books.ceil_div(per_page)
    + most_rereads(count - region_books, per_page, region_pages, key_limit)
}

pub fn scan(
  edit flash: Flash,
  edit memory: [u8],
  books: BookList,
  sorted: BookList,
  kept: Kept,
  region_pages: Positive,
) fails OutOfOrder {
  spec before = (old flash).pages()

  proved require kept.can_join(books, sorted, flash)
  proved require memory_needed(books, books.page_count().ceil_div(region_pages))
      + kept.memory_needed()
    <= memory.size
  claim if fails OutOfOrder { position } { kept.has_stopped(position, sorted, old flash, flash) }
  claim if succeeds {
    kept.has_read(kept.sorted.page_count(), books, old flash, flash)
  }

  claim if succeeds { sorted.is_all_written(before, flash.pages()) }
  claim if succeeds {
    kept.is_joined(sorted.on(flash.pages()), before, books.on(before))
  }

  claim if succeeds { flash.writes == old flash.writes + sorted.page_count() }
  claim if succeeds { flash.reads >= old flash.reads + kept.sorted.page_count() }
  claim flash.reads - old flash.reads - kept.sorted.page_count()
    <= books.page_count()
      + most_rereads(books.count, books.books_per_page(), region_pages, key_count(books.on(before)))

  claim before Flash.write(device, page, _) { sorted.is_next_page(old flash, device, page) }

  output_at = books.buffer_size()
  key_at = output_at + outputs.buffer_size(sorted, kept)
  entries_at = key_at + books.layout.key_size

  var scanner = Scanner {
    books,
    region_pages,
    reader: Reader(books),
    output: Output(sorted, kept, flash),
  }

  scanner.run(
    edit flash,
    edit memory[..output_at],
    edit memory[output_at..key_at],
    edit memory[key_at..entries_at],
    edit memory[entries_at..],
  )

  scanner.output.finish(edit flash, edit memory[output_at..key_at])
  proof joined_after_sorting(
    kept,
    sorted.on(flash.pages()),
    before,
    scanner.output.added,
    books.on(before),
  )
}

type Scanner { books: BookList, region_pages: Positive, reader: Reader, output: Output }

fn Scanner.run(
  edit self,
  edit flash: Flash,
  edit input: [u8],
  edit output: [u8],
  edit next_key: [u8],
  edit entries: [u8],
) fails OutOfOrder {
  spec regions = (old self).regions(old flash)
  spec reads_before = (old self).output.other_reads(old flash)

  proved require @is_ready(flash, input, output), @output.added == []
  proved require next_key.size == @books.layout.key_size
  proved require @books.page_count().ceil_div(@region_pages) * entry_size(@books.layout.key_size)
    <= entries.size
  claim if fails OutOfOrder { position } { @output.has_stopped(position, flash) }
  claim if succeeds {
    @is_ready(flash, input, output) and is_stable_sort(@output.added, regions.all)
  }

  claim 0 <= @output.other_reads(flash) - reads_before <= regions.reads_from(0)

  claim before Flash.write(device, page, _) { (old self).output.is_next_page(device, page) }

  // An entry's position is the first page of its region.
  var index = Index(@books.layout.key_size)
  spec var last = Entry { key: -1, position: @books.page_count() }
  var next_region = 0
  while next_region < @books.page_count() {
    // The index has the smallest key of each region so far.
    invariant regions.has_heads(index.held(entries), last, next_region)
    invariant @is_ready(flash, input, output) and @regions(flash) == regions and @output.added == []
    invariant next_region >= 0 and next_region % @region_pages == 0
    invariant index.is_in(entries) and index.size * @region_pages <= next_region
    invariant @output.other_reads(flash) - reads_before + regions.reads_owed(index.held(entries))
      <= regions.reads_from(0) - regions.reads_from(next_region)

    spec held = index.held(entries)
    if @visit(edit flash, edit input, edit output, next_region, none, edit next_key) {
      index.add(edit entries, next_key, next_region)
    }

    proof add_head(regions, held, index.held(entries), last, next_region)
    proof first_visit_is_paid(regions, next_region, held, index.held(entries))
    next_region += @region_pages
  }

  proof begin_output(regions, index.held(entries), last, next_region)

  // Each visit outputs at least one book.
  for visits in 0..@books.count {
    // The output is the stable order as far as `last`, and the index has each region's next key.
    invariant index.is_in(entries) and regions.is_at(last, index.held(entries), @output.added)
    invariant @is_ready(flash, input, output) and @regions(flash) == regions
    invariant @output.other_reads(flash) - reads_before + regions.reads_owed(index.held(entries))
      <= regions.reads_from(0)
    invariant @output.added.size >= visits

    if index.size == 0 { break }
    region = index.first_position(entries)
    spec (held, added) = (index.held(entries), @output.added[..])
    proof first_is_least(index, entries)
    proof first_is_next(regions, last, held, added)
    proof visit_is_owed(regions, last, held, added)
    if @visit(
      edit flash,
      edit input,
      edit output,
      region,
      index.first_key(entries),
      edit next_key,
    ) {
      index.replace_first(edit entries, next_key, region)
    } else {
      index.remove_first(edit entries)
    }

    proof visit_first(regions, last, held, added, index.held(entries))
    proof visit_is_paid(regions, held, index.held(entries))
    spec last = held[0]
  }

  proof all_are_visited(regions, last, index.held(entries), @output.added)
}

// Outputs the region's records that have the key `wanted`, and puts its smallest greater key in
// `next_key`. If none is wanted, that's its smallest key. Returns false if there's no such key.
inline fn Scanner.visit(
  edit self,
  edit flash: Flash,
  edit input: [u8],
  edit output: [u8],
  region: Int,
  wanted: [u8]?,
  edit next_key: [u8],
) -> Bool fails OutOfOrder {
  spec regions = (old self).regions(old flash)
  spec reads_before = (old self).output.other_reads(old flash)
  spec floor = if wanted is some(key) { big_endian(key) } else { -1 }

  proved require @is_ready(flash, input, output), 0 <= region < @books.page_count()
  proved require next_key.size == @books.layout.key_size
  proved require if wanted is some(key) { key.size == next_key.size }
  proved require wanted is none
    or @output.added.size + with_key(regions.books_in(region), floor).size <= @books.count
  claim if fails OutOfOrder { position } { @output.has_stopped(position, flash) }
  claim if succeeds {
    @is_ready(flash, input, output) and @regions(flash) == regions
  }

  claim if succeeds {
    @output.added == old @output.added + with_key(regions.books_in(region), floor)
  }

  claim if succeeds and wanted is none { @output.added == old @output.added }
  claim if succeeds { is_found(result, next_key, regions.books_in(region), floor) }
  claim 0 <= @output.other_reads(flash) - reads_before <= regions.end_of(region) - region

  claim before Flash.write(device, page, _) { (old self).output.is_next_page(device, page) }

  layout = @books.layout
  var has_next = false
  spec start = @books.start_of(region)
  spec end = @books.start_of(regions.end_of(region))
  for page in region..min(region + @region_pages, @books.page_count()) {
    spec seen = regions.all[start..@books.start_of(page)]

    invariant @is_ready(flash, input, output) and @regions(flash) == regions
    invariant @output.added == old @output.added + with_key(seen, floor)

    // `next_key` is the smallest greater key on the pages so far.
    invariant is_found(has_next, next_key, seen, floor)

    proof lists.page_within(@books, region, page, regions.end_of(region))
    @reader.fetch(edit flash, edit input, page)
    for slot in 0..@books.count_on(page, page + 1) {
      spec position = @books.start_of(page) + slot

      invariant @is_ready(flash, input, output) and @regions(flash) == regions
      invariant @output.added == old @output.added + with_key(regions.all[start..position], floor)
      invariant is_found(has_next, next_key, regions.all[start..position], floor)

      proof one_more_book(regions.all, start, position, end, floor)
      prove layout.books_in(input)[slot] == regions.all[position]
      key = layout.key(input, slot)

      // Few keys are below the best so far, so this test is easy to predict, and comes first.
      if has_next and keys.compare(key, next_key) is not :less { continue }

      match if wanted is some(current) { keys.compare(key, current) } else { :greater } {
        :less => {}
        :same => @output.add(edit flash, edit output, layout.record(input, slot))
        :greater => {
          next_key.copy_from(key)
          has_next = true
        }
      }
    }
  }

  has_next
}
