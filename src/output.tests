import ./samples { Few, dirty_memory, plain_remove, plain_sort, records_with, small }

// Stores `listed` as the sorted list, outputs the records `added`, and returns the result.
fn join(edit flash: Flash, listed: [u8], removals: [Int], added: [u8]) -> BookList {
  // Storing refuses a partial record, and an update refuses a bad position, before any output.
  require added.size % small.record_size == 0
  require removals.all(position => 0 <= position < listed.size / small.record_size)

  kept = Kept { sorted: BookList.store(edit flash, small, listed), removals }
  target = BookList { ..kept.sorted, count: kept.count() + added.size / 3 }.on_new_pages(edit flash)
  var output = Output(target, kept, flash), buffer = dirty_memory(buffer_size(target, kept))
  for record in added.chunks(3) { output.add(edit flash, edit buffer, record) }
  output.finish(edit flash, edit buffer)
  target
}

test "the kept books go among the new ones, for one read of each page" (
  books: List<(u8, Bool)>,
  keys: List<u8>,
  per_page: Few,
) {
  // The records are made together, so that a kept book and a new one differ even if they tie.
  spread = each(4, 256)
  records = records_with((books.map(book => book.0) + keys).map(key => u8(Int(key) % spread)))
  listed = plain_sort(small, records[..3 * books.size])
  added = plain_sort(small, records[3 * books.size..])
  removals = List.filled_by(books.size, at => at).filter(at => books[at].1)

  var flash = Flash.new(3 * per_page + 1)
  joined = join(edit flash, listed, removals, added)
  expect flash.reads == books.size.ceil_div(per_page) and flash.writes == flash.page_count()
  expect joined.load(edit flash) == plain_sort(small, plain_remove(small, listed, removals) + added)
}

test "a book that's out of order is found, wherever it is and whatever is removed" {
  position = each(1..6)
  var keys: List<u8> = [10, 20, 30, 40, 50, 60]
  keys[position] = keys[position - 1] - 1

  var flash = Flash.new(each(3, 6, 9))
  removals = each<List<Int>>([], [position - 1], [position], [0, 1, 2, 3, 4, 5])
  added = records_with(each<List<u8>>([], [0], [35], [99]))
  expect join(edit flash, records_with(keys), removals, added) fails OutOfOrder { position: found }
    and found == position
}
