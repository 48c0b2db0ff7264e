const pairs = Layout { record_size: 2, key_start: 1, key_size: 1 }

test "a stored list reads back the same" {
  records = "a1b2c3d4e5"[..2 * each(0..=5)]
  var flash = Flash.new(each(2..=7))
  _ = flash.add_pages(each(0, 2))
  books = BookList.store(edit flash, pairs, records)
  expect books.load(edit flash) == copy records.bytes
  expect flash.writes == books.page_count() and flash.reads == books.page_count()
}

test "records don't cross pages" {
  var flash = Flash.new(5), page = [u8(0); 5]
  expect BookList.store(edit flash, pairs, "a1b2c3").page_count() == 2
  flash.read(1, edit page)
  expect page == ['c', '3', 0xff, 0xff, 0xff]
}

test "bytes that aren't whole records, or records too large for a page, are refused" {
  var flash = Flash.new(2), tiny = Flash.new(1)
  expect BookList.store(edit flash, pairs, "a1b") fails :partial_record
  expect BookList.store(edit tiny, pairs, "a1") fails :record_larger_than_page
  expect flash.page_count() == 0 and tiny.page_count() == 0
}

test "a list can't be loaded from a flash that doesn't have its pages" {
  var flash = Flash.new(2), other = Flash.new(4)
  books = BookList.store(edit flash, pairs, "a1b2")
  _ = other.add_pages(2)
  flash.keep_pages(1)
  expect books.load(edit flash) fails NotOnFlash {}
  expect books.load(edit other) fails NotOnFlash {}
}
