fn Flash.contents(edit self, page: Size) -> List<u8> {
  var buffer = List.filled(@page_size, u8(0))
  @read(page, edit buffer)
  buffer
}

test "a write replaces one whole page" {
  var flash = Flash.new(3)
  expect flash.add_pages(3) == 0
  flash.write(1, "abc")
  flash.write(1, "d")
  expect flash.contents(0) == [0xff, 0xff, 0xff]
  expect flash.contents(1) == ['d', 0xff, 0xff]
  expect flash.contents(2) == [0xff, 0xff, 0xff]
}

test "every read and write is counted, and nothing else is" {
  var flash = Flash.new(3)
  _ = flash.add_pages(2)
  flash.write(1, "a")
  flash.write(1, "b")
  _ = flash.contents(0)
  expect flash.times_written(0) == 0 and flash.times_written(1) == 2
  flash.keep_pages(0)
  expect flash.reads == 1 and flash.writes == 2
}

test "a page that's given up comes back erased" {
  var flash = Flash.new(1)
  _ = flash.add_pages(2)
  flash.write(0, "a")
  flash.write(1, "b")
  flash.keep_pages(1)
  expect flash.add_pages(1) == 1
  expect flash.contents(0) == ['a'] and flash.contents(1) == [0xff]
  expect flash.times_written(1) == 0
}
