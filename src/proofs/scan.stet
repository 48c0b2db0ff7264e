part of scan

// A list's books, in regions of `size` pages. A region is named by its first page.
spec data Regions { list: BookList, all: [Book], size: Int } where size >= 1, all.size == list.count

spec fn Scanner.regions(self, flash: Flash) -> Regions {
  Regions { list: @books, all: @books.on(flash.pages()), size: @region_pages }
}

spec fn Scanner.is_ready(self, flash: Flash, input: [u8], output: [u8]) -> Bool {
  @reader.books == @books
    and @output.can_take(@books, flash)
    and @reader.is_ready(flash, input)
    and @output.is_ready(flash, output)
}

spec fn Regions.has(self, region: Int) -> Bool {
  0 <= region < @list.page_count() and region % @size == 0
}

spec fn Regions.end_of(self, region: Int) -> Int { min(region + @size, @list.page_count()) }

spec fn Regions.books_in(self, region: Int) -> [Book] {
  @all.slice(@list.start_of(region), @list.start_of(@end_of(region))) else []
}

spec fn is_found(has_next: Bool, next_key: [u8], books: [Book], floor: Int) -> Bool {
  if key_after(books, floor) is some(key) {
    has_next and key == big_endian(next_key)
  } else {
    not has_next
  }
}

proof fn one_more_book(all: [Book], start: Int, position: Int, end: Int, floor: Int) {
  spec (seen, more) = (all[start..position], all[start..position + 1])
  spec book = all[position]

  require 0 <= start <= position < end <= all.size

  claim with_key(more, floor) == with_key(seen, floor) + if book.key == floor { [book] } else { [] }
  claim with_key(more, floor).size <= with_key(all[start..end], floor).size
  claim if book.key > floor and book.key < (key_after(seen, floor) else book.key + 1) {
    key_after(more, floor) == book.key
  } else {
    key_after(more, floor) == key_after(seen, floor)
  }
}

// The entry that the index should have for a region, if `last` was the last to be visited.
spec fn Regions.head(self, region: Int, last: Entry) -> Int? {
  key_after(@books_in(region), if region <= last.position { last.key } else { last.key - 1 })
}

// Whether the index has just the heads of the regions before `limit`.
spec fn Regions.has_heads(self, held: [Entry], last: Entry, limit: Int) -> Bool {
  opaque

  every entry: Entry {
    held.count_of(entry) == Int(
      @has(entry.position) and entry.position < limit and @head(entry.position, last) == entry.key
    )
  }
}

spec fn Regions.cursor_after(self, last: Entry) -> Entry {
  require last.position >= 0

  Entry { key: last.key, position: @list.start_of(@end_of(last.position)) }
}

// Whether the index and the output are as they should be after a visit for `last`.
spec fn Regions.is_at(self, last: Entry, held: [Entry], output: [Book]) -> Bool {
  opaque

  (@has(last.position) or last.position == @list.page_count())
    and @has_heads(held, last, @list.page_count())
    and output == sorted_before(@all, @cursor_after(last))
}

// Whether `after` is `before` with an entry for the region, if it has a key.
spec fn has_head_added(after: [Entry], before: [Entry], region: Int, head: Int?) -> Bool {
  is_permutation(
    after,
    if head is some(key) { before + [Entry { key, position: region }] } else { before },
  )
}

proof fn add_head(regions: Regions, before: [Entry], after: [Entry], last: Entry, region: Int) {
  spec limit = region + regions.size

  require regions.has(region), regions.has_heads(before, last, region)
  require has_head_added(after, before, region, regions.head(region, last))

  claim regions.has_heads(after, last, limit)
}

proof fn begin_output(regions: Regions, held: [Entry], last: Entry, limit: Int) {
  require last == Entry { key: -1, position: regions.list.page_count() }
  require limit >= regions.list.page_count(), regions.has_heads(held, last, limit)
  claim regions.is_at(last, held, [])
}

spec fn Regions.region_of(self, position: Int) -> Int {
  opaque

  require 0 <= position < @all.size
  claim @has(result)
  claim 0 <= @list.start_of(result) <= position < @list.start_of(@end_of(result)) <= @all.size

  position / @list.books_per_page() / @size * @size
}

// A book that hasn't been output has an entry for its region in the index, with no greater key.
proof fn book_has_head(
  regions: Regions,
  last: Entry,
  held: [Entry],
  output: [Book],
  position: Int,
) {
  spec region = regions.region_of(position)

  require regions.is_at(last, held, output), 0 <= position < regions.all.size, last.position >= 0
  require not entry_at(regions.all, position).is_before(regions.cursor_after(last))

  claim any entry in held {
    entry.position == region and entry.key <= regions.all[position].key
  }

  key = regions.head(region, last) else never
  prove held.count_of(Entry { key, position: region }) == 1
}

proof fn first_is_next(regions: Regions, last: Entry, held: [Entry], output: [Book]) {
  spec first = held[0]
  spec visited = output + with_key(regions.books_in(first.position), first.key)

  require regions.is_at(last, held, output), held.size > 0
  require every entry in held { not entry.is_before(first) }

  claim regions.has(first.position) and regions.head(first.position, last) == first.key
  claim visited == sorted_before(regions.all, regions.cursor_after(first))
  claim output.size < visited.size <= regions.all.size

  prove held.count_of(first) > 0

  (from, to) = (
    regions.cursor_after(last),
    Entry { key: first.key, position: regions.list.start_of(first.position) },
  )
  prove every at in 0..regions.all.size {
    entry_at(regions.all, at).is_before(from) or not entry_at(regions.all, at).is_before(to)
  } by {
    book_has_head(regions, last, held, output, at)
  }

  progress.skip(regions.all, from, to)
  progress.pass_books(regions.all, first.key, to.position, regions.cursor_after(first).position)
}

proof fn visit_first(regions: Regions, last: Entry, held: [Entry], output: [Book], after: [Entry]) {
  spec first = held[0]
  spec visited = output + with_key(regions.books_in(first.position), first.key)

  require regions.is_at(last, held, output), held.size > 0
  require every entry in held { not entry.is_before(first) }
  require has_head_added(after, held[1..], first.position, regions.head(first.position, first))

  claim regions.is_at(first, after, visited)

  first_is_next(regions, last, held, output)
  prove every entry: Entry {
    after.count_of(entry)
      == Int(regions.has(entry.position) and regions.head(entry.position, first) == entry.key)
  } by {
    if regions.has(entry.position) and entry.position != first.position {
      if regions.head(entry.position, last) is some(key) {
        prove held.count_of(Entry { key, position: entry.position }) == 1
      }
    }
  }
}

proof fn all_are_visited(regions: Regions, last: Entry, held: [Entry], output: [Book]) {
  require regions.is_at(last, held, output), held.size == 0 or output.size >= regions.all.size
  require every entry in held { not entry.is_before(held[0]) }
  claim held.size == 0 and is_stable_sort(output, regions.all)

  if held.size > 0 { first_is_next(regions, last, held, output) }
  prove every at in 0..regions.all.size {
    entry_at(regions.all, at).is_before(regions.cursor_after(last))
  } by {
    book_has_head(regions, last, held, output, at)
  }

  progress.all_are_passed(regions.all, regions.cursor_after(last))
}
