// The reads that a scan has made, and those that its index's entries will cause, never come to more
// than it's allowed for the regions that it has begun.

part of scan

// The reads that are allowed for the regions from this one on.
spec fn Regions.reads_from(self, region: Int) -> Int {
  max(@list.page_count() - region, 0) + most_rereads(
    @list.count - @list.start_of(region),
    @list.books_per_page(),
    @size,
    key_count(@all),
  )
}

// The reads that it takes to output a region's books from this key on.
spec fn Regions.reads_for(self, entry: Entry) -> Int {
  opaque

  (@end_of(entry.position) - entry.position) * keys_above(@books_in(entry.position), entry.key - 1)
}

spec fn Regions.reads_owed(self, held: [Entry]) -> Int { held.sum(entry => @reads_for(entry)) }

proof fn owe_for_head(regions: Regions, region: Int, floor: Int, before: [Entry], after: [Entry]) {
  spec books = regions.books_in(region)

  require has_head_added(after, before, region, key_after(books, floor))

  claim regions.reads_owed(after)
    == regions.reads_owed(before) + (regions.end_of(region) - region) * keys_above(books, floor)

  if key_after(books, floor) is some(key) {
    key_counts.raise_floor(books, key - 1, key)
  } else {
    key_counts.no_keys_above(books, floor)
  }
}

proof fn first_visit_is_paid(regions: Regions, region: Int, before: [Entry], after: [Entry]) {
  spec books = regions.books_in(region)
  spec pages = regions.end_of(region) - region

  require regions.has(region), has_head_added(after, before, region, key_after(books, -1))

  claim pages + regions.reads_owed(after) - regions.reads_owed(before)
    <= regions.reads_from(region) - regions.reads_from(region + regions.size)

  (list, per_page) = (regions.list, regions.list.books_per_page())
  owe_for_head(regions, region, -1, before, after)
  lists.page_range(list, region, regions.end_of(region))
  key_counts.fewer_keys(books, regions.all, -1)
  left = list.count - list.start_of(region)
  prove list.start_of(region + regions.size) == list.start_of(regions.end_of(region))
  prove books.size == min(left, regions.size * per_page)
  prove (pages - 1) * per_page < books.size <= pages * per_page
  prove books.size.ceil_div(per_page) == pages
  mul_monotonic(key_count(books), min(books.size, key_count(regions.all)), pages)
}

// The next visit is allowed for, even if it stops partway.
proof fn visit_is_owed(regions: Regions, last: Entry, held: [Entry], output: [Book]) {
  spec first = held[0]

  require regions.is_at(last, held, output), held.size > 0

  claim regions.end_of(first.position) - first.position <= regions.reads_owed(held)

  prove every entry in held {
    0 <= regions.end_of(entry.position) - entry.position <= regions.reads_for(entry)
  } by {
    key_counts.raise_floor(regions.books_in(entry.position), entry.key - 1, entry.key)
  }
}

proof fn visit_is_paid(regions: Regions, held: [Entry], after: [Entry]) {
  spec first = held[0]
  spec books = regions.books_in(first.position)

  require held.size > 0, key_counts.has_key(books, first.key)
  require has_head_added(after, held[1..], first.position, key_after(books, first.key))

  claim regions.reads_owed(held) - regions.reads_owed(after)
    == regions.end_of(first.position) - first.position

  owe_for_head(regions, first.position, first.key, held[1..], after)
  key_counts.raise_floor(books, first.key - 1, first.key)
  prove held == [first] + held[1..]
}
