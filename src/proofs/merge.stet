part of merge

spec fn Merger.buffers_in(self, inputs: [u8]) -> [[u8]] { chunks_of(inputs, @runs.buffer_size()) }

spec fn Merger.can_read(self, flash: Flash, inputs: [u8]) -> Bool {
  @shared_reader.books == @runs
    and @buffers_in(inputs).size == @pass.buffers
    and @shared_reader.is_ready(flash, @buffers_in(inputs)[@pass.buffers - 1])
}

spec fn Merger.is_ready(self, flash: Flash, inputs: [u8], output: [u8]) -> Bool {
  @output.can_take(@runs, flash) and @can_read(flash, inputs) and @output.is_ready(flash, output)
}

// Whether a merge with no sorted list has read nothing but its runs.
spec fn Merger.has_only_read_runs(self, flash: Flash) -> Bool {
  @output.kept.sorted.count > 0 or @output.kept.has_read(0, @runs, @output.writer.start, flash)
}

spec fn Merger.has_room(self, index: Index, entries: [u8]) -> Bool {
  index.key_size == @runs.layout.key_size
    and @pass.fan_in * entry_size(index.key_size) <= entries.size
}

// What the merge has in memory, apart from its output.
spec data State { held: [Entry], buffers: [[u8]], shared_page: Int? }

spec fn Merger.state(self, index: Index, inputs: [u8], entries: [u8]) -> State {
  State {
    held: index.held(entries),
    buffers: @buffers_in(inputs),
    shared_page: @shared_reader.held,
  }
}

// The runs that are merged into one. Positions are in the whole list, which has the books `all`.
spec data Group { list: BookList, all: [Book], pass: MergePass, first_page: Int }
  where all.size == list.count

spec fn Merger.group(self, flash: Flash, first_page: Int) -> Group {
  Group { list: @runs, all: @runs.on(flash.pages()), pass: @pass, first_page }
}

spec fn Group.run_size(self) -> Int {
  opaque

  claim result >= 1

  @pass.run_pages * @list.books_per_page()
}

spec fn Group.start(self) -> Int {
  opaque

  @list.start_of(@first_page)
}

spec fn Group.end(self) -> Int {
  opaque

  @list.start_of(@first_page + @pass.fan_in * @pass.run_pages)
}

spec fn Group.books(self) -> [Book] { @all.slice(@start(), @end()) else [] }

spec fn Group.is_valid(self) -> Bool {
  opaque

  claim if result { 0 <= @start() < @end() <= @all.size }
  claim if result { @pass.suits(@list) and 0 <= @first_page < @list.page_count() }

  @pass.suits(@list)
    and 0 <= @first_page < @list.page_count()
    and @first_page % @pass.run_pages == 0
    and 0 <= @start() < @end() <= @all.size
    and has_sorted_runs(@all, @run_size())
}

spec fn Group.run_count(self) -> Int {
  require 0 <= @first_page < @list.page_count()

  @pass.run_count(@list.page_count() - @first_page)
}

spec fn Group.run_start(self, run: Int) -> Int {
  opaque

  @start() + run * @run_size()
}

spec fn Group.run_of(self, position: Int) -> Int {
  opaque

  claim if position >= @start() {
    result >= 0 and @run_start(result) <= position < @run_start(result + 1)
  }

  (position - @start()) / @run_size()
}

spec fn Group.starts_run(self, position: Int) -> Bool { position == @run_start(@run_of(position)) }

spec fn Group.ends_run(self, position: Int) -> Bool {
  position + 1 == @end() or @starts_run(position + 1)
}

spec fn Group.buffer_of(self, position: Int) -> Int { min(@run_of(position), @pass.buffers - 1) }

// Whether this is the first book of its run that the cursor hasn't passed.
spec fn Group.is_head(self, entry: Entry, cursor: Entry) -> Bool {
  0 <= @start() <= entry.position < @end() <= @all.size
    and entry == entry_at(@all, entry.position)
    and not entry.is_before(cursor)
    and (@starts_run(entry.position)
      or (entry.position > 0 and entry_at(@all, entry.position - 1).is_before(cursor)))
}

// Whether the index has just the heads that are before position `limit`.
spec fn Group.has_heads(self, held: [Entry], cursor: Entry, limit: Int) -> Bool {
  opaque

  every entry: Entry {
    held.count_of(entry) == Int(@is_head(entry, cursor) and entry.position < limit)
  }
}

// The same cursor, among the group's own books.
spec fn Group.within(self, cursor: Entry) -> Entry {
  Entry { key: cursor.key, position: cursor.position - @start() }
}

// Whether the index and the output are as they should be when the merge has reached the cursor.
spec fn Group.is_at(self, cursor: Entry, held: [Entry], output: [Book]) -> Bool {
  opaque

  @is_valid()
    and @start() <= cursor.position <= @end()
    and @has_heads(held, cursor, @end())
    and output == sorted_before(@books(), @within(cursor))
}

// Whether the page of the book at this position is in its run's buffer.
spec fn Group.has_book(self, buffers: [[u8]], position: Int) -> Bool {
  buffers.get(@buffer_of(position)) is some(buffer)
    and @list.is_page_in(buffer, position / @list.books_per_page(), @all)
}

// Whether each run that has a buffer of its own has its head's page there.
spec fn Group.has_pages(self, held: [Entry], buffers: [[u8]]) -> Bool {
  opaque

  every entry in held {
    @run_of(entry.position) >= @pass.buffers - 1 or @has_book(buffers, entry.position)
  }
}

// Whether the runs before this one have their first books in the index.
spec fn Group.has_begun(self, run: Int, state: State) -> Bool {
  state.held.size == run
    and @has_heads(state.held, Entry { key: -1, position: @start() }, @run_start(run))
    and @has_pages(state.held, state.buffers)
    and @has_shared_page(state.held, state.shared_page)
}

// `output` is that of the whole pass, so it begins with the earlier groups.
spec fn Group.has_reached(self, cursor: Entry, state: State, output: [Book]) -> Bool {
  0 <= @start() <= output.size
    and @is_at(cursor, state.held, output[@start()..])
    and @has_pages(state.held, state.buffers)
    and @has_shared_page(state.held, state.shared_page)
}

spec fn differ_only_at(after: [[u8]], before: [[u8]], number: Int) -> Bool {
  after.size == before.size
    and every other in 0..before.size { other == number or after[other] == before[other] }
}

proof fn group_is_valid(group: Group) {
  spec (list, pass) = (group.list, group.pass)

  require pass.suits(list), 0 <= group.first_page < list.page_count()
  require group.first_page % (pass.fan_in * pass.run_pages) == 0
  require has_sorted_runs(group.all, pass.run_pages * list.books_per_page())

  claim group.is_valid() and group.start() == list.start_of(group.first_page)
}

proof fn group_in_pages(group: Group) {
  spec end_page =
    min(group.first_page + group.pass.fan_in * group.pass.run_pages, group.list.page_count())

  require group.is_valid()

  claim group.first_page < end_page
  claim group.start() == group.list.start_of(group.first_page)
    and group.end() == group.list.start_of(end_page)
}

proof fn add_group(group: Group, done: [Book], more: [Book]) {
  spec pages = group.pass.fan_in * group.pass.run_pages
  spec size = pages * group.list.books_per_page()

  require group.is_valid(), group.first_page % pages == 0
  require is_sorted_in_runs(done, group.all[..group.start()], size)
  require done.is_prefix_of(more), is_stable_sort(more[done.size..], group.books())

  claim group.end() == group.list.start_of(group.first_page + pages)
  claim is_sorted_in_runs(more, group.all[..group.end()], size)
  claim (group.first_page + pages) % pages == 0

  lists.run_of_pages(group.list, group.first_page, pages)
  order.add_run(done, group.all[..group.start()], more[done.size..], group.books(), size)
}

proof fn runs_in_order(group: Group, a: Int, b: Int) {
  require a <= b
  claim group.run_start(a) <= group.run_start(b) and group.run_start(0) == group.start()
}

proof fn is_in_run(group: Group, position: Int, run: Int) {
  require run >= 0, group.run_start(run) <= position < group.run_start(run + 1)
  claim position >= group.start() and group.run_of(position) == run
}

// A run's first position, in pages.
proof fn run_starts_at(group: Group, run: Int) {
  require group.is_valid()
  claim group.run_start(run)
    == (group.first_page + run * group.pass.run_pages) * group.list.books_per_page()
  claim group.end() == min(group.run_start(group.pass.fan_in), group.all.size)
}

proof fn run_begins(group: Group, run: Int) {
  spec page = group.first_page + run * group.pass.run_pages
  spec position = group.run_start(run)

  require group.is_valid(), 0 <= run < group.run_count()

  claim 0 <= page < group.list.page_count()
  claim position == page * group.list.books_per_page() and position == group.list.start_of(page)
  claim position / group.list.books_per_page() == page
  claim group.start() <= position < group.end() and group.run_of(position) == run
  claim (run + 1) * entry_size(group.list.layout.key_size)
    <= group.pass.fan_in * entry_size(group.list.layout.key_size)
}

// How the code finds a position's page and run, and those of the next.
proof fn locate(group: Group, position: Int) {
  spec per_page = group.list.books_per_page()
  spec page = position / per_page
  spec slot = position % per_page
  spec run = group.run_of(position)
  spec run_end = (group.first_page + (run + 1) * group.pass.run_pages) * per_page

  require group.is_valid(), group.start() <= position < group.end()

  claim group.first_page <= page < group.list.page_count()
  claim position == group.list.start_of(page) + slot and position < group.list.start_of(page + 1)
  claim run == (page - group.first_page) / group.pass.run_pages and run < group.run_count()
  claim 0 <= run_end <= 2 * (group.list.count + per_page)
  claim group.ends_run(position) == (position + 1 == min(run_end, group.list.count))
  claim if not group.ends_run(position) {
    group.run_of(position + 1) == run
      and if slot + 1 == per_page {
        (position + 1) / per_page == page + 1
          and page + 1 < group.list.page_count()
          and group.list.start_of(page + 1) == position + 1
      } else {
        (position + 1) / per_page == page and position + 1 < group.list.start_of(page + 1)
      }
  }

  run_starts_at(group, run)
  run_starts_at(group, run + 1)
  first = group.first_page + run * group.pass.run_pages
  quotient_bound(position, per_page, first)
  division_is_unique(page - group.first_page, group.pass.run_pages, run, page - first)
  lists.page_range(group.list, page, page + 1)
  scaling_keeps_order(first + group.pass.run_pages, 2 * group.list.page_count(), per_page)
  if run >= group.pass.fan_in { runs_in_order(group, group.pass.fan_in, run) }

  next_in_run(group, position)
  if slot + 1 != per_page { index_splits(page, slot + 1, per_page) }
}

proof fn next_in_run(group: Group, position: Int) {
  spec run = group.run_of(position)

  require position >= group.start()

  claim group.starts_run(position + 1) == (position + 1 == group.run_start(run + 1))
  claim group.run_of(position + 1) == run + Int(group.starts_run(position + 1))
}

// A book's key is no less than that of any before it in its run.
proof fn run_has_order(group: Group, earlier: Int, later: Int) {
  spec run = group.run_of(later)

  require group.is_valid(),
    group.start() <= earlier <= later < group.end(),
    group.run_start(run) <= earlier

  claim group.all[earlier].key <= group.all[later].key

  lists.run_of_pages(group.list, group.first_page, group.pass.run_pages)
  number = group.first_page / group.pass.run_pages + run
  order.run_is_sorted(group.all, group.run_size(), number, later + 1)
}

proof fn begin_index(group: Group, buffers: [[u8]]) {
  spec cursor = Entry { key: -1, position: group.start() }

  claim group.has_heads([], cursor, group.run_start(0)) and group.has_pages([], buffers)
}

proof fn add_head(
  group: Group,
  run: Int,
  held: [Entry],
  buffers: [[u8]],
  after: [Entry],
  loaded: [[u8]],
) {
  spec cursor = Entry { key: -1, position: group.start() }
  spec (position, limit) = (group.run_start(run), group.run_start(run + 1))

  require group.is_valid(), group.start() <= position < group.end(), group.run_of(position) == run
  require group.has_heads(held, cursor, position), group.has_pages(held, buffers)
  require is_permutation(after, held + [entry_at(group.all, position)])
  require differ_only_at(loaded, buffers, group.buffer_of(position)),
    group.has_book(loaded, position)

  claim group.has_heads(after, cursor, limit) and group.has_pages(after, loaded)

  unfold group.has_heads(held, cursor, position)
  prove every entry: Entry {
    after.count_of(entry) == Int(group.is_head(entry, cursor) and entry.position < limit)
  } by {
    if position <= entry.position < limit { is_in_run(group, entry.position, run) }
  }

  unfold group.has_heads(after, cursor, limit)

  unfold group.has_pages(held, buffers)
  prove every entry in after {
    group.run_of(entry.position) >= group.pass.buffers - 1 or group.has_book(loaded, entry.position)
  } by {
    prove after.count_of(entry) > 0
    if entry.position != position {
      prove held.count_of(entry) > 0 and group.run_of(entry.position) != run
    }
  }

  unfold group.has_pages(after, loaded)
}

proof fn begin_output(group: Group, held: [Entry]) {
  spec cursor = Entry { key: -1, position: group.start() }

  require group.is_valid(), group.has_heads(held, cursor, group.run_start(group.run_count()))

  claim group.is_at(cursor, held, [])

  locate(group, group.end() - 1)
}

// The index has an entry that's no later than any book that hasn't been output.
proof fn book_has_head(group: Group, cursor: Entry, held: [Entry], position: Int) {
  spec book = entry_at(group.all, position)

  require group.is_valid(), group.has_heads(held, cursor, group.end())
  require group.start() <= position < group.end(), not book.is_before(cursor)
  decreases position

  claim any entry in held { not book.is_before(entry) }

  if not group.is_head(book, cursor) {
    run_has_order(group, position - 1, position)
    book_has_head(group, cursor, held, position - 1)
  }
}

proof fn held_is_head(group: Group, cursor: Entry, held: [Entry], entry: Entry) {
  require group.has_heads(held, cursor, group.end())
  claim held.count_of(entry) == Int(group.is_head(entry, cursor))
}

proof fn first_is_next(group: Group, cursor: Entry, held: [Entry], output: [Book]) {
  spec first = held[0]
  spec after = Entry { key: first.key, position: first.position + 1 }

  require group.is_at(cursor, held, output), held.size > 0
  require every entry in held { not entry.is_before(first) }

  claim group.is_valid()
    and group.has_heads(held, cursor, group.end())
    and group.is_head(first, cursor)
  claim output + [group.all[first.position]] == sorted_before(group.books(), group.within(after))
  claim output.size < group.books().size

  (books, from, to) = (group.books(), group.within(cursor), group.within(first))
  prove every at in 0..books.size {
    entry_at(books, at).is_before(from) or not entry_at(books, at).is_before(to)
  } by {
    book_has_head(group, cursor, held, group.start() + at)
  }

  progress.skip(books, from, to)
  progress.pass_books(books, first.key, to.position, to.position + 1)
}

proof fn first_has_page(group: Group, held: [Entry], buffers: [[u8]]) {
  require held.size > 0, group.has_pages(held, buffers)
  claim group.run_of(held[0].position) >= group.pass.buffers - 1
    or group.has_book(buffers, held[0].position)
}

// Whether `after` is the index with its first entry moved on to the next book of its run.
spec fn Group.is_advanced(self, after: [Entry], held: [Entry]) -> Bool {
  require held.size > 0

  next = held[0].position + 1
  if @ends_run(held[0].position) { return is_permutation(after, held[1..]) }
  0 <= next < @all.size and is_permutation(after, held.with_item_at(0, entry_at(@all, next)))
}

proof fn take_first(group: Group, cursor: Entry, held: [Entry], output: [Book], after: [Entry]) {
  spec first = held[0]
  spec moved = Entry { key: first.key, position: first.position + 1 }

  require group.is_at(cursor, held, output), held.size > 0
  require every entry in held { not entry.is_before(first) }
  require group.is_advanced(after, held), 0 <= first.position < group.all.size

  claim group.is_at(moved, after, output + [group.all[first.position]])

  first_is_next(group, cursor, held, output)
  if not group.ends_run(first.position) { run_has_order(group, first.position, first.position + 1) }
  prove every entry: Entry {
    after.count_of(entry) == Int(group.is_head(entry, moved) and entry.position < group.end())
  } by {
    if group.is_head(entry, moved) and not group.starts_run(entry.position) {
      if not entry_at(group.all, entry.position - 1).is_before(cursor) {
        book_has_head(group, cursor, held, entry.position - 1)
      }
    }
  }
}

proof fn one_head_per_run(group: Group, cursor: Entry, a: Entry, b: Entry) {
  require group.is_valid(),
    group.is_head(a, cursor),
    group.is_head(b, cursor),
    a.position < b.position
  claim group.run_of(a.position) != group.run_of(b.position)

  if group.run_of(a.position) == group.run_of(b.position) {
    run_has_order(group, a.position, b.position - 1)
  }
}

proof fn pages_are_kept(
  group: Group,
  cursor: Entry,
  held: [Entry],
  output: [Book],
  buffers: [[u8]],
  after: [Entry],
  loaded: [[u8]],
) {
  spec first = held[0]

  require group.is_at(cursor, held, output), held.size > 0, group.is_advanced(after, held)
  require group.has_pages(held, buffers),
    differ_only_at(loaded, buffers, group.buffer_of(first.position))
  require group.ends_run(first.position) or group.has_book(loaded, first.position + 1)

  claim group.has_pages(after, loaded)

  held_is_head(group, cursor, held, first)
  prove every entry in after {
    group.run_of(entry.position) >= group.pass.buffers - 1 or group.has_book(loaded, entry.position)
  } by {
    prove held[1..].count_of(entry) > 0
    if entry.position < first.position { one_head_per_run(group, cursor, entry, first) }
  }
}

proof fn all_are_taken(group: Group, cursor: Entry, held: [Entry], output: [Book]) {
  require group.is_at(cursor, held, output), held.size == 0 or output.size >= group.books().size
  require every entry in held { not entry.is_before(held[0]) }
  claim held.size == 0 and is_stable_sort(output, group.books())

  if held.size > 0 { first_is_next(group, cursor, held, output) }
  prove every at in 0..group.books().size {
    entry_at(group.books(), at).is_before(group.within(cursor))
  } by {
    book_has_head(group, cursor, held, group.start() + at)
  }

  progress.all_are_passed(group.books(), group.within(cursor))
}
