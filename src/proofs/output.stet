part of output

// An output's progress: `written` is made of `added`, and of the books that are kept among the
// first `passed` of the sorted list, which has `all`.
spec data Join { all: [Book], removals: [Int], passed: Int, added: [Book], written: [Book] }

spec fn Output.all(self) -> [Book] { @kept.sorted.on(@writer.start.pages()) }

spec fn Output.join(self) -> Join {
  Join {
    all: @all(),
    removals: @kept.removals,
    passed: @passed,
    added: @added,
    written: @writer.added,
  }
}

// The least key that the sorted list's next book can have, if it gets through the check of order.
spec fn Join.next_key(self) -> Int {
  require 0 <= @passed < @all.size

  max(@all[@passed].key, @all[max(@passed - 1, 0)].key)
}

// No tie has changed places, and the sorted list's next book belongs after all that's been written.
spec fn Join.is_valid(self) -> Bool {
  opaque

  0 <= @passed <= @all.size
    and is_sorted(@all[..@passed])
    and keeps_ties(@written, without(@all[..@passed], @removals) + @added)
    and (if @passed < @all.size {
      is_up_to(@added, @next_key() - 1) and is_up_to(@written, @next_key())
    })
    and (if is_sorted(@added) { is_sorted(@written) })
    and (if @all.size == 0 { @written == @added })
}

spec fn is_up_to(books: [Book], key: Int) -> Bool {
  every book in books { book.key <= key }
}

// Whether no kept book has been written ahead of the books that the pass has output.
spec fn Join.has_waited(self) -> Bool {
  opaque

  if is_sorted(@added) { is_up_to(@written, @added.last()?.key else -1) }
}

// Whether the counts agree with the books that have been passed and written.
spec fn Output.has_counted(self) -> Bool {
  sorted = @kept.sorted
  @join().is_valid()
    and @kept.is_valid()
    and @kept.has_removed(@removed, @passed)
    and @passed <= sorted.count
    and @writer.added.size == @passed - @removed + @added.size
    and @reader.books == sorted
    and 0 <= @pages_read() <= sorted.page_count()
    and sorted.start_of(@pages_read() - 1) <= @passed <= sorted.start_of(@pages_read())
}

// Whether `rest` has the sorted list's page that was last read, and then the key that was last
// passed.
spec fn Output.holds_input(self, rest: [u8]) -> Bool {
  opaque

  size = @kept.sorted.buffer_size()
  @has_counted()
    and (@kept.sorted.count == 0 or (size <= rest.size and @holds(rest[..size], rest[size..])))
}

spec fn Output.holds(self, input: [u8], last_key: [u8]) -> Bool {
  input.size == @kept.sorted.buffer_size()
    and last_key.size == @kept.sorted.layout.key_size
    and (if @reader.held is some(page) { @kept.sorted.is_page_in(input, page, @all()) })
    and (if 0 < @passed <= @all().size { big_endian(last_key) == @all()[@passed - 1].key })
}

// Whether the flash and the output page are as the output left them.
spec fn Output.can_write(self, flash: Flash, output: [u8]) -> Bool {
  @kept.sorted.can_pass_to(@writer.books, flash)
    and @writer.is_ready(flash, output)
    and @kept.sorted.on(flash.pages()) == @all()
    and flash.reads >= @writer.start.reads
}

spec fn Output.can_pass(self, flash: Flash, buffer: [u8]) -> Bool {
  size = @writer.books.buffer_size()
  @page_end == size
    and buffer.size == size + @kept.memory_needed()
    and @can_write(flash, buffer[..size])
    and @holds_input(buffer[size..])
}

spec fn Output.has_room_for(self, limit: [u8]?) -> Bool {
  @kept.count() + @added.size <= @writer.books.count
    and if limit is some(key) { key.size == @kept.sorted.layout.key_size }
}

// Whether the sorted list has ended, or its next key is above the limit.
spec fn Output.is_past(self, limit: [u8]?) -> Bool {
  @passed >= @all().size or (limit is some(key) and big_endian(key) < @all()[@passed].key)
}

// Whether books that had no key above the limit still have none.
spec fn keeps_within(limit: [u8]?, before: [Book], after: [Book]) -> Bool {
  if limit is some(key) and is_up_to(before, big_endian(key)) { is_up_to(after, big_endian(key)) }
}

proof fn begin_join(join: Join) {
  require join.passed == 0, join.added == [], join.written == []
  claim join.is_valid() and join.has_waited()
}

proof fn pass_book(join: Join, after: Join) {
  spec at = join.passed

  require join.is_valid(),
    0 <= at < join.all.size,
    at == 0 or join.all[at - 1].key <= join.all[at].key
  require after == Join {
    ..join,
    passed: at + 1,
    written: join.written + if join.removals.has(at) { [] } else { [join.all[at]] },
  }

  claim after.is_valid()

  (book, kept) = (join.all[at], without(join.all[..at], join.removals))

  // The book moves ahead of the added ones, whose keys are all smaller.
  if not join.removals.has(at) {
    order.keeps_own_ties([book])
    order.keeps_own_ties(kept)
    order.ties_kept_in_parts(join.written, [book], kept + join.added, [book])
    order.exchange_keeps_ties([book], join.added, book.key)
    order.ties_kept_in_parts(kept, join.added + [book], kept, [book] + join.added)
    prove (kept + join.added) + [book] == kept + (join.added + [book])
    prove (kept + [book]) + join.added == kept + ([book] + join.added)
    order.ties_kept_in_turn(
      after.written,
      kept + (join.added + [book]),
      kept + ([book] + join.added),
    )
  }
}

// `join` is where `before` has got to by passing the books that go ahead of `book`.
proof fn add_book(before: Join, join: Join, book: Book, after: Join) {
  require before.has_waited(), join.is_valid(), join.added == before.added
  require if is_up_to(before.written, book.key) { is_up_to(join.written, book.key) }
  require if 0 <= join.passed < join.all.size { book.key < join.all[join.passed].key }
  require after == Join { ..join, added: join.added + [book], written: join.written + [book] }
  claim after.is_valid() and after.has_waited()

  kept = without(join.all[..join.passed], join.removals)
  order.ties_kept_in_parts(join.written, [book], kept + join.added, [book])
}

proof fn stop_at(join: Join) {
  require join.is_valid()
  claim 0 <= join.passed <= join.all.size and is_sorted(join.all[..join.passed])
}

proof fn end_join(join: Join) {
  require join.is_valid(), join.passed == join.all.size
  claim is_sorted(join.all)
    and keeps_ties(join.written, without(join.all, join.removals) + join.added)
  claim if is_sorted(join.added) { is_sorted(join.written) }
  claim if join.all.size == 0 { join.written == join.added }
}

// The next book is on the page that was last read, or on the one after.
proof fn find_page(sorted: BookList, passed: Int, pages_read: Int) {
  spec page = passed / sorted.books_per_page()

  require 0 <= passed < sorted.count, 0 <= pages_read <= sorted.page_count()
  require sorted.start_of(pages_read - 1) <= passed <= sorted.start_of(pages_read)

  claim 0 <= page < sorted.page_count() and pages_read - 1 <= page <= pages_read
  claim passed == sorted.start_of(page) + passed % sorted.books_per_page()
    and passed < sorted.start_of(page + 1)
}
