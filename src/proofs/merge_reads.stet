// The reads that a merge has made, and those that its index's entries will cause, never come to
// more than it's allowed for the runs that it has begun.

part of merge

// The reads that are allowed for the groups from this page on.
spec fn reads_from(list: BookList, all: [Book], pass: MergePass, page: Int) -> Int {
  max(list.page_count() - page, 0)
    + pass.most_rereads(list.count - list.start_of(page), list.books_per_page(), key_count(all))
}

// Whether the last buffer has more than one run.
spec fn Group.is_crowded(self) -> Bool { @run_start(@pass.buffers) < @end() }

spec fn Group.is_shared(self, run: Int) -> Bool { run >= @pass.buffers - 1 }

spec fn Group.page_at(self, run: Int) -> Int {
  min(@first_page + min(run, @pass.fan_in) * @pass.run_pages, @list.page_count())
}

// The reads that are allowed for the group's runs from this one on.
spec fn Group.reads_from(self, run: Int) -> Int {
  opaque

  claim result >= 0

  sharing = @end() - @run_start(max(run, @pass.buffers - 1))
  turns = if @is_crowded() { most_turns(sharing, @run_size(), key_count(@all)) } else { 0 }
  @page_at(@pass.fan_in) - @page_at(run) + turns
}

// The key of the book before this one in its run.
spec fn Group.key_before(self, position: Int) -> Int {
  if @starts_run(position) { -1 } else { @all.get(position - 1)?.key else -1 }
}

// Whether another run may have taken the buffer before this book's turn. That can't happen between
// two books with one key, since they come out together.
spec fn Group.may_reread(self, position: Int) -> Bool {
  @is_crowded()
    and @is_shared(@run_of(position))
    and @all.get(position)?.key != @key_before(position)
}

// The reads that it takes to output a run's books from this one on.
spec fn Group.reads_for(self, position: Int) -> Int {
  opaque

  decreases @end() - position
  claim result >= 0

  if position >= @end() or @ends_run(position) { return Int(@may_reread(position)) }
  ends_page = position % @list.books_per_page() + 1 == @list.books_per_page()
  Int(@may_reread(position)) + Int(ends_page) + @reads_for(position + 1)
}

spec fn Group.reads_owed(self, held: [Entry]) -> Int {
  held.sum(entry => @reads_for(entry.position))
}

spec fn Group.is_at_hand(self, position: Int, shared_page: Int?) -> Bool {
  not @is_shared(@run_of(position))
    or @may_reread(position)
    or shared_page == position / @list.books_per_page()
}

// Whether each head in the shared buffer has its page there, unless a reread is allowed for.
spec fn Group.has_shared_page(self, held: [Entry], shared_page: Int?) -> Bool {
  opaque

  claim if held.size == 0 { result }

  every entry in held { @is_at_hand(entry.position, shared_page) }
}

spec fn Group.run_books(self, run: Int) -> [Book] {
  @all.slice(@run_start(run), min(@run_start(run + 1), @end())) else []
}

proof fn group_is_paid(group: Group) {
  spec (list, all, pass) = (group.list, group.all, group.pass)

  require group.is_valid()

  claim group.reads_from(0)
    <= reads_from(list, all, pass, group.first_page)
      - reads_from(list, all, pass, group.first_page + pass.fan_in * pass.run_pages)
}

// Between two books of a run, the keys that are left lose the first one's, unless they already had.
proof fn keys_left_in_run(group: Group, position: Int) {
  spec books = group.run_books(group.run_of(position))
  spec key = group.all[position].key

  require group.is_valid(), group.start() <= position < group.end()

  claim keys_above(books, group.key_before(position))
    == keys_above(books, key) + Int(key != group.key_before(position))

  run = group.run_of(position)
  start = group.run_start(run)
  if key != group.key_before(position) {
    if position > start { run_has_order(group, position - 1, position) }
    prove every at in 0..books.size {
      books[at].key <= group.key_before(position) or key <= books[at].key
    } by {
      if start + at < position {
        run_has_order(group, start + at, position - 1)
      } else {
        run_has_order(group, position, start + at)
      }
    }

    key_counts.raise_floor(books, group.key_before(position), key)
  }
}

// What's left of a run takes a read for each later page, and perhaps one for each key.
proof fn rest_of_run(group: Group, position: Int) {
  spec run = group.run_of(position)
  spec keys_left = keys_above(group.run_books(run), group.key_before(position))
  spec later_pages = group.page_at(run + 1) - 1 - position / group.list.books_per_page()

  require group.is_valid(), group.start() <= position < group.end()
  decreases group.end() - position

  claim group.reads_for(position)
    <= later_pages + if group.is_crowded() and group.is_shared(run) { keys_left } else { 0 }

  locate(group, position)
  keys_left_in_run(group, position)
  if not group.ends_run(position) { rest_of_run(group, position + 1) }
}

proof fn run_is_paid(group: Group, run: Int, held: [Entry], after: [Entry]) {
  spec position = group.run_start(run)

  require group.is_valid(), 0 <= run < group.run_count(), 0 <= position < group.all.size
  require is_permutation(after, held + [entry_at(group.all, position)])

  claim 1 + group.reads_owed(after) - group.reads_owed(held)
    <= group.reads_from(run) - group.reads_from(run + 1)

  run_begins(group, run)
  rest_of_run(group, position)
  prove group.reads_owed(after) == group.reads_owed(held) + group.reads_for(position)

  key_counts.fewer_keys(group.run_books(run), group.all, -1)
}

proof fn reread_is_owed(group: Group, held: [Entry]) {
  require held.size > 0
  claim Int(group.may_reread(held[0].position)) <= group.reads_owed(held)
}

proof fn book_is_paid(group: Group, held: [Entry], after: [Entry]) {
  spec position = held[0].position
  spec ends_page = position % group.list.books_per_page() + 1 == group.list.books_per_page()

  require held.size > 0, position < group.end(), group.is_advanced(after, held)

  claim group.reads_owed(held) - group.reads_owed(after)
    == Int(group.may_reread(position)) + Int(ends_page and not group.ends_run(position))

  prove held == [held[0]] + held[1..]
}

// If the last buffer isn't crowded, there's no run after its own.
proof fn alone_in_buffer(group: Group, position: Int) {
  require group.start() <= position < group.end(), not group.is_crowded()
  claim group.run_of(position) < group.pass.buffers
}

proof fn share_new_run(
  group: Group,
  run: Int,
  held: [Entry],
  shared_page: Int?,
  after: [Entry],
  new_page: Int?,
) {
  spec cursor = Entry { key: -1, position: group.start() }
  spec position = group.run_start(run)

  require group.is_valid(), group.start() <= position < group.end(), group.run_of(position) == run
  require group.has_heads(held, cursor, position), group.has_shared_page(held, shared_page)
  require is_permutation(after, held + [entry_at(group.all, position)])
  require if group.is_shared(run) {
    new_page == position / group.list.books_per_page()
  } else {
    new_page == shared_page
  }

  claim group.has_shared_page(after, new_page)

  prove every entry in after { group.is_at_hand(entry.position, new_page) } by {
    if entry.position != position {
      prove held.count_of(entry) > 0 and group.starts_run(entry.position)
      if not group.is_crowded() {
        alone_in_buffer(group, position)
        alone_in_buffer(group, entry.position)
      }
    }
  }
}

proof fn first_has_shared_page(group: Group, held: [Entry], shared_page: Int?) {
  require held.size > 0, group.has_shared_page(held, shared_page)
  claim group.is_at_hand(held[0].position, shared_page)
}

proof fn shared_page_is_kept(
  group: Group,
  cursor: Entry,
  held: [Entry],
  output: [Book],
  shared_page: Int?,
  after: [Entry],
  new_page: Int?,
) {
  spec first = held[0]

  require group.is_at(cursor, held, output), held.size > 0, group.is_advanced(after, held)
  require every entry in held { not entry.is_before(first) }
  require group.has_shared_page(held, shared_page)
  require group.is_shared(group.run_of(first.position)) or new_page == shared_page
  require group.ends_run(first.position) or group.is_at_hand(first.position + 1, new_page)

  claim group.has_shared_page(after, new_page)

  first_is_next(group, cursor, held, output)
  unfold group.has_shared_page(held, shared_page)
  prove held == [first] + held[1..]
  prove every entry in after { group.is_at_hand(entry.position, new_page) } by {
    prove after.count_of(entry) > 0
    prove held[1..].count_of(entry) > 0
    held_is_head(group, cursor, held, entry)
    prove held.has(entry) and entry != first
    if not group.is_crowded() {
      alone_in_buffer(group, first.position)
      alone_in_buffer(group, entry.position)
      if entry.position < first.position {
        one_head_per_run(group, cursor, entry, first)
      } else {
        one_head_per_run(group, cursor, first, entry)
      }
    }
  }

  unfold group.has_shared_page(after, new_page)
}
