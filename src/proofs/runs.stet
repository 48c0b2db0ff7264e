part of runs

// Whether `start..end` has been sorted, and the rest left alone.
spec fn is_sorted_within(after: [Book], before: [Book], start: Int, end: Int) -> Bool {
  0 <= start <= end <= before.size
    and after.size == before.size
    and after[..start] == before[..start]
    and after[end..] == before[end..]
    and is_stable_sort(after[start..end], before[start..end])
}

spec fn exchanged<T: Exact>(items: [T], start: Int, middle: Int, end: Int) -> [T] {
  require 0 <= start <= middle <= end <= items.size

  items[..start] + items[middle..end] + items[start..middle] + items[end..]
}

proof fn exchange_by_bytes(layout: Layout, bytes: [u8], start: Int, middle: Int, end: Int) {
  spec size = layout.record_size

  require 0 <= start <= middle <= end <= layout.books_in(bytes).size

  claim 0 <= start * size <= middle * size <= end * size <= bytes.size
  claim layout.books_in(exchanged(bytes, start * size, middle * size, end * size))
    == exchanged(layout.books_in(bytes), start, middle, end)

  lists.books_in_part(layout, bytes, 0, start)
  lists.books_in_part(layout, bytes, start, middle)
  lists.books_in_part(layout, bytes, middle, end)
  (front, back) = (bytes[..start * size], bytes[end * size..])
  (left, right) = (bytes[start * size..middle * size], bytes[middle * size..end * size])
  lists.books_in_joined(layout, bytes[..end * size], back, end)
  lists.books_in_joined(layout, front, right, start)
  lists.books_in_joined(layout, front + right, left, start + end - middle)
  lists.books_in_joined(layout, front + right + left, back, end)
}

// The left side is cut at `cut`, and the right side at `other_cut`.
proof fn halves_are_ready(
  given: [Book],
  split: [Book],
  start: Int,
  cut: Int,
  middle: Int,
  other_cut: Int,
  end: Int,
) {
  spec half = cut + other_cut - middle

  require 0 <= start <= cut <= middle <= other_cut <= end <= given.size
  require is_sorted(given[start..middle]), is_sorted(given[middle..end])
  require split == exchanged(given, cut, middle, other_cut)

  claim is_sorted(split[start..cut]) and is_sorted(split[cut..half])
  claim is_sorted(split[half..other_cut]) and is_sorted(split[other_cut..end])
}

proof fn halves_are_merged(
  given: [Book],
  split: [Book],
  halfway: [Book],
  merged: [Book],
  start: Int,
  cut: Int,
  middle: Int,
  other_cut: Int,
  end: Int,
) {
  spec half = cut + other_cut - middle

  require 0 <= start <= cut <= middle <= other_cut <= end <= given.size
  require is_sorted(given[start..middle]), is_sorted(given[middle..end])
  require cut == start or other_cut == end or given[cut - 1].key <= given[other_cut].key
  require cut == middle or other_cut == middle or given[other_cut - 1].key < given[cut].key
  require split == exchanged(given, cut, middle, other_cut)
  require is_sorted_within(halfway, split, start, half),
    is_sorted_within(merged, halfway, half, end)

  claim is_sorted_within(merged, given, start, end)

  (a, b) = (given[start..cut], given[cut..middle])
  (c, d) = (given[middle..other_cut], given[other_cut..end])
  quarters_merge(a, b, c, d, halfway[start..half], merged[half..end])
}

// To merge a + b with c + d, it's enough to merge a with c, and b with d.
proof fn quarters_merge(a: [Book], b: [Book], c: [Book], d: [Book], left: [Book], right: [Book]) {
  require is_sorted(a + b), is_sorted(c + d)
  require a.size == 0 or d.size == 0 or a[a.size - 1].key <= d[0].key
  require b.size == 0 or c.size == 0 or c[c.size - 1].key < b[0].key
  require is_stable_sort(left, a + c), is_stable_sort(right, b + d)
  claim is_stable_sort(left + right, a + b + c + d)

  order.has_every_book_once(left, a + c)
  order.has_every_book_once(right, b + d)

  if b.size == 0 { order.keeps_own_ties(c) } else { order.exchange_keeps_ties(b, c, b[0].key) }
  order.keeps_own_ties(d)
  order.ties_kept_in_parts(a, c + b, a, b + c)
  order.ties_kept_in_parts(left, right, a + c, b + d)
  order.ties_kept_in_turn(left + right, a + c + b + d, a + b + c + d)
}

proof fn pair_is_ready(books: [Book], given: [Book], width: Int, pairs: Int) {
  spec start = 2 * pairs * width
  spec middle = min(start + width, given.size)
  spec end = min(start + 2 * width, given.size)

  require width >= 1, pairs >= 0, 0 <= start < given.size, order.has_sorted_runs(given, width)
  require books.size == given.size, books[start..] == given[start..]

  claim is_sorted(books[start..middle]) and is_sorted(books[middle..end])
}

proof fn pair_is_merged(after: [Book], before: [Book], given: [Book], width: Int, pairs: Int) {
  spec start = 2 * pairs * width
  spec end = min(start + 2 * width, given.size)

  require width >= 1, pairs >= 0, 0 <= start < given.size, before.size == given.size
  require is_sorted_in_runs(before[..start], given[..start], 2 * width)
  require before[start..] == given[start..], is_sorted_within(after, before, start, end)

  claim is_sorted_in_runs(after[..end], given[..end], 2 * width) and after[end..] == given[end..]

  order.add_run(before[..start], given[..start], after[start..end], given[start..end], 2 * width)
}
