part of index

spec fn decoded(entry: [u8], key_size: Int) -> Entry {
  require key_size >= 1, entry.size == key_size + position_size

  entry_of(entry[..key_size], little_endian(entry[key_size..]))
}

// Every entry that the bytes have room for, whether or not it's in use.
spec fn slots_in(entries: [u8], key_size: Int) -> [Entry] {
  opaque

  require key_size >= 1
  claim result.size == entries.size / (key_size + position_size)

  chunks_of(entries, key_size + position_size).map(entry => decoded(entry, key_size))
}

proof fn slot_is_at(entries: [u8], key_size: Int, slot: Int) {
  spec size = key_size + position_size

  require key_size >= 1, 0 <= slot < slots_in(entries, key_size).size

  claim 0 <= slot * size <= entries.size - size
  claim slots_in(entries, key_size)[slot] == decoded(entries[slot * size..][..size], key_size)

  chunk_is_at(entries, size, slot)
  unfold slots_in(entries, key_size)
}

proof fn slots_in_front(entries: [u8], key_size: Int, count: Int) {
  spec end = count * (key_size + position_size)

  require key_size >= 1, 0 <= count <= slots_in(entries, key_size).size

  claim 0 <= end <= entries.size
  claim slots_in(entries[..end], key_size) == slots_in(entries, key_size)[..count]

  chunks_of_part(entries, key_size + position_size, 0, count)
  unfold slots_in(entries, key_size)
  unfold slots_in(entries[..end], key_size)
}

proof fn one_slot_changes(before: [u8], after: [u8], key_size: Int, slot: Int, entry: [u8]) {
  spec size = key_size + position_size

  require key_size >= 1, 0 <= slot < slots_in(before, key_size).size, entry.size == size
  require 0 <= slot * size <= before.size - size
  require after == before[..slot * size] + entry + before[slot * size + size..]

  claim slots_in(after, key_size)
    == slots_in(before, key_size).with_item_at(slot, decoded(entry, key_size))

  one_chunk_changes(before, after, size, slot, entry)
  unfold slots_in(before, key_size)
  unfold slots_in(after, key_size)
}

spec fn is_heap(heap: [Entry]) -> Bool {
  opaque

  claim if heap.size == 0 { result }

  every slot in 1..heap.size { not heap[slot].is_before(heap[(slot - 1) / 2]) }
}

// Whether the children of `slot` are in order with its parent, so that either can take its place.
spec fn can_be_skipped(heap: [Entry], slot: Int) -> Bool {
  require 0 <= slot < heap.size

  slot == 0 or every child in 2 * slot + 1..min(2 * slot + 3, heap.size) {
    not heap[child].is_before(heap[(slot - 1) / 2])
  }
}

// It's a heap, except that the entry in `moving` may belong higher.
spec fn may_rise(heap: [Entry], moving: Int) -> Bool {
  opaque

  0 <= moving < heap.size and can_be_skipped(heap, moving) and every slot in 1..heap.size {
    slot == moving or not heap[slot].is_before(heap[(slot - 1) / 2])
  }
}

// It's a heap, except that the entry in `moving` may belong lower.
spec fn may_sink(heap: [Entry], moving: Int) -> Bool {
  opaque

  0 <= moving < heap.size and can_be_skipped(heap, moving) and every slot in 1..heap.size {
    (slot - 1) / 2 == moving or not heap[slot].is_before(heap[(slot - 1) / 2])
  }
}

spec fn is_first_child(heap: [Entry], slot: Int, child: Int) -> Bool {
  slot >= 0
    and 2 * slot + 1 <= child < min(2 * slot + 3, heap.size)
    and not heap[2 * slot + 1].is_before(heap[child])
    and (2 * slot + 2 == heap.size or not heap[2 * slot + 2].is_before(heap[child]))
}

proof fn begin_to_rise(heap: [Entry]) {
  require heap.size > 0, is_heap(heap[..heap.size - 1])
  claim may_rise(heap, heap.size - 1)

  unfold is_heap(heap[..heap.size - 1])
  unfold may_rise(heap, heap.size - 1)
}

proof fn rise(heap: [Entry], slot: Int) {
  spec parent = (slot - 1) / 2

  require 0 < slot < heap.size, may_rise(heap, slot), not heap[parent].is_before(heap[slot])

  claim may_rise(heap.swapped(slot, parent), parent)

  unfold may_rise(heap, slot)
  unfold may_rise(heap.swapped(slot, parent), parent)
}

proof fn end_rising(heap: [Entry], slot: Int) {
  require 0 <= slot < heap.size, may_rise(heap, slot)
  require slot == 0 or heap[(slot - 1) / 2].is_before(heap[slot])
  claim is_heap(heap)

  unfold may_rise(heap, slot)
  unfold is_heap(heap)
}

proof fn begin_to_sink(heap: [Entry], first: Entry) {
  require heap.size > 0, is_heap(heap)
  claim may_sink(heap.with_item_at(0, first), 0)

  unfold is_heap(heap)
  unfold may_sink(heap.with_item_at(0, first), 0)
}

proof fn sink(heap: [Entry], slot: Int, child: Int) {
  require may_sink(heap, slot), is_first_child(heap, slot, child), heap[child].is_before(heap[slot])
  claim may_sink(heap.swapped(slot, child), child)

  unfold may_sink(heap, slot)
  unfold may_sink(heap.swapped(slot, child), child)
}

proof fn end_sinking(heap: [Entry], slot: Int) {
  require 0 <= slot < heap.size, may_sink(heap, slot)
  require 2 * slot + 1 >= heap.size or not heap[2 * slot + 1].is_before(heap[slot])
  require 2 * slot + 2 >= heap.size or not heap[2 * slot + 2].is_before(heap[slot])
  claim is_heap(heap)

  unfold may_sink(heap, slot)
  unfold is_heap(heap)
}

proof fn heap_without_last(heap: [Entry]) {
  require heap.size > 0, is_heap(heap)
  claim is_heap(heap[..heap.size - 1])

  unfold is_heap(heap)
  unfold is_heap(heap[..heap.size - 1])
}

proof fn last_takes_first_place(heap: [Entry]) {
  spec last = heap.size - 1

  require heap.size > 1

  claim is_permutation(heap[..last].with_item_at(0, heap[last]), heap[1..])

  prove heap[..last].with_item_at(0, heap[last]) == [heap[last]] + heap[1..last]
  prove heap[1..] == heap[1..last] + [heap[last]]
}

proof fn root_is_least(heap: [Entry]) {
  require heap.size > 0, is_heap(heap)
  decreases heap.size
  claim every entry in heap { not entry.is_before(heap[0]) }

  if heap.size > 1 {
    heap_without_last(heap)
    root_is_least(heap[..heap.size - 1])
    prove not heap[heap.size - 1].is_before(heap[(heap.size - 2) / 2]) by { unfold is_heap(heap) }
  }
}
