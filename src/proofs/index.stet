part of index

spec fn decoded(entry: [u8], key_size: Int) -> Entry {
  require key_size >= 1, entry.size == key_size + position_size

  entry_of(entry[..key_size], little_endian(entry[key_size..]))
}

// Every entry that the bytes have room for, whether or not it's in use.
spec fn slots_in(entries: [u8], key_size: Int) -> [Entry] {
  opaque

  require key_size >= 1
  claim result.size == entries.size / (key_size + position_size)

  chunks_of(entries, key_size + position_size).map(entry => decoded(entry, key_size))
}

proof fn slot_is_at(entries: [u8], key_size: Int, slot: Int) {
  spec size = key_size + position_size

  require key_size >= 1, 0 <= slot < slots_in(entries, key_size).size

  claim 0 <= slot * size <= entries.size - size
  claim slots_in(entries, key_size)[slot] == decoded(entries[slot * size..][..size], key_size)

  chunk_is_at(entries, size, slot)
}

proof fn slots_in_front(entries: [u8], key_size: Int, count: Int) {
  spec end = count * (key_size + position_size)

  require key_size >= 1, 0 <= count <= slots_in(entries, key_size).size

  claim 0 <= end <= entries.size
  claim slots_in(entries[..end], key_size) == slots_in(entries, key_size)[..count]
}

proof fn one_slot_changes(before: [u8], after: [u8], key_size: Int, slot: Int, entry: [u8]) {
  spec size = key_size + position_size

  require key_size >= 1, 0 <= slot < slots_in(before, key_size).size, entry.size == size
  require 0 <= slot * size <= before.size - size
  require after == before[..slot * size] + entry + before[slot * size + size..]

  claim slots_in(after, key_size)
    == slots_in(before, key_size).with_item_at(slot, decoded(entry, key_size))

  one_chunk_changes(before, after, size, slot, entry)
}

spec fn is_heap(heap: [Entry]) -> Bool {
  opaque

  claim if heap.size == 0 { result }

  every slot in 1..heap.size { not heap[slot].is_before(heap[(slot - 1) / 2]) }
}

// Whether the children of `slot` are in order with its parent, so that either can take its place.
spec fn can_be_skipped(heap: [Entry], slot: Int) -> Bool {
  require 0 <= slot < heap.size

  slot == 0 or every child in 2 * slot + 1..min(2 * slot + 3, heap.size) {
    not heap[child].is_before(heap[(slot - 1) / 2])
  }
}

// It's a heap, except that the entry in `moving` may belong higher.
spec fn may_rise(heap: [Entry], moving: Int) -> Bool {
  opaque

  0 <= moving < heap.size and can_be_skipped(heap, moving) and every slot in 1..heap.size {
    slot == moving or not heap[slot].is_before(heap[(slot - 1) / 2])
  }
}

// It's a heap, except that the entry in `moving` may belong lower.
spec fn may_sink(heap: [Entry], moving: Int) -> Bool {
  opaque

  0 <= moving < heap.size and can_be_skipped(heap, moving) and every slot in 1..heap.size {
    (slot - 1) / 2 == moving or not heap[slot].is_before(heap[(slot - 1) / 2])
  }
}

spec fn is_first_child(heap: [Entry], slot: Int, child: Int) -> Bool {
  slot >= 0
    and 2 * slot + 1 <= child < min(2 * slot + 3, heap.size)
    and not heap[2 * slot + 1].is_before(heap[child])
    and (2 * slot + 2 == heap.size or not heap[2 * slot + 2].is_before(heap[child]))
}

proof fn rise(heap: [Entry], slot: Int) {
  spec parent = (slot - 1) / 2

  require 0 < slot < heap.size, may_rise(heap, slot), not heap[parent].is_before(heap[slot])

  claim may_rise(heap.swapped(slot, parent), parent)
}

proof fn sink(heap: [Entry], slot: Int, child: Int) {
  require may_sink(heap, slot), is_first_child(heap, slot, child), heap[child].is_before(heap[slot])
  claim may_sink(heap.swapped(slot, child), child)
}

proof fn end_sinking(heap: [Entry], slot: Int) {
  require 0 <= slot < heap.size, may_sink(heap, slot)
  require 2 * slot + 1 >= heap.size or not heap[2 * slot + 1].is_before(heap[slot])
  require 2 * slot + 2 >= heap.size or not heap[2 * slot + 2].is_before(heap[slot])
  claim is_heap(heap)
}

proof fn root_is_least(heap: [Entry]) {
  require heap.size > 0, is_heap(heap)
  decreases heap.size
  claim every entry in heap { not entry.is_before(heap[0]) }

  if heap.size > 1 { root_is_least(heap[..heap.size - 1]) }
}
