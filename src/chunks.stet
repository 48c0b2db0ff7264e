// For proofs: bytes as a list of chunks of one size, such as pages, records or index entries.
//
// The multiplications that find a chunk are all here, so other proofs only deal with lists.

// Bytes that are left over at the end are ignored.
pub spec fn chunks_of(bytes: [u8], size: Int) -> [[u8]] {
  opaque

  require size >= 1
  claim result.size == bytes.size / size
  claim every chunk in result { chunk.size == size }

  range_list(0, bytes.size / size).map(number => bytes[number * size..(number + 1) * size])
}

pub proof fn chunk_is_at(bytes: [u8], size: Int, number: Int) {
  require size >= 1, 0 <= number < bytes.size / size
  claim 0 <= number * size <= bytes.size - size
  claim chunks_of(bytes, size)[number] == bytes[number * size..number * size + size]
}

pub proof fn chunks_of_part(bytes: [u8], size: Int, start: Int, end: Int) {
  require size >= 1, 0 <= start <= end <= bytes.size / size
  claim 0 <= start * size <= end * size <= bytes.size
  claim chunks_of(bytes[start * size..end * size], size) == chunks_of(bytes, size)[start..end]
}

pub proof fn chunks_of_joined(front: [u8], back: [u8], size: Int, count: Int) {
  require size >= 1, front.size == count * size
  claim chunks_of(front, size).size == count
  claim chunks_of(front + back, size) == chunks_of(front, size) + chunks_of(back, size)

  prove every number in 0..count + back.size / size {
    chunks_of(front + back, size)[number]
      == (chunks_of(front, size) + chunks_of(back, size))[number]
  } by {
    chunk_is_at(front + back, size, number)
  }
}

// A change within one chunk leaves the others alone.
pub proof fn one_chunk_changes(before: [u8], after: [u8], size: Int, number: Int, chunk: [u8]) {
  require size >= 1, 0 <= number < before.size / size, chunk.size == size
  require 0 <= number * size <= before.size - size
  require after == before[..number * size] + chunk + before[number * size + size..]
  claim chunks_of(after, size) == chunks_of(before, size).with_item_at(number, chunk)
}
