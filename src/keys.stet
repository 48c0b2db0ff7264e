// The order of keys.

must only panic explicitly

pub type Order = less | same | greater

// Compares keys as `<` does, eight bytes at a time, and tells all three outcomes apart in one pass.
pub inline fn compare(a: [u8], b: [u8]) -> Order {
  require a.size == b.size
  claim result == if a < b { Order.less } else if a == b { :same } else { :greater }
  claim (result is :less) == (big_endian(a) < big_endian(b))
  claim (result is :same) == (big_endian(a) == big_endian(b))

  proof big_endian_order(a, b)
  size = a.size
  if size < 8 {
    for at in 0..size {
      if a[at] != b[at] { return order_of(a[at], b[at]) }
    }

    return :same
  }

  var at = 0
  while at < size - 8 and a.load_be64(at) == b.load_be64(at) { at += 8 }

  // The last word may overlap bytes that were already found to be equal.
  word_at = min(at, size - 8)
  proof word_order(a, b, word_at)
  order_of(a.load_be64(word_at), b.load_be64(word_at))
}

inline fn order_of(a: u64, b: u64) -> Order {
  if a < b { :less } else if a == b { :same } else { :greater }
}

// After equal bytes, a word that differs decides the order.
proof fn word_order(a: [u8], b: [u8], at: Int) {
  require a.size == b.size, 0 <= at <= a.size - 8, a[..at] == b[..at]
  claim (a.load_be64(at) == b.load_be64(at)) == (a[..at + 8] == b[..at + 8])
  claim if a.load_be64(at) != b.load_be64(at) { (a < b) == (a.load_be64(at) < b.load_be64(at)) }

  // The equal bytes make no difference to the order.
  less_past(a, b, at)

  // Nor does anything after a word that differs.
  if a[at..][..8] != b[at..][..8] { less_before(a[at..], b[at..], 8) }
}
