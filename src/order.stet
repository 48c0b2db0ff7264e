// For proofs: what it means to sort books stably.

// A record, and its key as a number. Keys of one size are in the same order as their numbers.
pub spec data Book { key: Int, bytes: [u8] } where key >= 0
