// Lemmas about the bits of addresses, and their order.

part of prefixes

pub proof fn one_cover_of_each_length(a: Prefix, b: Prefix, address: Address) {
  about a.covers(address), b.covers(address)
  claim if a.covers(address) and b.covers(address) and a.length == b.length { a == b }
}

// Addresses that share a prefix share all of their shorter ones.
pub proof fn shorter_covers_too(long: Prefix, short: Prefix, a: Address, b: Address) {
  require long.covers(a), long.covers(b), short.covers(a), short.length <= long.length
  claim short.covers(b)

  prove short.holds(b)
}

proof fn bits_tell_addresses_apart(a: Address, b: Address) {
  claim if a.width() == b.width() and every bit in 0..128 { a.has_bit(bit) == b.has_bit(bit) } {
    a == b
  } by {
    prove every at in 0..16 { a.byte(at) == b.byte(at) } by {
      prove every bit in 0..8 { a.has_bit(8 * at + bit) == b.has_bit(8 * at + bit) }
      bits_tell_bytes_apart(a.byte(at), b.byte(at))
    }
  }
}

proof fn bits_tell_bytes_apart(a: u8, b: u8) {
  claim if every bit in 0..8 { byte_has_bit(a, bit) == byte_has_bit(b, bit) } { a == b } by bits
}

pub proof fn keys_tell_addresses_apart(a: Address, b: Address) {
  claim (a.sort_key() == b.sort_key()) == (a == b)
}

// A prefix's addresses come in one run, which starts at its first.
pub proof fn are_adjacent(prefix: Prefix, between: Address, address: Address) {
  claim if prefix.covers(address) { prefix.first.sort_key() <= address.sort_key() }
  claim if prefix.covers(address)
      and prefix.first.sort_key() <= between.sort_key() <= address.sort_key() {
    prefix.holds(between)
  }

  if prefix.covers(address) {
    prefix_masks_key(address, prefix.length)
    prefix_masks_key(between, prefix.length)
    (_, high, low) = address.sort_key()
    (_, between_high, between_low) = between.sort_key()
    masking_keeps_runs(between_high, high, Int(prefix.length))
    masking_keeps_runs(between_low, low, address.low_length(prefix.length))
  }
}

// How many of the bits of a sort key's last word are within this length, counting IPv4's padding.
spec fn Address.low_length(self, length: u8) -> Int { Int(length) + 64 - @width() }

spec fn masked(word: u64, length: Int) -> u64 {
  if length <= 0 { 0 } else if length >= 64 { word } else { word & ~(u64.max_value() >> length) }
}

proof fn masking_keeps_runs(between: u64, word: u64, length: Int) {
  claim masked(word, length) <= word
  claim if masked(word, length) <= between <= word {
    masked(between, length) == masked(word, length)
  }
}

proof fn prefix_masks_key(address: Address, length: u8) {
  spec key = address.sort_key()

  claim address.prefix(length).first.sort_key()
    == (key.0, masked(key.1, length), masked(key.2, address.low_length(length)))

  kept = address.prefix(length).first
  prove every at in 0..16 {
    kept.byte(at) == kept_byte(address.byte(at), Int(length) - 8 * at)
  }

  if address is :v4(a) and kept is :v4(b) {
    // An IPv4 key is a word whose first four bytes are zero.
    masks_word(
      [0, 0, 0, 0, a[0], a[1], a[2], a[3]],
      [0, 0, 0, 0, b[0], b[1], b[2], b[3]],
      Int(length) + 32,
    )
  }

  if address is :v6(a) and kept is :v6(b) {
    masks_word(a[..8], b[..8], length)
    masks_word(a[8..], b[8..], Int(length) - 64)
  }
}

spec fn kept_byte(byte: u8, length: Int) -> u8 {
  if length <= 0 { 0 } else if length >= 8 { byte } else { byte & ~(u8(0xff) >> length) }
}

proof fn masks_word(bytes: [u8], kept: [u8], length: Int) {
  require bytes.size == 8, kept.size == 8, -64 <= length < 512
  require every at in 0..8 { kept[at] == kept_byte(bytes[at], length - 8 * at) }
  claim kept.load_be64(0) == masked(bytes.load_be64(0), length)
}
