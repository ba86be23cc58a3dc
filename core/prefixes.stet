// IPv4 and IPv6 addresses and prefixes. These aren't std's addr types, because C has to be able to
// fill them in, straight from an in_addr or an in6_addr.

// An address's bytes, in network order.
pub type Address = v4([u8; 4]) | v6([u8; 16])

// The addresses that share their first `length` bits with `first`.
pub data Prefix { first: Address, length: u8 }

// Sorts addresses by number, with IPv4 before IPv6.
pub type SortKey = (u8, u64, u64)

// Returns the number of bits in an address of this family.
pub fn Address.width(self) -> u8 {
  claim result == if self is :v4(_) { 32 } else { 128 }

  match self {
    :v4(_) => 32
    :v6(_) => 128
  }
}

pub fn Address.sort_key(self) -> SortKey {
  match self {
    :v4(bytes) => (4, 0, bytes.load_be32(0))
    :v6(bytes) => (6, bytes.load_be64(0), bytes.load_be64(8))
  }
}

// Bit 0 is the highest bit of the first byte.
pub spec fn Address.has_bit(self, bit: Int) -> Bool {
  bit >= 0 and byte_has_bit(@byte(bit / 8), bit % 8)
}

spec fn byte_has_bit(byte: u8, bit: Int) -> Bool {
  0 <= bit < 8 and (byte & (u8(0x80) >> bit)) != 0
}

spec fn Address.byte(self, at: Int) -> u8 {
  match self {
    :v4(bytes) => bytes.get(at) else 0
    :v6(bytes) => bytes.get(at) else 0
  }
}

// Returns the one prefix of this length that holds the address.
pub fn Address.prefix(self, length: u8) -> Prefix {
  claim never panics
  claim terminates
  claim result.length == length and result.first.width() == @width()
  claim every bit in 0..128 {
    result.first.has_bit(bit) == (bit < length and @has_bit(bit))
  }

  first: Address = match self {
    :v4(bytes) => :v4(keep_bits(bytes, length))
    :v6(bytes) => :v6(keep_bits(bytes, length))
  }

  Prefix { first, length }
}

fn keep_bits<n>(bytes: [u8; n], length: u8) -> [u8; n] {
  var kept = bytes
  for at in 0..n {
    kept[at] &= u8.wrap(0xff00 >> (Int(length) - 8 * at).clamp(0, 8))
  }

  kept
}

pub fn Prefix.is_valid(self) -> Bool {
  claim result == @is_well_formed()

  @length <= @first.width() and @holds(@first)
}

// It's no longer than its address, which has no bit set past that length.
pub spec fn Prefix.is_well_formed(self) -> Bool {
  @length <= @first.width() and every bit in 0..128 { bit < @length or not @first.has_bit(bit) }
}

pub fn Prefix.holds(self, address: Address) -> Bool {
  claim result
    == (@first.width() == address.width() and every bit in 0..128 {
      @first.has_bit(bit) == (bit < @length and address.has_bit(bit))
    })

  proof bits_tell_addresses_apart(@first, address.prefix(@length).first)
  address.prefix(@length) == self
}

// A lookup of the address could find this prefix. It's `holds` for proofs, which seldom need bits.
pub spec fn Prefix.covers(self, address: Address) -> Bool {
  opaque
  @length <= address.width() and address.prefix(@length) == self
}

pub spec fn Address.cover(self, length: u8) -> Prefix {
  opaque

  claim result.length == length and result.covers(self) == (length <= @width())

  @prefix(length)
}

pub proof fn one_cover_of_each_length(a: Prefix, b: Prefix, address: Address) {
  about a.covers(address), b.covers(address)
  claim if a.covers(address) and b.covers(address) and a.length == b.length { a == b }
}

proof fn bits_tell_addresses_apart(a: Address, b: Address) {
  claim if a.width() == b.width() and every bit in 0..128 { a.has_bit(bit) == b.has_bit(bit) } {
    a == b
  } by {
    prove every at in 0..16 { a.byte(at) == b.byte(at) } by {
      prove every bit in 0..8 { a.has_bit(8 * at + bit) == b.has_bit(8 * at + bit) }
      bits_tell_bytes_apart(a.byte(at), b.byte(at))
    }

    if a is :v4(x) and b is :v4(y) {
      prove every at in 0..4 { x[at] == a.byte(at) and y[at] == b.byte(at) }
    }

    if a is :v6(x) and b is :v6(y) {
      prove every at in 0..16 { x[at] == a.byte(at) and y[at] == b.byte(at) }
    }
  }
}

proof fn bits_tell_bytes_apart(a: u8, b: u8) {
  claim if every bit in 0..8 { byte_has_bit(a, bit) == byte_has_bit(b, bit) } { a == b } by bits
}

pub proof fn keys_tell_addresses_apart(a: Address, b: Address) {
  claim (a.sort_key() == b.sort_key()) == (a == b)
}

// A prefix's addresses come in one run, which starts at its first.
pub proof fn are_adjacent(prefix: Prefix, between: Address, address: Address) {
  claim if prefix.covers(address) { prefix.first.sort_key() <= address.sort_key() }
  claim if prefix.covers(address)
      and prefix.first.sort_key() <= between.sort_key() <= address.sort_key() {
    prefix.holds(between)
  }

  unfold prefix.covers(address)
  if prefix.covers(address) {
    prefix_masks_key(address, prefix.length)
    prefix_masks_key(between, prefix.length)
    keys_tell_addresses_apart(prefix.first, between.prefix(prefix.length).first)
    (_, high, low) = address.sort_key()
    (_, between_high, between_low) = between.sort_key()
    masking_keeps_runs(between_high, high, Int(prefix.length))
    masking_keeps_runs(between_low, low, address.low_length(prefix.length))
  }
}

// How many of the bits of a sort key's last word are within this length, counting IPv4's padding.
spec fn Address.low_length(self, length: u8) -> Int { Int(length) + 64 - @width() }

spec fn masked(word: u64, length: Int) -> u64 {
  if length <= 0 { 0 } else if length >= 64 { word } else { word & ~(u64.max_value() >> length) }
}

proof fn masking_keeps_runs(between: u64, word: u64, length: Int) {
  claim masked(word, length) <= word
  claim if masked(word, length) <= between <= word {
    masked(between, length) == masked(word, length)
  }
}

proof fn prefix_masks_key(address: Address, length: u8) {
  spec key = address.sort_key()

  claim address.prefix(length).first.sort_key()
    == (key.0, masked(key.1, length), masked(key.2, address.low_length(length)))

  kept = address.prefix(length).first
  prove every at in 0..16 {
    kept.byte(at) == kept_byte(address.byte(at), Int(length) - 8 * at)
  }

  if address is :v4(a) and kept is :v4(b) {
    prove every at in 0..4 { a[at] == address.byte(at) and b[at] == kept.byte(at) }
    masks_word(
      [0, 0, 0, 0, a[0], a[1], a[2], a[3]],
      [0, 0, 0, 0, b[0], b[1], b[2], b[3]],
      Int(length) + 32,
    )
  }

  if address is :v6(a) and kept is :v6(b) {
    prove every at in 0..16 { a[at] == address.byte(at) and b[at] == kept.byte(at) }
    masks_word(a[..8], b[..8], length)
    masks_word(a[8..], b[8..], Int(length) - 64)
  }
}

spec fn kept_byte(byte: u8, length: Int) -> u8 {
  if length <= 0 { 0 } else if length >= 8 { byte } else { byte & ~(u8(0xff) >> length) }
}

proof fn masks_word(bytes: [u8], kept: [u8], length: Int) {
  require bytes.size == 8, kept.size == 8, -64 <= length < 512
  require every at in 0..8 { kept[at] == kept_byte(bytes[at], length - 8 * at) }
  claim kept.load_be64(0) == masked(bytes.load_be64(0), length)
}
