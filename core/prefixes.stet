// IPv4 and IPv6 addresses and prefixes. These aren't std's addr types, because C has to be able to
// fill them in, straight from an in_addr or an in6_addr.

part proofs/prefixes

// An address's bytes, in network order.
pub type Address = v4([u8; 4]) | v6([u8; 16])

// The addresses that share their first `length` bits with `first`.
pub data Prefix { first: Address, length: u8 }

// Sorts addresses by number, with IPv4 before IPv6.
pub type SortKey = (u8, u64, u64)

// Returns the number of bits in an address of this family.
pub fn Address.width(self) -> u8 {
  claim result == if self is :v4(_) { 32 } else { 128 }

  match self {
    :v4(_) => 32
    :v6(_) => 128
  }
}

pub fn Address.sort_key(self) -> SortKey {
  match self {
    :v4(bytes) => (4, 0, bytes.load_be32(0))
    :v6(bytes) => (6, bytes.load_be64(0), bytes.load_be64(8))
  }
}

// Bit 0 is the highest bit of the first byte.
pub spec fn Address.has_bit(self, bit: Int) -> Bool {
  bit >= 0 and byte_has_bit(@byte(bit / 8), bit % 8)
}

spec fn byte_has_bit(byte: u8, bit: Int) -> Bool {
  0 <= bit < 8 and (byte & (u8(0x80) >> bit)) != 0
}

spec fn Address.byte(self, at: Int) -> u8 {
  match self {
    :v4(bytes) => bytes.get(at) else 0
    :v6(bytes) => bytes.get(at) else 0
  }
}

// Returns the one prefix of this length that holds the address.
pub fn Address.prefix(self, length: u8) -> Prefix {
  claim never panics
  claim terminates
  claim result.length == length and result.first.width() == @width()
  claim every bit in 0..128 {
    result.first.has_bit(bit) == (bit < length and @has_bit(bit))
  }

  first: Address = match self {
    :v4(bytes) => :v4(keep_bits(bytes, length))
    :v6(bytes) => :v6(keep_bits(bytes, length))
  }

  Prefix { first, length }
}

fn keep_bits<n>(bytes: [u8; n], length: u8) -> [u8; n] {
  var kept = bytes
  for at in 0..n {
    kept[at] &= u8.wrap(0xff00 >> (Int(length) - 8 * at).clamp(0, 8))
  }

  kept
}

pub fn Prefix.is_valid(self) -> Bool {
  claim result == @is_well_formed()

  @length <= @first.width() and @holds(@first)
}

// It's no longer than its address, which has no bit set past that length.
pub spec fn Prefix.is_well_formed(self) -> Bool {
  @length <= @first.width() and every bit in 0..128 { bit < @length or not @first.has_bit(bit) }
}

pub fn Prefix.holds(self, address: Address) -> Bool {
  claim result
    == (@first.width() == address.width() and every bit in 0..128 {
      @first.has_bit(bit) == (bit < @length and address.has_bit(bit))
    })

  proof bits_tell_addresses_apart(@first, address.prefix(@length).first)
  address.prefix(@length) == self
}

// A lookup of the address could find this prefix. It's `holds` for proofs, which seldom need bits.
pub spec fn Prefix.covers(self, address: Address) -> Bool {
  opaque
  @length <= address.width() and address.prefix(@length) == self
}

pub spec fn Address.cover(self, length: u8) -> Prefix {
  opaque

  claim result.length == length and result.covers(self) == (length <= @width())

  @prefix(length)
}
