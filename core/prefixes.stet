// IPv4 and IPv6 addresses and prefixes. These aren't std's addr types, because C has to be able to
// fill them in, straight from an in_addr or an in6_addr.

// An address's bytes, in network order.
pub type Address = v4([u8; 4]) | v6([u8; 16])

// The addresses that share their first `length` bits with `first`.
pub data Prefix { first: Address, length: u8 }

// Sorts addresses by number, with IPv4 before IPv6.
pub type SortKey = (u8, u64, u64)

// Returns the number of bits in an address of this family.
pub fn Address.width(self) -> u8 {
  match self {
    :v4(_) => 32
    :v6(_) => 128
  }
}

pub fn Address.sort_key(self) -> SortKey {
  match self {
    :v4(bytes) => (4, 0, bytes.load_be32(0))
    :v6(bytes) => (6, bytes.load_be64(0), bytes.load_be64(8))
  }
}

// Bit 0 is the highest bit of the first byte.
pub spec fn Address.has_bit(self, bit: Int) -> Bool {
  byte = match self {
    :v4(bytes) => bytes.get(bit / 8) else 0
    :v6(bytes) => bytes.get(bit / 8) else 0
  }

  bit >= 0 and (byte & (u8(0x80) >> (bit % 8))) != 0
}

// Returns the one prefix of this length that holds the address.
pub fn Address.prefix(self, length: u8) -> Prefix {
  claim result.length == length and result.first.width() == @width()
  claim every bit in 0..128 {
    result.first.has_bit(bit) == (bit < length and @has_bit(bit))
  }

  first: Address = match self {
    :v4(bytes) => :v4(keep_bits(bytes, length))
    :v6(bytes) => :v6(keep_bits(bytes, length))
  }

  Prefix { first, length }
}

fn keep_bits<n>(bytes: [u8; n], length: Int) -> [u8; n] {
  var kept = bytes
  for at in 0..n { kept[at] &= u8.wrap(0xff00 >> (length - 8 * at).clamp(0, 8)) }
  kept
}

// A prefix is valid if it's no longer than its address, which has no bit set past that length.
pub fn Prefix.is_valid(self) -> Bool { @length <= @first.width() and @holds(@first) }

pub fn Prefix.holds(self, address: Address) -> Bool { address.prefix(@length) == self }
