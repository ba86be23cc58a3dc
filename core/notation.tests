// Lets tests write addresses and prefixes as text.

import addr
import ./prefixes { Address, Prefix }

pub fn ip(text: Str) -> Address {
  match addr.parse(text) else panic("not an address") {
    :v4(number) => :v4(number.be_bytes())
    :v6(high, low) => {
      var bytes = [u8(0); 16]
      bytes.store_be64(0, high)
      bytes.store_be64(8, low)
      :v6(bytes)
    }
  }
}

// The prefix is taken as it's written, even if it isn't valid.
pub fn net(text: Str) -> Prefix {
  (first, some(length)) = text.cut('/') else panic("no length")
  Prefix { first: ip(first), length: u8(length.to_int() else panic("not a length")) }
}
