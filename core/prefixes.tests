import addr
import ./notation { ip, net }

test "a prefix holds the addresses from its first to its last" {
  prefix = net("10.1.16.0/20")
  expect prefix.holds(ip("10.1.16.0")) and prefix.holds(ip("10.1.31.255"))
  expect not prefix.holds(ip("10.1.15.255")) and not prefix.holds(ip("10.1.32.0"))
}

test "a prefix holds no address of the other family" {
  expect net("0.0.0.0/0").holds(ip("255.255.255.255")) and net("::/0").holds(ip("ffff::1"))
  expect not net("0.0.0.0/0").holds(ip(each("::", "::ffff:10.0.0.1")))
  expect not net("::/0").holds(ip("0.0.0.0"))
}

test "a prefix is invalid if it's too long, or has a bit set past its length" {
  for text in ["0.0.0.0/0", "10.0.0.1/32", "10.0.0.2/31", "::/0", "::1/128", "2001:db8::/29"] {
    expect net(text).is_valid()
  }

  for text in ["128.0.0.0/0", "10.0.0.1/31", "10.0.0.0/33", "::1/127", "::/129", "::/255"] {
    expect not net(text).is_valid()
  }
}

fn in_std(address: Address) -> addr.Addr {
  parsed = match address {
    :v4(bytes) => addr.from_bytes(bytes)
    :v6(bytes) => addr.from_bytes(bytes)
  }

  parsed else panic("an address has 4 or 16 bytes")
}

test "prefixes and their order agree with std's" (a: Address, b: Address) {
  expect (a.sort_key() < b.sort_key()) == in_std(a).is_before(in_std(b))
  for length in 0..=a.width() {
    expect addr.Net.new(in_std(a), length)?.first == in_std(a.prefix(length).first)
  }
}
