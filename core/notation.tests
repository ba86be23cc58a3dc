// Lets tests write addresses, routes and entries much as the demo does.

import addr
import ./forwarding { Egress, Entry, Exit, Interface }
import ./prefixes { Address, Prefix }
import ./routes { Hop, NextHop, Route, Source }

pub fn ip(text: Str) -> Address {
  match addr.parse(text) else panic("not an address") {
    :v4(number) => :v4(number.be_bytes())
    :v6(high, low) => {
      var bytes = [u8(0); 16]
      bytes.store_be64(0, high)
      bytes.store_be64(8, low)
      :v6(bytes)
    }
  }
}

// The prefix is taken as it's written, even if it isn't valid.
pub fn net(text: Str) -> Prefix {
  (first, some(length)) = text.cut('/') else panic("no length")
  Prefix { first: ip(first), length: u8(length.to_int() else panic("not a length")) }
}

pub fn dev(interface: Interface, gateway: Str? = none) -> Hop {
  :direct(Egress { interface, gateway: gateway.map(ip) })
}

pub fn via(target: Str, floor: u8 = 0) -> Hop { :indirect(NextHop { address: ip(target), floor }) }

pub const drop = Hop.discard(:drop)
pub const reject = Hop.discard(:reject)

pub fn route_for(prefix: Str, hop: Hop, source: Source = 1, preference: u32 = 1) -> Route {
  Route { prefix: net(prefix), source, preference, hop }
}

// An exit is written as the direct hop or the discard that would give it.
pub fn exit_of(hop: Hop) -> Exit {
  match hop {
    :direct(egress) => :forward(egress)
    :discard(kind) => :discard(kind)
    :indirect(_) => panic("not an exit")
  }
}

pub fn entry(prefix: Str, hop: Hop) -> Entry { Entry { prefix: net(prefix), exit: exit_of(hop) } }
