// A route table (a RIB, or routing information base) for a routing daemon in C.

pub module

import ./core/prefixes

pub type Address = prefixes.Address
pub type Prefix = prefixes.Prefix
