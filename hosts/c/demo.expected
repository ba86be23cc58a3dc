changes: 2
  add 192.0.2.0/24 dev 1
  add 10.0.0.1/32 dev 1 192.0.2.7
10.0.0.1 matches 10.0.0.1/32 dev 1 192.0.2.7
changes: 2
  add 203.0.113.0/24 dev 1 192.0.2.7
  add 2001:db8::/32 dev 1 192.0.2.7
203.0.113.9 matches 203.0.113.0/24 dev 1 192.0.2.7
changes: 0
changes: 4
  replace 10.0.0.1/32 dev 2 fe80::2
  replace 203.0.113.0/24 dev 2 fe80::2
  replace 2001:db8::/32 dev 2 fe80::2
  remove 192.0.2.0/24
192.0.2.9 is unreachable
refused: update 1 has a bad prefix
changes: 3
  add 10.0.0.0/8 reject
  add 192.0.2.66/32 drop
  add 203.0.113.9/32 drop
10.2.0.1 matches 10.0.0.0/8 reject
changes: 3
  replace 203.0.113.0/24 dev 2 fe80::3
  replace 2001:db8::/32 reject
  remove 10.0.0.1/32
refused: update 1 has a bad floor
changes: 0
refused: update 2 is over its source's limit
changes: 1
  add 198.19.0.0/16 dev 2
changes: 2
  add 198.18.0.0/16 dev 2
  add 198.18.0.0/15 drop
