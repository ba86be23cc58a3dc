changes: 2
  add 192.0.2.0/24 dev 1
  add 10.0.0.1/32 dev 1 192.0.2.7
10.0.0.1 matches 10.0.0.1/32 dev 1 192.0.2.7
changes: 0
changes: 2
  replace 10.0.0.1/32 dev 2 fe80::2
  remove 192.0.2.0/24
192.0.2.9 is unreachable
refused: update 1 has a bad prefix
