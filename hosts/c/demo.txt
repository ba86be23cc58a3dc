# up INTERFACE, down INTERFACE
# add PREFIX SOURCE PREFERENCE dev INTERFACE [GATEWAY]
# add PREFIX SOURCE PREFERENCE via ADDRESS [floor LENGTH]
# add PREFIX SOURCE PREFERENCE drop, or reject
# withdraw PREFIX SOURCE
# limit SOURCE ROUTES, lift SOURCE
# commit, which ends a batch
# lookup ADDRESS

# Two links, and two ways to reach a distant router.
up 1
up 2
add 192.0.2.0/24 0 0 dev 1
add 10.0.0.1/32 1 110 dev 1 192.0.2.7
add 10.0.0.1/32 2 120 dev 2 fe80::2
commit
lookup 10.0.0.1

# Two prefixes behind that router, and two that end in a loop.
add 203.0.113.0/24 3 200 via 10.0.0.1
add 2001:db8::/32 3 200 via 10.0.0.1
add 203.0.113.0/25 4 1 via 198.51.100.1
add 198.51.100.0/24 4 1 via 198.51.100.2
commit
lookup 203.0.113.9

# A route that comes straight back changes nothing.
withdraw 10.0.0.1/32 1
add 10.0.0.1/32 1 110 dev 1 192.0.2.7
commit

# The first link dies.
down 1
commit
lookup 192.0.2.9

# This prefix has a bit set past its length.
add 10.0.0.1/8 1 110 dev 2
commit

# An aggregate, and an attacked prefix that's pointed at an agreed next hop.
add 10.0.0.0/8 0 250 reject
add 192.0.2.66/32 0 0 drop
add 203.0.113.9/32 3 200 via 192.0.2.66
commit
lookup 10.2.0.1

# The distant router dies. Without a floor, its traffic follows the aggregate, and with one it moves
# to a backup.
add 203.0.113.0/24 3 200 via 10.0.0.1 floor 9
add 203.0.113.0/24 4 210 dev 2 fe80::3
withdraw 10.0.0.1/32 2
commit

# An IPv4 next hop has no prefix this long.
add 2001:db8::/32 3 200 via 10.0.0.1 floor 33
commit

# A peer may have one route, and sends two.
limit 5 1
commit
add 198.18.0.0/16 5 200 dev 2
add 198.19.0.0/16 5 200 dev 2
commit

# A withdrawal makes room.
add 198.18.0.0/16 5 200 dev 2
withdraw 198.18.0.0/16 5
add 198.19.0.0/16 5 200 dev 2
commit

# So does raising a limit, or lifting it.
limit 5 4294967295
add 198.18.0.0/16 5 200 dev 2
limit 5 0
lift 5
add 198.18.0.0/15 5 200 drop
commit
