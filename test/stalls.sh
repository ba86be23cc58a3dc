#!/bin/sh
set -e
# Runs test/c/stalls.c. It has a build of its own, since hosts.sh runs at the same time.

stet build --lib c rib.stet -o dist/stalls
cc -O2 -Wall -Wextra -Werror -iquote dist/stalls test/c/stalls.c dist/stalls/librib.a -pthread -o dist/stalls/stalls
dist/stalls/stalls
