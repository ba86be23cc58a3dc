#!/bin/sh
set -e
# Builds the library, and runs the C programs against it. It runs in the package's folder.

stet build --lib c rib.stet -o dist/c

compile() {
  cc -O2 -Wall -Wextra -Werror -iquote dist/c "hosts/c/$1.c" dist/c/librib.a -pthread -o "dist/$1"
}

compile demo
dist/demo < hosts/c/demo.txt > dist/demo.out
diff -u hosts/c/demo.expected dist/demo.out

# The demo has to say so if its changes can't be written.
status=0
dist/demo < hosts/c/demo.txt >&- 2> dist/demo.errors || status=$?
grep "can't write the output" dist/demo.errors
test $status = 1

compile boundary
dist/boundary

compile memory
dist/memory

compile survival
dist/survival

compile scale
dist/scale
