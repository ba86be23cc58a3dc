#!/bin/sh
set -e
# Builds the library, and runs the C programs against it. It runs in the package's folder.

stet build --lib c rib.stet -o dist/c

compile() {
  cc -O2 -Wall -Wextra -Werror -iquote dist/c -iquote hosts/c "$1/$2.c" dist/c/librib.a -pthread -o "dist/$2"
}

compile hosts/c demo
dist/demo < hosts/c/demo.txt > dist/demo.out
diff -u hosts/c/demo.expected dist/demo.out

# The demo has to say so if its changes can't be written.
status=0
dist/demo < hosts/c/demo.txt >&- 2> dist/demo.errors || status=$?
grep "can't write the output" dist/demo.errors
test $status = 1

# A daemon has to be able to copy keeper.h by itself.
cp hosts/c/keeper.h dist/keeper.h
cc -fsyntax-only -Wall -Wextra -Werror -iquote dist/c dist/keeper.h

for name in boundary memory survival scale; do
  compile test/c $name
  dist/$name
done
