#!/bin/sh
# Builds the library for C, and tests it from there. It runs in the package's folder.
set -eu

stet build --lib c singalong.stet -o dist/c

compile() {
  cc -O2 -Wall -Wextra -iquote dist/c "hosts/c/$1.c" dist/c/singalong_rt.c dist/c/libsingalong.a \
    -pthread -o "dist/$1"
}

compile tests
dist/tests

compile hop
dist/hop songs/bunny.abc > dist/bunny.hops
diff test/bunny.hops dist/bunny.hops

printf 'K:C\nC |: D\n' > dist/repeat.abc
status=0
dist/hop dist/repeat.abc 2> dist/errors || status=$?
test "$status" = 1
grep -qx "line 2, column 3: repeats aren't supported, so write them out" dist/errors
