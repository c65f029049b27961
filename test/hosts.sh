#!/bin/sh
# Builds the library for C, and tests it from there. It runs in the package's folder.
set -eu

stet build --lib c singalong.stet -o dist/c

compile() {
  cc -O2 -Wall -Wextra -iquote dist/c "hosts/c/$1.c" dist/c/singalong_rt.c dist/c/libsingalong.a \
    -pthread -o "dist/$1"
}

compile tests
dist/tests
