#!/bin/sh
# Builds the library for C, and tests it from there. It runs in the package's folder.
set -eu

stet build --lib c singalong.stet -o dist/c

compile() {
  program=$1
  shift
  cc -O2 -Wall -Wextra -iquote dist/c "$@" dist/c/singalong_rt.c dist/c/libsingalong.a \
    -pthread -o "dist/$program"
}

compile tests hosts/c/tests.c
dist/tests

compile hop hosts/c/hop.c
for name in bunny frog; do
  dist/hop "songs/$name.abc" > "dist/$name.hops"
  diff "test/$name.hops" "dist/$name.hops"
done

# Runs the command that follows an exit code and a message. It has to exit with that code, and print
# just that message, on standard error.
expect_failure() {
  code=$1
  message=$2
  shift 2
  status=0
  "$@" > dist/output 2> dist/errors || status=$?
  echo "$message" | diff - dist/errors
  diff /dev/null dist/output
  test "$status" = "$code"
}

expect_refusal() { expect_failure 1 "$@"; }

printf 'X:1\nT:Hop\nM:2/4\nL:1/4\nK:C\nC D | E F |]\nw:up we go now\n' > dist/song.abc
expect_refusal "note 4 would be outside MIDI's range" dist/hop dist/song.abc 63
expect_refusal "note 1 would be outside MIDI's range" dist/hop dist/song.abc -61

usage="usage: hop SONG.abc [SEMITONES]"
expect_failure 2 "$usage" dist/hop dist/song.abc 128
expect_failure 2 "$usage" dist/hop dist/song.abc 1x
expect_failure 2 "$usage" dist/hop

printf 'K:C\nC ::| D\n' > dist/repeat.abc
expect_refusal "line 2, column 3: this kind of repeat isn't supported, so write it out" \
  dist/hop dist/repeat.abc

# Prints a song that has this meter and music, and 32 verses.
with_verses() {
  printf 'M:%s\nK:C\n%s\n' "$1" "$2"
  yes 'w:a' | head -n 32
}

with_verses 2/4 Z100000 > dist/most_bars.abc
test "$(dist/hop dist/most_bars.abc 0 | tr -cd '|' | wc -c)" -eq 100000
with_verses 2/4 Z100001 > dist/more_bars.abc
expect_refusal "note 1: the tune has more bars than max_bars allows" dist/hop dist/more_bars.abc 0

# Each of this note's bars is written as many tied notes, so max_bars lets it take gigabytes.
with_verses 23456248059221/8 '[L:23456248059221/8] C100000' > dist/many_ties.abc
no_memory="there isn't enough memory to write this song"
expect_refusal "$no_memory" dist/hop dist/many_ties.abc 0

# These take about 240 MB and 260 MB, on each side of what hop allows.
with_verses 2/4 '[L:1/2] C100000' > dist/most_memory.abc
dist/hop dist/most_memory.abc 0 > /dev/null
with_verses 5/8 '[L:5/8] C65000' > dist/more_memory.abc
expect_refusal "$no_memory" dist/hop dist/more_memory.abc 0

# The system may have less than that to give.
compile scarce_hop hosts/c/hop.c hosts/c/scarce_memory.c
dist/scarce_hop songs/bunny.abc 2 > /dev/null
expect_refusal "$no_memory" dist/scarce_hop dist/many_ties.abc 0

# Each song goes into every other key and back, and has to hop as it did.
for song in songs/*.abc; do
  dist/hop "$song" > dist/before.hops
  for semitones in 1 2 3 4 5 6 7 8 9 10 11; do
    dist/hop "$song" "$semitones" > dist/up.abc
    dist/hop dist/up.abc "-$semitones" > dist/back.abc
    dist/hop dist/back.abc | diff dist/before.hops -
  done
done

# This is far longer than any song, with 200,000 notes on one line, so that slow code would show.
{
  printf 'M:2/4\nL:1/8\nQ:1/4=60\nK:C\n'
  yes '(3C^FG F2 |' | head -n 50000 | tr '\n' ' '
  printf '\nw:'
  yes 'hip-pi-ty hop' | head -n 50000 | tr '\n' ' '
} > dist/long.abc
dist/hop dist/long.abc 2 > dist/long_up.abc
dist/hop dist/long_up.abc | tail -n 1 | grep -qx '99999000 ms 99999/4   pitch 68  hop'
