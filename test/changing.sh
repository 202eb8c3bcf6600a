#!/bin/sh
# A program that's written to as it's packed mustn't give an image of something that it never was.
set -eu

[ -r /proc/self/io ] || { echo 'this needs /proc' > "$SKIP_FILE"; exit 0; }
head -c $((64 << 20)) /dev/zero > old

is_running() { read -r size _ < "/proc/$1/statm" && [ "$size" -gt 0 ]; }
has_begun_reading() { read -r _ bytes < "/proc/$1/io" && [ "$bytes" -gt 1000000 ]; }

# Calls $1 once `pack` is under way.
expect_no_harm_from() {
  change=$1
  shift
  cp old program
  "$PROGRAM" pack program -o image > report
  "$PROGRAM" pack program -o image "$@" > report 2> message &
  while is_running $! && ! has_begun_reading $!; do :; done
  kill -STOP $! || true
  $change
  kill -CONT $! || true
  wait $! || grep -q 'changed' message
  "$PROGRAM" unpack image | cmp - old
}

# This is how `cp` begins.
empty() { : > program; }

rewrite_both_ends() {
  printf new | dd of=program conv=notrunc 2> /dev/null
  printf new >> program
}

expect_no_harm_from empty

# With small pages, the program is copied into memory.
expect_no_harm_from rewrite_both_ends --page-size 512
