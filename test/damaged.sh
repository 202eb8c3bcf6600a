#!/bin/sh
# Of several damaged groups, `unpack` has to name the first, though a core may reach a later one
# sooner. This damages two neighbors, at each place in turn, so some pair straddles two batches.
set -eu

awk 'BEGIN { for (line = 0; line < 400000; line++) print line * line % 1000003 }' > program
"$PROGRAM" pack program -o image --page-size 1024 > report
size=$(wc -c < image)

flip() {
  byte=$(od -An -tu1 -j "$1" -N1 damaged)
  printf "\\$(printf %o $((byte ^ 1)))" | dd of=damaged bs=1 seek="$1" conv=notrunc 2> /dev/null
}

expect_refusal() {
  if "$PROGRAM" unpack damaged "$@" > output 2> message; then exit 1; fi
  grep -q 'group .* is damaged' message
  [ ! -s output ] && [ ! -e whole ] || exit 1
}

# A group takes about 7,000 bytes.
for at in $(seq $((size / 10)) 7000 $((size / 10 + 140000))); do
  cp image damaged
  flip "$at"
  expect_refusal
  mv message first
  flip $((at + 7500))
  expect_refusal
  cmp message first
  expect_refusal -o whole
  cmp message first
done
