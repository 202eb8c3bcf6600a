#!/bin/sh
# Of several damaged groups, `unpack` has to name the first, though a core may reach a later one
# sooner. This damages two neighbors, at each place in turn, so some pair straddles two batches.
set -eu
. "$(dirname "$0")/helpers.sh"

awk 'BEGIN { for (line = 0; line < 400000; line++) print line * line % 1000003 }' > program
"$PROGRAM" pack program -o image --page-size 1024 > report
size=$(wc -c < image)

flip() {
  byte=$(od -An -tu1 -j "$1" -N1 damaged)
  printf "\\$(printf %o $((byte ^ 1)))" | dd of=damaged bs=1 seek="$1" conv=notrunc 2> /dev/null
}

expect_damage() {
  expect_refusal 'group .* is damaged' unpack damaged "$@" > output
  [ ! -s output ] && [ ! -e whole ] || exit 1
}

# A group takes about 7,000 bytes.
for at in $(seq $((size / 10)) 7000 $((size / 10 + 140000))); do
  cp image damaged
  flip "$at"
  expect_damage
  mv message first
  flip $((at + 7500))
  expect_damage
  cmp message first
  expect_damage -o whole
  cmp message first
done
