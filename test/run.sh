#!/bin/sh
# Packs real machine code, which is the built program itself, and reads it back.
set -eu
. "$(dirname "$0")/helpers.sh"

cp "$PROGRAM" program
"$PROGRAM" pack program -o image
"$PROGRAM" unpack image | cmp - program

last=$((($(wc -c < program) - 1) / 4096))
for page in 0 17 $last; do
  "$PROGRAM" read image $page > page
  dd if=program bs=4096 skip=$page count=1 2> /dev/null | cmp - page
done

# The report would land in the middle of such an image.
expect_refusal "can't go to standard output" pack program -o /dev/stdout > mixed

# Pipes and devices can't be read or written a piece at a time in any order.
cat program | "$PROGRAM" pack /dev/stdin -o piped > /dev/null
cmp image piped
cat image | "$PROGRAM" unpack /dev/stdin -o whole
cmp whole program
"$PROGRAM" pack program -o /dev/null > report
"$PROGRAM" unpack image -o /dev/null
"$PROGRAM" unpack image -o /dev/stdout | cmp - program
mkfifo pipe
"$PROGRAM" unpack image -o pipe &
cmp pipe program
wait $!

cat image | expect_exit 2 read /dev/stdin 0
grep -q 'a pipe' message

# Standard output mustn't be an input either, unless it keeps nothing.
echo 0 > trace
cksum program image trace > before
overwrite='would overwrite an input'
expect_refusal "$overwrite" pack program -o other >> program
expect_refusal "$overwrite" pack program trace -o other >> trace
expect_refusal "$overwrite" read image 0 >> image
expect_refusal "$overwrite" unpack image 1<> image
expect_refusal "$overwrite" simulate image trace >> image
expect_refusal "$overwrite" simulate image trace >> trace
cksum program image trace | cmp - before
"$PROGRAM" simulate image /dev/null > /dev/null

# What -o names is never an input, even if it keeps nothing.
expect_refusal "$overwrite" pack program /dev/null -o /dev/null

# The image and the report can go anywhere, unless they'd be mixed. /dev/null mixes nothing.
for out in other /dev/null; do
  "$PROGRAM" pack program trace -o $out > report
  "$PROGRAM" pack program trace -o $out | cmp - report
  "$PROGRAM" pack program trace -o $out > /dev/null
done

expect_refusal "can't go to standard output" pack program -o mixed > mixed
