#!/bin/sh
# Tries `serve` with real pipes, devices and redirections, which the simulated machine lacks.
set -eu
. "$(dirname "$0")/helpers.sh"

cp "$PROGRAM" program
"$PROGRAM" pack program -o image --page-size 512 > report
reply() { echo "ok $1 512"; dd if=program bs=512 skip="$1" count=1 2> /dev/null; }

# Each reply comes while the input is open, and the record has its page by then.
mkfifo asks answers
"$PROGRAM" serve image --record seen < asks > answers &
exec 3> asks 4< answers
for page in 170 3 41; do
  echo $page >&3
  reply $page > expected
  timeout 20 head -c "$(wc -c < expected)" <&4 | cmp - expected
  [ "$(tail -n 1 seen)" = $page ]
done

kill -KILL $!
wait $! || true
exec 3>&- 4<&-
printf '170\n3\n41\n' | cmp - seen

# Neither the record nor the replies may go to an input, by any name, or be mixed.
cp seen requests
cp seen replies
ln image link
cksum image requests replies > before
expect_refusal 'would overwrite' serve image --record link < requests
expect_refusal 'would overwrite' serve image --record requests < requests
expect_refusal 'would overwrite' serve image --record /dev/stdin < requests
expect_refusal 'would overwrite' serve image --record replies < requests >> replies
expect_refusal 'would overwrite' serve image --record /dev/stdout < requests >> replies
expect_refusal 'would overwrite' serve image < requests >> image
expect_refusal 'would overwrite' serve image < requests >> requests
expect_refusal 'would overwrite' serve image --ready replies --record replies < requests
expect_refusal 'would overwrite' serve image --ready replies < requests >> replies
cksum image requests replies | cmp - before

# /dev/null keeps nothing, so it can be all three.
expect_exit 0 serve image --record /dev/null < /dev/null > /dev/null
expect_exit 0 serve image --record /dev/null < requests > /dev/null
expect_exit 0 serve image --ready /dev/null --record /dev/null < /dev/null > /dev/null

# The trace can be a pipe, or the file that has the requests, but not a pipe that has them.
expect_exit 0 serve image < requests > expected
cat requests | expect_exit 0 serve image --ready /dev/fd/3 3<&0 < requests > replies
cmp expected replies
for trace in requests /dev/stdin; do
  expect_exit 0 serve image --ready $trace < requests > replies
  cmp expected replies
done

echo 3 | expect_refusal 'standard input' serve image --ready /dev/stdin > replies

# A bad image is reported first, even if the trace can't be looked at.
ln -s loop loop
expect_exit 2 serve image --ready loop < requests
expect_exit 1 serve program --ready loop < requests

# The record can be a pipe.
mkfifo pipe
"$PROGRAM" serve image --record pipe < requests > replies &
cmp pipe requests
wait $!

# What can't be written stops it, and leaves no part of a line in the record.
expect_exit 2 serve image < requests > /dev/full
expect_exit 2 serve image --record /dev/full < requests > replies
[ ! -s replies ]

seq 9 400 > requests
(trap '' XFSZ; ulimit -f 1; expect_exit 2 serve image --record seen < requests > /dev/null)
[ -s seen ]
head -n "$(wc -l < seen)" requests | cmp - seen
