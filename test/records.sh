#!/bin/sh
# Tries several of `serve` on one record, with real links, locks and signals.
set -eu
. "$(dirname "$0")/helpers.sh"

seq 1000 > program
"$PROGRAM" pack program -o image --page-size 16 > report

# Starts a serve that stays running, and waits for its reply to a request for page 123.
start() {
  rm -f asks answers
  mkfifo asks answers
  "$PROGRAM" serve image --record "$1" < asks > answers &
  first=$!
  exec 3> asks 4< answers
  echo 123 >&3
  read -r reply <&4
  [ "$reply" = 'ok 123 16' ]
}

finish() {
  exec 3>&-
  wait $first
  exec 4<&-
}

expect_in_use() {
  echo 7 | expect_refusal 'record is in use' serve image --record "$1" > replies
  [ ! -s replies ]
}

# The record is made through a link, and is refused by any name.
ln -s rec soft
start soft
ln rec hard
for name in rec soft hard "$PWD/rec"; do expect_in_use "$name"; done
expect_in_use /dev/fd/5 5>> rec
echo 45 >&3
finish
printf '123\n45\n' | cmp - rec

# A kill frees it.
start rec
kill -KILL $first
finish || true
echo 7 | "$PROGRAM" serve image --record hard > replies
echo 7 | cmp - rec

# /dev/null and a pipe can be shared.
mkfifo pipe
exec 5<> pipe
for name in /dev/null pipe; do
  start $name
  echo 7 | "$PROGRAM" serve image --record $name > replies
  finish
done

[ "$(head -n 2 <&5 | tr '\n' ' ')" = '123 7 ' ]

# A file behind standard error isn't emptied.
echo earlier > log
echo 7 | "$PROGRAM" serve image --record /dev/stderr > replies 2>> log
printf 'earlier\n7\n' | cmp - log
