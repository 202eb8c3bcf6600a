#!/bin/sh
# Serves a run from a program of 32 MiB. It has most of the traced pages, and a few others.
set -eu
. "$(dirname "$0")/helpers.sh"

pages=8192
make_program $((pages * 4096))

awk -v pages=$pages 'BEGIN {
  srand(1)
  for (i = 0; i < 1500; i++) scattered[i] = int(rand() * pages)
  for (i = 0; i < 1500; i++) {
    print scattered[i] > "trace"
    print scattered[int((i + rand() * 200) % 1500)] > "asked"
    if (rand() < 0.05) print int(rand() * pages) > "asked"
  }
}'

"$PROGRAM" pack program trace -o image > report

# With any cache, `serve` gives a run's pages, and unpacks as many groups as `simulate` says.
awk '!seen[$1]++' asked > run
while read -r page; do
  echo "ok $page 4096"
  dd if=program bs=4096 skip="$page" count=1 2> /dev/null
done < run > expected

for cache in 0 256KiB 2MB 1GiB; do
  { cat run; echo stats; } | "$PROGRAM" serve image --cache $cache --record record > replies
  cmp record run
  groups=$("$PROGRAM" simulate image run --cache $cache | awk 'END { gsub(",", ""); print $3 }')
  head -c "$(wc -c < expected)" replies | cmp - expected
  tail -c 100 replies | grep -aq "stats served=$(wc -l < run) groups=$groups "
done

# Ready groups change neither the replies nor the record, and keep within the limit.
for cache in 0 262144 2000000 1073741824; do
  { cat run; echo stats; } |
    "$PROGRAM" serve image --ready trace --cache $cache --record record > replies
  cmp record run
  head -c "$(wc -c < expected)" replies | cmp - expected
  [ "$(tail -c 20 replies | sed 's/.*=//')" -le $cache ]
done

# If the run itself is got ready, it unpacks nothing more.
before=$(echo stats | "$PROGRAM" serve image --ready run)
{ cat run; echo stats; } | "$PROGRAM" serve image --ready run > replies
{ cat expected; echo "stats served=$(wc -l < run) ${before#stats served=0 }"; } | cmp - replies
