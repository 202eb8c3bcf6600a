#!/bin/sh
# Packs a program of 128 MiB from 100 noisy runs, and checks the budget, the gain and the pages.
set -eu
. "$(dirname "$0")/helpers.sh"

pages=32768
make_program $((pages * 4096))

# Each run uses a core of 1,000 scattered pages and some of 20 features. It misses a few of those
# pages, and strays onto a few others.
mkdir traces
awk -v pages=$pages 'BEGIN {
  srand(1)
  for (i = 0; i < 3000; i++) scattered[i] = int(rand() * pages)
  for (run = 0; run < 100; run++) {
    file = "traces/" run
    for (i = 0; i < 3000; i++) {
      if (i % 100 == 0) is_used = i < 1000 || rand() < 0.3
      if (is_used && rand() > 0.05) print scattered[i] > file
      if (rand() < 0.01) print int(rand() * pages) > file
    }
    close(file)
  }
}'

"$PROGRAM" pack program traces/* -o image --budget 101% > report
cat report
grep -q 'Runs that are faster: 100\.' report
budget=$(awk '$1 == "budget" { gsub(",", ""); print $2 }' report)
[ "$(wc -c < image)" -le "$budget" ]

"$PROGRAM" unpack image | cmp - program
for page in $(head -n 3 traces/0) 0 $((pages - 1)); do
  "$PROGRAM" read image "$page" > page
  dd if=program bs=4096 skip="$page" count=1 2> /dev/null | cmp - page
done
