#!/bin/sh
# Packs a program of 33 MB whose runs read straight through 4,000 pages, and each miss 30% of them.
set -eu
. "$(dirname "$0")/helpers.sh"

make_program 33000000

mkdir traces
awk 'BEGIN {
  srand(1)
  for (run = 0; run < 200; run++) {
    file = "traces/" run
    for (page = 1000; page < 5000; page++) if (rand() > 0.3) print page > file
    close(file)
  }
}'

machine='--latency 10ms --read-speed 100'
mean_start() {
  "$PROGRAM" simulate "$1" traces/* $machine | awk 'NR > 1 { ms += $NF } END { print int(ms / 200) }'
}

"$PROGRAM" pack program traces/* -o image $machine > report
"$PROGRAM" pack program traces/* -o grouped $machine --always-group > /dev/null
cat report
grep -q '^The original order is written, since a grouped start' report
[ "$(mean_start image)" -lt "$(mean_start grouped)" ]

size=$(awk '/\(written\)/ { gsub(",", ""); print $6 }' report)
budget=$(awk '$1 == "budget" { gsub(",", ""); print $2 }' report)
[ "$(wc -c < image)" -eq "$size" ]
[ "$size" -le "$budget" ]
"$PROGRAM" unpack image | cmp - program
