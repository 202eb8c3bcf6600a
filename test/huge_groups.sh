#!/bin/bash
# Packs 8-bit model weights in huge pages. It limits CPU time, since other scripts share the cores.
set -eu

# Prints $2 of signed bytes that are normally distributed, with a standard deviation of $1.
weights() {
  quantiles=$(awk -v spread="$1" 'BEGIN {
    for (value = -128; value < 128; value++) total += odds[value] = exp(-(value / spread)^2 / 2)
    for (value = -128; value < 128; value++) {
      for (below += odds[value]; done + 0.5 < 256 * below / total; done++) {
        printf "\\%03o", (value + 256) % 256
      }
    }
  }')
  head -c "$2" /dev/urandom | LC_ALL=C tr '\000-\377' "$quantiles"
}

# That's 20 s on four cores.
weights 6 64M > program
seq 0 31 > trace
(ulimit -t 80; "$PROGRAM" pack program trace -o image --page-size 2097152 > report)
"$PROGRAM" unpack image | cmp - program

# It may be 3% larger than the image from a full search, which had about 42.6 MB.
[ "$(wc -c < image)" -le $((42600000 * 103 / 100)) ]

# Prints the milliseconds of CPU time that it takes to pack a file, with $2 pages to a group.
pack_time() {
  local TIMEFORMAT='%3U %3S'
  { time "$PROGRAM" pack "$1" -o /dev/null --page-size 2097152 --group-pages "$2" > report; } 2> took
  awk '{ print int(1000 * ($1 + $2)) }' took
}

# However often bytes repeat by chance, they take about as long in a huge group as in 2 MiB ones.
for spread in 1 2 3 6 12; do
  weights $spread 24M > program
  head -c 4M program > sixth
  small=$(pack_time sixth 1)
  huge=$(pack_time program 512)
  echo "spread $spread: $huge ms in one group, and $((6 * small)) ms in groups of 2 MiB"
  [ "$huge" -le $((3 * 6 * small)) ]
done
