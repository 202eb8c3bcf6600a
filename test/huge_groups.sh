#!/bin/bash
# Packs 8-bit model weights in huge pages. It limits CPU time, since other scripts share the cores.
set -eu

# Prints $2 of signed bytes that are normally distributed, with a standard deviation of $1.
weights() {
  quantiles=$(awk -v spread="$1" 'BEGIN {
    for (value = -128; value < 128; value++) total += odds[value] = exp(-(value / spread)^2 / 2)
    for (value = -128; value < 128; value++) {
      for (below += odds[value]; done + 0.5 < 256 * below / total; done++) {
        printf "\\%03o", (value + 256) % 256
      }
    }
  }')
  head -c "$2" /dev/urandom | LC_ALL=C tr '\000-\377' "$quantiles"
}

# That's 20 s on four cores.
weights 6 64M > program
seq 0 31 > trace
(ulimit -t 80; "$PROGRAM" pack program trace -o image --page-size 2097152 > report)
"$PROGRAM" unpack image | cmp - program
