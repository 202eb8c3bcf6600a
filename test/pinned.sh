#!/bin/sh
# A new build has to pack a program just as earlier ones did. The checksum of `answers` pins the
# reports, the images' sizes and their packed groups, which don't depend on the format's version.
# The checksum of `images` pins the whole images, in format version 2.
set -eu

# awk's own random numbers differ between machines.
awk 'function below(n) { seed = seed * 16807 % 2147483647; return seed % n }
BEGIN {
  seed = 1
  for (line = 0; line < 900000; line++) {
    if (line % 500 == 0) variety = 1 + below(6) * below(40) * below(200)
    printf "%x %d\n", line - line % 7, below(variety) > "program"
  }

  for (i = 0; i < 900; i++) scattered[i] = below(1500)
  for (run = 100; run < 170; run++) {
    file = run ".trace"
    for (i = 0; i < 900; i++) {
      if (i % 50 == 0) is_used = i < 200 || below(4) == 0
      if (is_used && below(50) > 0) print scattered[i] > file
      if (below(300) == 0) print below(1500) > file
    }
    close(file)
  }
}'

for options in '' '--budget 120%' '--group-pages 40' '--page-size 1000 --group-pages 3'; do
  "$PROGRAM" pack program ./*.trace -o image $options
  "$PROGRAM" simulate image 100.trace 169.trace
  wc -c < image
  tail -c +$((21 + $(od -An -tu4 -j8 -N4 image))) image | cksum
  cksum < image >> images
  "$PROGRAM" unpack image -o whole
  cmp whole program
done > answers

[ "$(cksum < answers)" = "1332326164 3830" ] || { cat answers; exit 1; }
[ "$(cksum < images)" = "1642930594 75" ]
