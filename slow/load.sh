#!/bin/bash
# Usage: slow/load.sh COLDPACK PROGRAM, where PROGRAM is a large file of real machine code.
#
# Makes up 200 traces, each with a shared core of pages and a quarter of the optional ones, and
# times each command on them. It prints checksums of the image, the report and the pages that were
# read, for comparing two builds.
set -eu

coldpack=$(realpath "$1")
program=$(realpath "$2")
folder=$(mktemp -d)
trap 'rm -r "$folder"' EXIT
cd "$folder"

mkdir traces
awk -v pages=$(($(wc -c < "$program") / 4096)) 'BEGIN {
  srand(1)
  for (i = 0; i < 25000; i++) scattered[i] = int(rand() * pages)
  for (run = 0; run < 200; run++) {
    file = "traces/" run
    for (i = 0; i < 25000; i++) {
      if (i % 500 == 0) is_used = i < 5000 || rand() < 0.25
      if (is_used && rand() > 0.015) print scattered[i] > file
      if (is_used && rand() < 0.015) print int(rand() * pages) > file
    }
    close(file)
  }
}'

TIMEFORMAT='pack    %R s'
time "$coldpack" pack "$program" traces/* -o image > report
TIMEFORMAT='read    %R s'
time for page in $(awk 'NR % 4 == 0' traces/0 | head -n 2000); do
  "$coldpack" read image "$page"
done > pages
TIMEFORMAT='serve   %R s'
time "$coldpack" serve image --record record < traces/0 > replies
TIMEFORMAT='ready   %R s'
time "$coldpack" serve image --ready traces/1 < traces/0 > ready_replies
TIMEFORMAT='unpack  %R s'
time "$coldpack" unpack image -o whole

cmp whole "$program"
cmp replies ready_replies
cksum image report pages
