#!/bin/sh
# Runs the example in README.md, which has to print what it shows.
set -eu
readme="$(dirname "$0")/../README.md"

# Prints the lines of the blocks that are marked with $1.
blocks() {
  awk -v kind="$1" '/^```/ { is_inside = substr($0, 4) == kind; next } is_inside' "$readme"
}

cp "$PROGRAM" coldpack
blocks sh > example
blocks text > shown
[ -s shown ]
sh -e example > printed
diff shown printed
