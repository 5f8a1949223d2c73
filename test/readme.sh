#!/bin/sh
set -eu

# Runs the two examples in README.md, and compares what they print with what it shows.
project=$(cd "$(dirname "$0")/.." && pwd)
scratch=$(mktemp -d)
trap 'rm -rf "$scratch"' EXIT
cd "$scratch"

# Prints the fenced block with this number, counting from 1.
block() {
  awk -v wanted="$1" '/^```/ { fences++; next } fences == 2 * wanted - 1' "$project/README.md"
}

block 1 > ann.json
"$PROGRAM" ann.json > report
block 2 | diff - report

stet new caller tool empty
cd caller
stet add "$project" college/aid_standing
block 3 > src/main.stet
stet run > ../printed
block 4 | diff - ../printed
