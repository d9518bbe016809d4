#!/bin/sh
# Runs the timed session at its full size. The totals are those that the untuned package printed.
set -eu

folder=$(mktemp -d)
trap 'rm -rf "$folder"' EXIT
stet build bench/session/main.stet -o "$folder/session"

check() {
  expected=$1
  shift
  actual=$("$folder/session" "$@")
  [ "$actual" = "$expected" ] || { echo "expected $expected, but got $actual"; exit 1; }
}

check 'Totals { digest: -8810387334208987841, instructions: 1229700072, pauses: 11014519, heavy_commands: 3855, frames: 23422225, deepest: 57 }'

# The library has computed calls in this one.
check 'Totals { digest: 3585795451280496880, instructions: 24617769, pauses: 350528, heavy_commands: 75, frames: 351028, deepest: 46 }' \
  1 20000 40000 2
