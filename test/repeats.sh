#!/bin/sh
# The benchmark's two seasons with repeats have to get all their rounds within the default budget.
set -eu

folder=$(mktemp -d)
trap 'rm -rf "$folder"' EXIT
stet build bench/main.stet -o "$folder/bench"

report=$("$folder/bench" 'with repeats')
echo "$report"
echo "$report" | grep -q ' 101 practice partners, .*: paired$'
echo "$report" | grep -q ' 1,000 practice partners in offices of 10, .*: paired$'
