#!/bin/sh
# With the chess limits, the benchmark's largest event has to get all its rounds within the default
# budget.
set -eu

folder=$(mktemp -d)
trap 'rm -rf "$folder"' EXIT
stet build bench/main.stet -o "$folder/bench"

report=$("$folder/bench" 'with side limits')
echo "$report"
echo "$report" | grep -q ' 100,001 entrants .*, clashes refused: paired$'
echo "$report" | grep -q ' 100,001 entrants .*, clashes if_needed: paired$'
