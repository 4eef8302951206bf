#!/bin/sh
# With its lowest half spared the bye, the benchmark's largest event has to get all its rounds within
# the default budget.
set -eu

folder=$(mktemp -d)
trap 'rm -rf "$folder"' EXIT
stet build bench/main.stet -o "$folder/bench"

report=$("$folder/bench" 'spared')
echo "$report"
echo "$report" | grep -q ' 100,001 entrants .* 50,000 spared: paired$'
