#!/bin/sh
# The benchmark's large events have to get all their rounds within the default budget.
set -eu

folder=$(mktemp -d)
trap 'rm -rf "$folder"' EXIT
stet build bench/main.stet -o "$folder/bench"

report=$("$folder/bench")
echo "$report"

expect_paired() {
  echo "$report" | grep -q " $1: paired\$" || { echo "This event wasn't paired: $1"; exit 1; }
}

expect_paired '100,001 entrants .* 50,000 spared'
expect_paired '100,001 entrants .*, clashes refused'
expect_paired '100,001 entrants .*, clashes if_needed'
expect_paired '1,001 entrants, .* one club, .*'
expect_paired '2,000 entrants, .* one club, .*'
expect_paired '20,000 entrants, .* one club, .*'
expect_paired '101 practice partners, .* with repeats'
expect_paired '1,000 practice partners in offices of 10, .* with repeats'
