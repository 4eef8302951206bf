#!/bin/sh
# The benchmark's events with one large club have to get all their rounds within the default budget.
set -eu

folder=$(mktemp -d)
trap 'rm -rf "$folder"' EXIT
stet build bench/main.stet -o "$folder/bench"

report=$("$folder/bench" 'one club')
echo "$report"
echo "$report" | grep -q ' 1,001 entrants, .*: paired$'
echo "$report" | grep -q ' 2,000 entrants, .*: paired$'
echo "$report" | grep -q ' 20,000 entrants, .*: paired$'
