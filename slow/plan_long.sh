#!/bin/sh
# Plans a canal of real size, which takes about two minutes on four cores, and replays the plan.
# It then does the same for boats that may be two minutes early or late, without --join and with it.
# PROGRAM names the built program.
set -eu
folder=$(mktemp -d)
trap 'rm -r "$folder"' EXIT

python3 "$(dirname "$0")/../test/long_canal.py" > "$folder/long.json"
"$PROGRAM" plan "$folder/long.json" --out "$folder/plan.json" > "$folder/out"
"$PROGRAM" simulate "$folder/long.json" --plan "$folder/plan.json" | grep 'Every pier meets its limit'

# A search that chases lucky timing ends with a plan that costs over six minutes.
awk '/^Local east/ { print; found = $3 < 5.5 } END { exit !found }' "$folder/out"

python3 "$(dirname "$0")/../test/long_canal.py" 20 120 > "$folder/long.json"
"$PROGRAM" plan "$folder/long.json" --out "$folder/plan.json" > "$folder/out"
"$PROGRAM" simulate "$folder/long.json" --plan "$folder/plan.json" | grep 'Every pier meets its limit'

# Making every join across 300 m would put a pier over its limit, so they're made one by one.
"$PROGRAM" plan "$folder/long.json" --join 300 --out "$folder/plan.json" > "$folder/joined"
"$PROGRAM" simulate "$folder/long.json" --plan "$folder/plan.json" | grep 'Every pier meets its limit'
[ "$(grep -c '^Slow to' "$folder/joined")" -lt "$(grep -c '^Slow to' "$folder/out")" ]
