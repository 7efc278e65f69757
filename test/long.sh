#!/bin/sh
# Simulates a day on a canal of real size, and checks that the count of packets adds up.
set -eu
python3 "$(dirname "$0")/long_canal.py" > long.json

code=0
"$PROGRAM" simulate long.json > out || code=$?
[ "$code" = 1 ]
grep -q 'over the limit during boarding at 27 piers' out

# Each of 300 trips releases two packets in each of 18,000 meters.
grep -q '^10,800,000 packets were released' out
[ "$(tr -d , < out | awk '/were traveling/ { print $1 + $4 + $8 }')" = 10800000 ]

# Piers of 500 m have 49 stretches each.
python3 "$(dirname "$0")/long_canal.py" 500 > long.json
code=0
"$PROGRAM" simulate long.json > out || code=$?
[ "$code" = 1 ]
grep -q 'over the limit during boarding at 27 piers' out
