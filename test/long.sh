#!/bin/sh
# Simulates a day on a canal of real size, and checks that the count of packets adds up.
set -eu
python3 "$(dirname "$0")/long_canal.py" > long.json

code=0
"$PROGRAM" simulate long.json > out || code=$?
[ "$code" = 1 ]
grep -q 'over the limit during boarding at 27 piers' out

# Each of 300 trips releases two packets in each of 18,000 meters.
grep -q '^10,800,000 packets were released' out
[ "$(tr -d , < out | awk '/were traveling/ { print $1 + $4 + $8 }')" = 10800000 ]

# Piers of 500 m have 49 stretches each.
python3 "$(dirname "$0")/long_canal.py" 500 > long.json
code=0
"$PROGRAM" simulate long.json > out || code=$?
[ "$code" = 1 ]
grep -q 'over the limit during boarding at 27 piers' out

# With the widest berths, each of those stretches has strips out to the middle of the canal.
python3 "$(dirname "$0")/long_canal.py" 500 0 100 > long.json
code=0
"$PROGRAM" simulate long.json > out || code=$?
[ "$code" = 1 ]
grep -q 'over the limit during boarding at 27 piers' out

# Boats may be two minutes early or late, or as much as is allowed. The packets are counted on time.
python3 "$(dirname "$0")/long_canal.py" 60 > long.json
"$PROGRAM" simulate long.json > on_time || [ $? = 1 ]
for margin in 120 1800; do
  python3 "$(dirname "$0")/long_canal.py" 60 "$margin" > long.json
  code=0
  "$PROGRAM" simulate long.json --why 'Pier 5' > margins || code=$?
  [ "$code" = 1 ]
  grep -q '^Highest waves, with boats early or late' margins
  grep -q '^Boats behind the highest wave during boarding at Pier 5' margins
  [ "$(grep -A 1 'packets were released' margins)" = "$(grep -A 1 'packets were released' on_time)" ]
done
