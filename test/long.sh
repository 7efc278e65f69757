#!/bin/sh
# Simulates a day on a canal of real size, and checks that the count of packets adds up.
set -eu
. "$(dirname "$0")/helpers.sh"

# Writes the survey to long.json. The arguments are those of long_canal.py.
long_canal() {
  python3 "$(dirname "$0")/long_canal.py" "$@" > long.json
}

long_canal
expect_exit 1 simulate long.json
expect_text out 'over the limit during boarding at 27 piers'

# Each of 300 trips releases two packets in each of 18,000 meters.
grep -q '^10,800,000 packets were released' out
[ "$(tr -d , < out | awk '/were traveling/ { print $1 + $4 + $8 }')" = 10800000 ]

# Piers of 500 m have 49 stretches each.
long_canal 500
expect_exit 1 simulate long.json
expect_text out 'over the limit during boarding at 27 piers'

# With the widest berths, each of those stretches has strips out to the middle of the canal.
long_canal 500 0 100
expect_exit 1 simulate long.json
expect_text out 'over the limit during boarding at 27 piers'

# Boats may be two minutes early or late, or as much as is allowed. The packets are counted on time.
long_canal 60
expect_exit 1 simulate long.json
on_time=$(grep -A 1 'packets were released' out)
for margin in 120 1800; do
  long_canal 60 "$margin"
  expect_exit 1 simulate long.json --why 'Pier 5'
  grep -q '^Highest waves, with boats early or late' out
  grep -q '^Boats behind the highest wave during boarding at Pier 5' out
  [ "$(grep -A 1 'packets were released' out)" = "$on_time" ]
done
