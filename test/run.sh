#!/bin/sh
# Runs the built program on the example.
set -eu
. "$(dirname "$0")/helpers.sh"
example="$(dirname "$0")/../examples/canal.json"

expect_exit 1 simulate "$example"
expect_text out 'over the limit during boarding at 4 piers'

expect_exit 2 simulate missing
expect_text err 'no such file or folder'

# The real program has limits on what it may read, and has to see a missing folder within them.
expect_exit 3 plan "$example" --out nodir/plan.json
[ ! -s out ]
[ "$(cat err)" = "wakes: the plan can't be saved: nodir/plan.json: its folder doesn't exist" ]

expect_exit 3 plan "$example" --step 1000 --out /dev/full
expect_text out 'Every pier meets its limit'
expect_text err "the plan wasn't saved"

mkdir plans
expect_exit 0 plan "$example" --step 1000 --out plans/plan.json
[ "$(cat err)" = "wakes: warning: no service has early_s or late_s, so the plan may fail if boats run a few seconds early or late" ]

expect_exit 0 plan "$example" --out plan.json
expect_text out 'Slow to'
expect_text out 'Absorbing wall'

expect_exit 0 simulate "$example" --plan plan.json
expect_text out 'Every pier meets its limit'

# With margins of two minutes, making every join across 50 m would put a pier over its limit.
sed 's/"boarding_s"/"early_s": 120, "late_s": 120, &/' "$example" > margins.json
expect_exit 0 plan margins.json --join 50 --out plan.json
expect_text err "aren't joined"
expect_exit 0 simulate margins.json --plan plan.json

# A plan for berths of 10 m also calms the 4 m by the wall.
sed 's/"limit_cm"/"width_m": 10, &/' "$example" > wide.json
expect_exit 0 plan wide.json --out plan.json
expect_exit 0 simulate "$example" --plan plan.json
