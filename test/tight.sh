#!/bin/sh
# With the example's limits at 6 cm, a search with 300 m of wall finds nothing, and one without does.
set -eu
sed 's/"limit_cm": [0-9]*/"limit_cm": 6/' "$(dirname "$0")/../examples/canal.json" > tight.json

"$PROGRAM" plan tight.json --max-wall 300 --out plan.json > out
grep -q '^The plan has 0 m of absorbing wall' out
"$PROGRAM" simulate tight.json --plan plan.json | grep -q '^Every pier meets its limit'
