#!/bin/sh
# Runs the built program, $PROGRAM, on a bin with a plan, and with a probe file of nearly 1 MB.
set -eu
. "$(dirname "$0")/await.sh"

start() {
  : > shown
  "$PROGRAM" --farm farm.json --readings readings --commands commands --log log >> shown &
  advisor=$!
}

stop() {
  kill -9 $advisor
  wait $advisor || true
}

# Every probe reads 14%, but for the last.
probes() {
  { echo moisture_pct,temp_c; seq 209000 | sed 's/.*/14,9/'; echo "$1,9"; } > readings/new
  mv readings/new readings/north.csv
}

mkdir readings
echo '{"bins": [{"name": "north", "grain": "corn", "probes": 209001,
  "plan": {"moisture_pct": 15}}]}' > farm.json
printf 'temp_c,humidity_pct\n9,40\n' > readings/weather.csv
probes 16.01

start
trap stop EXIT
await shown 'north ON (drying)'
probes 16
await shown 'north OFF (storing)'

# Inside the band, only the record says which stage it is.
stop
probes 16.5
start
await shown 'north OFF (storing)'
[ "$(cat commands/north.fan)" = off ]

# A pipe in the record's place is damage, and holds nothing up.
stop
rm commands/.north.stage
mkfifo commands/.north.stage
start
await shown 'north ON (drying)'
