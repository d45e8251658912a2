#!/bin/sh
# Removes the readings folder from under the built program, $PROGRAM, and then puts it back.
set -eu
. "$(dirname "$0")/await.sh"

weather() { printf 'temp_c,humidity_pct\n15,%s\n' "$1" > readings/weather.csv; }

make_readings() {
  mkdir readings
  printf 'moisture_pct,temp_c\n16,15\n' > readings/north.csv
  weather "$1"
}

echo '{"bins": [{"name": "north", "grain": "corn", "probes": 1}]}' > farm.json
make_readings 70
timeout 150 "$PROGRAM" --farm farm.json --readings readings --commands commands --log log \
  > shown 2> errors &
advisor=$!
trap 'kill $advisor' EXIT
await commands/north.fan '^off'

rm -r readings
await errors 'lost the watch'
make_readings 60
await commands/north.fan '^on until ' 60

# Glances alone would take a second for each change, so this passes only if the folder is watched.
began=$(date +%s)
for _ in $(seq 15); do
  weather 70
  await commands/north.fan '^off'
  weather 60
  await commands/north.fan '^on until '
done
[ $(($(date +%s) - began)) -lt 25 ]
