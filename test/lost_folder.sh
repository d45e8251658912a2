#!/bin/sh
# Removes the readings folder from under the built program, $PROGRAM, and then puts it back.
set -eu

# Waits for the command to start with some text, for up to a number of seconds.
await() {
  for _ in $(seq "$2"0); do
    if grep -qs "^$1" commands/north.fan; then return; fi
    sleep 0.1
  done
  echo "expected '$1' within $2 s, but the advisor showed: $(cat shown)"
  exit 1
}

weather() { printf 'temp_c,humidity_pct\n15,%s\n' "$1" > readings/weather.csv; }

make_readings() {
  mkdir readings
  printf 'moisture_pct,temp_c\n16,15\n' > readings/north.csv
  weather "$1"
}

echo '{"bins": [{"name": "north", "grain": "corn", "probes": 1}]}' > farm.json
make_readings 70
timeout 150 "$PROGRAM" --farm farm.json --readings readings --commands commands --log log \
  > shown 2> errors &
advisor=$!
trap 'kill $advisor' EXIT
await off 20

rm -r readings
timeout 20 sh -c 'until grep -q "lost the watch" errors; do sleep 0.1; done'
make_readings 60
await 'on until ' 60

# Glances alone would take a second for each change, so this passes only if the folder is watched.
began=$(date +%s)
for _ in $(seq 15); do
  weather 70
  await off 20
  weather 60
  await 'on until ' 20
done
[ $(($(date +%s) - began)) -lt 25 ]
