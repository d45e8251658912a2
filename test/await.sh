# The shell scripts here share this. It has no #! line, so it isn't run as a test.

# await FILE PATTERN [SECONDS] waits for a line of the file to match the pattern. The usual limit is
# below the 30 s after which the advisor decides anyway, so it's met only if a change is noticed.
await() {
  for _ in $(seq "${3:-20}0"); do
    if grep -qs -- "$2" "$1"; then return; fi
    sleep 0.1
  done
  echo "expected '$2' in $1 within ${3:-20} s, but the advisor showed: $(cat shown)"
  exit 1
}
