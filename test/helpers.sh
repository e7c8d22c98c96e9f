# What the shell scripts share. It has no #! line, so it isn't run as a test.

# wait_for FILE PATTERN [SECONDS]: waits for a line of FILE to match, for 30 seconds by default.
wait_for() {
  for _ in $(seq $((${3:-30} * 10))); do
    if grep -qs "$2" "$1"; then return; fi
    sleep 0.1
  done
  echo "$1 never had: $2"
  head -n 20 "$1"
  exit 1
}
