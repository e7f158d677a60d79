# What the scripts share. It isn't a test, so it doesn't start with #!. A script that reads it is
# left in a folder of its own, which is removed when the script ends.

folder=$(mktemp -d)
trap 'rm -rf "$folder"' EXIT
cd "$folder"

# Fails unless just $1 lines of the file "out" match the pattern $2.
expect_count() {
  count=$(grep -c -- "$2" out || true)
  [ "$count" = "$1" ] || { echo "expected $1 lines with '$2', but got $count"; exit 1; }
}

# Functions for awk, which give the JSON of a power outlet and of a need that it meets.
power_functions='
function outlet(watts, plug) {
  return "{\"power\": {\"volts\": 230, \"hertz\": 50, \"watts\": " watts ", \"connector\": \"" plug "\"}}"
}
function need(watts, plug) {
  return "{\"power\": {\"volts\": {\"min\": 220, \"max\": 240}, \"hertz\": [50], " \
    "\"watts\": " watts ", \"connector\": \"" plug "\"}}"
}
'
