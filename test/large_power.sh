#!/bin/sh
set -e
# Screens 6,020 items that share 20 outlets, and checks the count of each verdict. Each of 2,000
# machines needs a transformer from the catalog, and a light that's another offer. Only one socket
# is large enough for either of them, and every fourth light draws a watt too much.

. "$(dirname "$0")/helpers.sh"

awk "$power_functions"'BEGIN {
  print "{\"trip\": {\"start\": \"2027-03-01\", \"end\": \"2027-03-10\"}, \"items\": ["
  item = "{\"name\": \"%s %d\", \"source\": \"%s\", \"needs\": [%s], \"provides\": [%s]}%s\n"
  for (i = 0; i < 2000; i++) {
    light = "{\"accessory\": \"light " i "\"}"
    printf item, "Machine", i, "offer", need(800, "plug " i) ", " light, "", ","
    printf item, "Light", i, "offer", need(i % 4 == 0 ? 601 : 600, "G"), light, ","
    printf item, "Transformer", i, "catalog", need(100, "G"), outlet(1000, "plug " i), ","
  }
  for (i = 1; i <= 20; i++) {
    printf item, "Socket", i, "site", "", outlet(i == 20 ? 1500 : 500, "G"), i == 20 ? "]}" : ","
  }
}' > mission.json

"$PROGRAM" mission.json > out

expect_count 2000 '^Light .*: usable$'
expect_count 1500 '^Machine .*: usable with additions$'
expect_count 500 '^Machine .*: declined$'
expect_count 500 'from Socket 20 for Light .*, Transformer .*: 1501 W needed, 1500 W provided$'
