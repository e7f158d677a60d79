#!/bin/sh
set -e
# Screens and packs 40 machines that draw on ten lots of one consumable, with 100 boxes of each. Lot
# N has 10 + N pads a box, and every box weighs 1 kg. Each machine uses 400 pads, so all the boxes
# together (15,500 pads) are enough for 38. The weight is enough for the 500 largest boxes (9,000
# pads), which stock 22.

. "$(dirname "$0")/helpers.sh"

awk 'BEGIN {
  print "{\"trip\": {\"start\": \"2027-03-01\", \"end\": \"2027-03-10\", \"spare_kg\": 500}, \"items\": ["
  for (i = 1; i <= 40; i++) {
    printf "{\"name\": \"Machine %d\", \"source\": \"offer\", \"priority\": %d, \"kg\": 0, ", i, i
    print "\"uses\": [{\"consumable\": \"pad\", \"per_day\": 40}]},"
  }
  for (i = 1; i <= 10; i++) {
    printf "{\"name\": \"Lot %d\", \"source\": \"catalog\", \"available\": 100, \"kg\": 1, ", i
    printf "\"lot\": {\"consumable\": \"pad\", \"units\": %d, \"expires\": \"2029-01-31\"}}", 10 + i
    print i == 10 ? "]}" : ","
  }
}' > mission.json

"$PROGRAM" mission.json > out
expect_count 40 '^  add Lot 1 (catalog) x37$'
expect_count 1 ': 16000 needed, 407 in date$'

"$PROGRAM" --pack mission.json > out
expect_count 22 '^Machine .*: take$'
expect_count 18 '^Machine .*: leave, too heavy$'
expect_count 4 '^  Lot \(7\|8\|9\|10\) (catalog) x100$'
expect_count 1 '^  Lot 6 (catalog) x88$'
expect_count 1 '^Weight: 488 kg of 500 kg$'

sed 's/, "spare_kg": 500//' mission.json | "$PROGRAM" --pack > out
expect_count 38 '^Machine .*: take$'
expect_count 2 ': 15600 needed, 15500 in date$'
expect_count 9 '^  Lot . (catalog) x100$'
expect_count 1 '^  Lot 10 (catalog) x85$'
