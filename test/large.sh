#!/bin/sh
set -e
# Screens 10,001 items, far more than any real mission has, and checks the count of each verdict.
# Each of 2,000 machines needs an adapter from the catalog, a probe that's another offer, and
# filters. Every fourth machine's filters expire on the trip.

. "$(dirname "$0")/helpers.sh"

awk 'BEGIN {
  print "{\"trip\": {\"start\": \"2027-03-01\", \"end\": \"2027-03-10\"}, \"items\": ["
  item = "{\"name\": \"%s %d\", \"source\": \"%s\", %s},\n"
  for (i = 0; i < 2000; i++) {
    plug = "{\"connector\": \"plug " i "\"}"
    probe = "{\"accessory\": \"probe " i "\"}"
    filter = "\"consumable\": \"filter " i "\""
    expires = i % 4 == 0 ? "2027-03-09" : "2027-03-10"
    printf item, "Machine", i, "offer",
      "\"needs\": [" plug ", " probe "], \"uses\": [{" filter ", \"per_day\": 2}]"
    printf item, "Probe", i, "offer", "\"provides\": [" probe "]"
    printf item, "Adapter", i, "catalog",
      "\"provides\": [" plug "], \"needs\": [{\"connector\": \"wall\"}]"
    printf item, "Filters", i, "shipment",
      "\"lot\": {" filter ", \"units\": 15, \"expires\": \"" expires "\"}"
    printf item, "More filters", i, "site",
      "\"lot\": {" filter ", \"units\": 5, \"expires\": \"2030-01-01\"}"
  }
  print "{\"name\": \"Wall\", \"source\": \"site\", \"provides\": [{\"connector\": \"wall\"}]}]}"
}' > mission.json

"$PROGRAM" mission.json > out

expect_count 2000 '^Probe .*: usable$'
expect_count 1500 '^Machine .*: usable with additions$'
expect_count 1500 "can't work without Probe"
expect_count 500 '^Machine .*: declined$'
expect_count 500 ': 20 needed, 5 in date, 15 expiring before 2027-03-10$'
