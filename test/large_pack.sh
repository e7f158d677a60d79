#!/bin/sh
set -e
# Packs from 200 wanted offers, far more than any real mission has, and checks the count of each
# line. Each machine needs a probe, of which the offered one weighs 3 kg and the catalog's 1 kg, and
# every tenth needs one of the 10 transformers to itself. The weight is enough for 150 machines.

. "$(dirname "$0")/helpers.sh"

awk "$power_functions"'BEGIN {
  print "{\"trip\": {\"start\": \"2027-03-01\", \"end\": \"2027-03-10\", \"spare_kg\": 752}, \"items\": ["
  item = "{\"name\": \"%s %d\", \"source\": \"%s\", %s\"needs\": [%s], \"provides\": [%s]}%s\n"
  for (i = 0; i < 200; i++) {
    probe = "{\"accessory\": \"probe " i "\"}"
    needs = i % 10 == 0 ? probe ", " need(600, "B") : probe
    printf item, "Machine", i, "offer", "\"priority\": " i + 1 ", \"kg\": 4, ", needs, "", ","
    printf item, "Old probe", i, "offer", "\"kg\": 3, ", "", probe, ","
    printf item, "New probe", i, "catalog", "\"kg\": 1, ", "", probe, ","
  }
  for (i = 1; i <= 10; i++) {
    printf item, "Transformer", i, "shipment", "", need(100, "G"), outlet(900, "B"), ","
    printf item, "Socket", i, "site", "", "", outlet(1000, "G"), i == 10 ? "]}" : ","
  }
}' > mission.json

"$PROGRAM" --pack mission.json > out

expect_count 150 '^Machine .*: take$'
expect_count 10 '^Machine .*0: leave, clashes with those taken$'
expect_count 40 '^Machine .*: leave, too heavy$'
expect_count 1 '^  Old probe .* (offer)$'
expect_count 149 '^  New probe .* (catalog)$'
expect_count 1 '^Weight: 752 kg of 752 kg$'
