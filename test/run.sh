#!/bin/sh
set -e
# Tests the output and exit codes of the built program, $PROGRAM.

project=$(cd "$(dirname "$0")/.." && pwd)
. "$project/test/helpers.sh"

cat > mission.json <<'JSON'
{"trip": {"start": "2027-03-01", "end": "2027-03-10"},
 "items": [{"name": "Retractor", "source": "offer"}]}
JSON

"$PROGRAM" mission.json > out
echo 'Retractor: usable' | diff - out

code=0
"$PROGRAM" missing.json 2> err || code=$?
[ "$code" = 2 ]
grep -q 'no such file or folder' err

# Every write to /dev/full fails as it would on a full disk.
code=0
"$PROGRAM" "$project/examples/mission.json" > /dev/full 2> err || code=$?
[ "$code" = 3 ]
head -n 1 err | grep -q '^screen: the report is incomplete:'
