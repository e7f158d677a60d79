#!/bin/sh
set -e
# Tests the output and exit codes of the built program, $PROGRAM.

folder=$(mktemp -d)
trap 'rm -rf "$folder"' EXIT
cd "$folder"

cat > mission.json <<'JSON'
{"trip": {"start": "2027-03-01", "end": "2027-03-10"},
 "items": [{"name": "Retractor", "source": "offer"}]}
JSON

"$PROGRAM" mission.json > out
echo 'Retractor: usable' | diff - out

code=0
"$PROGRAM" missing.json 2> err || code=$?
[ "$code" = 2 ]
grep -q 'no such file or folder' err
