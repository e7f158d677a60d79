#!/bin/sh
set -e
# Adds the library to a new project, as a user would, and runs the example in README.md there.

library=$(cd "$(dirname "$0")/.." && pwd)
project=$(mktemp -d)
trap 'rm -rf "$project"' EXIT
cd "$project"

stet new . tool empty > /dev/null
stet add "$library" mission/screening
cp "$library/examples/mission.json" src/
sed -n '/^```stet$/,/^```$/p' "$library/README.md" | grep -v '^```' > src/main.stet
cat >> src/main.stet <<'STET'

const example: Str = embed "mission.json"

fn main() { Console.print(usable_as_they_are(example).join(", ")) }
STET

stet run src/main.stet > out
echo 'Suction pump, Light cable' | diff - out
