#!/bin/sh
set -e
# Runs the commands that README.md shows, with $PROGRAM for the build, and checks that they print
# what it shows. library.sh runs its example in Stet.

project=$(cd "$(dirname "$0")/.." && pwd)
. "$project/test/helpers.sh"

blocks() { sed -n "/^\`\`\`$1\$/,/^\`\`\`\$/p" "$project/README.md" | grep -v '^```'; }

mkdir tmp
ln -s "$PROGRAM" tmp/screen
ln -s "$project/examples" examples
blocks sh | grep -v '^stet build ' | sh -e > out
[ -s out ]
blocks text | diff - out
