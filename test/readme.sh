#!/bin/sh
# Runs README.md's first report as it's shown there, with the built program, $PROGRAM.
set -eu

readme=$(cd "$(dirname "$0")/.." && pwd)/README.md
work=$(mktemp -d)
trap 'rm -rf "$work"' EXIT
cd "$work"

# The insides of each fenced block in this language.
blocks() { awk -v start="\`\`\`$1" '/^```/ { is_inside = ($0 == start); next } is_inside' "$readme"; }

# $PROGRAM takes the place of the example's build.
mkdir tmp
ln -s "$PROGRAM" tmp/qualify
blocks sh | grep -v '^stet build src/qualify/main.stet -o tmp/qualify$' > example.sh

sh -e example.sh > out
blocks text | diff - out
