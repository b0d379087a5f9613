#!/bin/sh
# Runs README.md's request just as it's shown, and compares the answer with the one that's shown.
set -eu

project=$(cd "$(dirname "$0")/.." && pwd)
work=$(mktemp -d)
trap 'rm -rf "$work"' EXIT

block() {
  sed -n "/^\`\`\`$1\$/,/^\`\`\`\$/p" "$project/README.md" | grep -v '^```'
}

# The commands write to tmp/, so they run in a copy.
cp -R "$project/package.stet" "$project/rebooking.stet" "$project/src" "$project/examples" "$work"
cd "$work"
block sh | head -n 1 | sh -e
block sh | tail -n +2 | sh -e > answer
block text | diff - answer
