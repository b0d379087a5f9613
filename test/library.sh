#!/bin/sh
# Adds the library to a new project, as a scheduler's author would, and runs README.md's program.
set -eu

library=$(cd "$(dirname "$0")/.." && pwd)
work=$(mktemp -d)
trap 'rm -rf "$work"' EXIT

cd "$work"
stet new scheduler tool empty
cd scheduler
stet add "$library" station/rebooking
sed -n '/^```stet$/,/^```$/p' "$library/README.md" | grep -v '^```' > src/main.stet
stet run src/main.stet < "$library/examples/orbit-raise.json" > out
diff - out <<END
polar is 25020 s short in 2027-01
weather is 0 s short in 2027-01
campus is 2640 s short in 2027-01
END
