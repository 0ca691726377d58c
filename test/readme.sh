#!/bin/sh
# README.md's commands have to work as they're written, and print just what it shows.
. "$(dirname "$0")/helpers.sh"

# Prints README.md's blocks of one kind.
shown() { sed -n "/^\`\`\`$1\$/,/^\`\`\`\$/p" "$example/../README.md" | grep -v '^```'; }

mkdir example tmp
cp "$example"/* example
printf '#!/bin/sh\nexec "$PROGRAM" "$@"\n' > tmp/main
chmod +x tmp/main

shown note | diff - example/sensor.note
shown sh > commands
expect_exit 0 sh -e commands
shown output | diff - out
