#!/bin/sh
# Adds the package to a new program, as a user would, and runs the README's example and all of
# tests/ there. Code inside a package can do things that an importing program can't.
set -eu

package=$PWD
program=$(mktemp -d)
trap 'rm -rf "$program"' EXIT
cd "$program"

mkdir src tests
cp "$package/package.stet" .
sed -n '/^```stet$/,/^```$/p' "$package/README.md" | grep -v '^```' > src/main.stet
for file in "$package"/tests/*.tests; do
  sed 's|^import zoneheap|import club/zoneheap|' "$file" > "tests/${file##*/}"
done

stet add "$package" club/zoneheap
stet test

stet run src/main.stet > printed
diff - printed <<'END'
saved 86336 cycles
can't place 4,096 bytes in fast memory: no zone could ever give it more than 2,048
moved 0 to 17408
moved 16384 to 0
pushed 0 to 16384
can't resize the block: it has room for only 48,128 bytes where it is
END
