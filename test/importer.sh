#!/bin/sh
# Adds the package to a new program, as a user would, and runs the README's example and all of
# tests/ there. Code inside a package can do things that an importing program can't.
set -eu

package=$PWD
program=$(mktemp -d)
trap 'rm -rf "$program"' EXIT
cd "$program"

mkdir src tests
cp "$package/package.stet" .
sed -n '/^```stet$/,/^```$/p' "$package/README.md" | grep -v '^```' > src/main.stet
for file in "$package"/tests/*.tests; do
  sed 's|^import zoneheap|import club/zoneheap|' "$file" > "tests/${file##*/}"
done

stet add "$package" club/zoneheap
stet test

stet run src/main.stet > printed
sed -n '/^```text$/,/^```$/p' "$package/README.md" | grep -v '^```' | diff - printed
