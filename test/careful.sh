#!/bin/sh
# A program that says `must only panic explicitly` has to be able to release with this package.
set -e
package=$PWD
work=$(mktemp -d)
trap 'rm -rf "$work"' EXIT
stet new "$work/user" tool empty > /dev/null
cd "$work/user"
stet add "$package" sim/rounds > /dev/null
sed 's|^import rounds|import sim/rounds|' "$package/test/careful/main.stet" > "$work/plain.stet"

cp "$work/plain.stet" src/main.stet
stet run src/main.stet > "$work/expected.txt"
test -s "$work/expected.txt"

{ echo 'must only panic explicitly'; cat "$work/plain.stet"; } > src/main.stet
stet release
out/main | diff "$work/expected.txt" -

# An old ticket panics when the second report is asked about it, and not before.
if out/main old > "$work/printed.txt" 2> "$work/panic.txt"; then exit 1; fi
grep -q 'ticket' "$work/panic.txt"
head -n 2 "$work/expected.txt" | diff - "$work/printed.txt"
