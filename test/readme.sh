#!/bin/sh
# Runs every example in README.md, and checks that it prints what its comments say.
set -e
mkdir -p tmp
trap 'rm -f tmp/example.stet tmp/example.txt' EXIT
set -- rounds Additions Groups 'A shop' 'A group is for one array'
for section; do
  grep -q "^#* $section\$" README.md || { echo "README.md has no part called \"$section\""; exit 1; }
  sed -n "/^#* $section\$/,"'/^```$/p' README.md | sed '1,/^```stet/d; $d; s|sim/rounds|rounds|' > tmp/example.stet
  stet run tmp/example.stet > tmp/example.txt
  sed -n 's|.*Console\.print.*  // ||p' tmp/example.stet | diff - tmp/example.txt
done
test "$(grep -c '^```stet' README.md)" -eq $# || { echo "an example in README.md isn't run"; exit 1; }
