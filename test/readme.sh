#!/bin/sh
# Runs the examples in README.md, and checks that they print what their comments say.
set -e
mkdir -p tmp
trap 'rm -f tmp/example.stet tmp/example.txt' EXIT
for section in Additions Groups 'A shop' 'A group is for one array'; do
  grep -q "^#* $section\$" README.md || { echo "README.md has no part called \"$section\""; exit 1; }
  sed -n "/^#* $section\$/,"'/^```$/p' README.md | sed '1,/^```stet/d; $d; s|sim/rounds|rounds|' > tmp/example.stet
  stet run tmp/example.stet > tmp/example.txt
  sed -n 's|.*Console\.print.*  // ||p' tmp/example.stet | diff - tmp/example.txt
done
