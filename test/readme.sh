#!/bin/sh
# Runs the shops and the transfer in README.md, and checks that they print what their comments say.
set -e
mkdir -p tmp
trap 'rm -f tmp/example.stet tmp/example.txt' EXIT
for section in Additions Groups; do
  sed -n "/^## $section/,"'/^```$/p' README.md | sed '1,/^```stet/d; $d; s|sim/rounds|rounds|' > tmp/example.stet
  stet run tmp/example.stet > tmp/example.txt
  sed -n 's|.*Console\.print.*  // ||p' tmp/example.stet | diff - tmp/example.txt
done
