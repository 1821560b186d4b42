#!/bin/sh
# Runs the transfer in README.md, and checks that it prints what its comments say.
set -e
mkdir -p tmp
trap 'rm -f tmp/transfer.stet tmp/transfer.txt' EXIT
sed -n '/^## Groups/,/^```$/p' README.md | sed '1,/^```stet/d; $d; s|sim/rounds|rounds|' > tmp/transfer.stet
stet run tmp/transfer.stet > tmp/transfer.txt
sed -n 's|.*Console\.print.*  // ||p' tmp/transfer.stet | diff - tmp/transfer.txt
