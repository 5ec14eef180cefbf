#!/bin/sh
# Proves programs that, between them, rely on every public claim. Run it after you change a proof,
# and after `stet prove --prune`, which only knows what this folder's own proofs need.
set -eu

cd "$(dirname "$0")/.."
for program in slow/importers/*.stet; do
  echo "Proving $program as an importer"
  slow/importer.sh "$program"
done

echo "Proving README.md's first example as an importer"
slow/importer.sh

example=$(mktemp)
trap 'rm -f "$example"' EXIT
for number in 2 3; do
  echo "Proving README.md's example $number as an importer"
  {
    printf 'must not panic\n\n'
    awk -v number="$number" '/^```/ { fences++; next } fences == 2 * number - 1' README.md
  } > "$example"
  slow/importer.sh "$example"
done
