#!/bin/sh
# Proves programs that, between them, rely on every public claim. Run it after you change a proof,
# and after `stet prove --prune`, which only knows what this folder's own proofs need.
set -eu

cd "$(dirname "$0")/.."
for program in slow/importers/*.stet; do
  echo "Proving $program as an importer"
  slow/importer.sh "$program"
done

echo "Proving README.md's first example as an importer"
slow/importer.sh

echo "Proving README.md's second example as an importer"
example=$(mktemp)
trap 'rm -f "$example"' EXIT
{
  printf 'must not panic\n\n'
  sed '1,/^```$/d' README.md | sed -n '/^```stet$/,/^```$/p' | sed '/^```/d'
} > "$example"
slow/importer.sh "$example"
