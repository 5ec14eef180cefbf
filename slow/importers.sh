#!/bin/sh
# Proves programs that, between them, rely on every public claim, and proves and runs README.md's
# examples. Run it after you change a proof or an example, and after `stet prove --prune`, which
# only knows what this folder's own proofs need.
set -eu

cd "$(dirname "$0")/.."
for program in slow/importers/*.stet; do
  echo "Proving $program as an importer"
  slow/importer.sh "$program"
done

# Prints one of README.md's blocks, given its language and its number among those in that language.
readme_block() {
  awk -v opening="\`\`\`$1" -v number="$2" '
    /^```/ { is_inside = ($0 == opening && ++seen == number); next }
    is_inside
  ' README.md
}

example=$(mktemp)
trap 'rm -f "$example"' EXIT
for number in $(seq "$(grep -c '^```stet$' README.md)"); do
  echo "Proving and running README.md's example $number as an importer"
  { printf 'must not panic\n\n'; readme_block stet "$number"; } > "$example"
  slow/importer.sh "$example" "$(readme_block text "$number")"
done
