#!/bin/sh
# A program that relies on this package's claims proves them again, without proofs/found/ or the
# rest of this folder. A proof that only just passes here can fail there, and block its release.
set -eu

package=$PWD
work=$(mktemp -d)
trap 'rm -rf "$work"' EXIT

# Proves the program on standard input, in a project of its own that has added the package.
prove_importer() {
  echo "Proving $1 as an importer"
  project=$(mktemp -d "$work/project.XXXXXX")
  mkdir "$project/src"
  cat > "$project/src/main.stet"
  cp package.stet "$project"
  (cd "$project" && stet add "$package" bridge/ratings && stet prove --thorough)
}

{
  printf 'must not panic\n\n'
  sed -n '/^```stet$/,/^```$/p' README.md | sed '/^```/d'
} | prove_importer "README.md's example"

# Between them, these rely on every public function's claims.
for program in test/importers/*.stet; do
  sed 's|^import ratings|import bridge/ratings|' "$program" | prove_importer "$program"
done
