#!/bin/sh
# A program that relies on this package's claims proves them again, without proofs/found/ or the
# rest of this folder. A proof that only just passes here can fail there, and block its release.
#
# This proves a program in a project of its own: the one that's named, or else README.md's first
# example.
set -eu

package=$PWD
project=$(mktemp -d)
trap 'rm -rf "$project"' EXIT

mkdir "$project/src"
cp package.stet "$project"
if [ $# -gt 0 ]; then
  sed 's|^import ratings|import bridge/ratings|' "$1"
else
  printf 'must not panic\n\n'
  sed '/^```$/q' README.md | sed -n '/^```stet$/,$p' | sed '/^```/d'
fi > "$project/src/main.stet"

cd "$project"
stet add "$package" bridge/ratings
stet prove --thorough
