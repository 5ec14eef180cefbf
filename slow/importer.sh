#!/bin/sh
# Usage: slow/importer.sh PROGRAM [OUTPUT], from the package's top.
#
# A program that relies on this package's claims proves them again, without proofs/found/ or the
# rest of this folder. A proof that only just passes here can fail there, and block its release.
# So this proves a program in a project of its own. Given OUTPUT, it also runs the program, which
# has to print just that.
set -eu

package=$PWD
project=$(mktemp -d)
trap 'rm -rf "$project"' EXIT

mkdir "$project/src"
cp package.stet "$project"
sed 's|^import ratings|import bridge/ratings|' "$1" > "$project/src/main.stet"

cd "$project"
stet add "$package" bridge/ratings
stet prove --thorough
if [ $# -gt 1 ]; then
  stet run src/main.stet > printed.txt
  printf '%s\n' "$2" | diff - printed.txt
fi
