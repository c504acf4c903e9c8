#!/bin/sh
# Builds README.md's programs in a project that adds the package, as a user would. Each has to print
# exactly the text under it.
set -e

package=$PWD
project=$(mktemp -d)
trap 'rm -rf "$project"' EXIT

cd "$project"
head -n 1 "$package/package.stet" > package.stet
stet add "$package" numerics/mlmc

awk '
  /^```stet$/ { count += 1; file = "example" count ".stet"; next }
  /^```text$/ { file = "example" count ".txt"; next }
  /^```$/ { file = "" }
  file { print > file }
' "$package/README.md"

for program in example*.stet; do
  stet build "$program" -o tmp/example
  tmp/example > printed
  diff "${program%.stet}.txt" printed
done
