#!/bin/sh
# Builds a library that hands the package's types to other languages.
set -e

out=$(mktemp -d)
trap 'rm -r "$out"' EXIT

for host in c js wasm; do
  stet build test/support/library.stet --lib "$host" -o "$out/$host"
done
