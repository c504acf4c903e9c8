#!/bin/sh
# Builds libraries that hand the package's types to other languages.
set -e

out=$(mktemp -d)
trap 'rm -r "$out"' EXIT

for name in every_type library; do
  for host in c js wasm; do
    stet build "test/support/$name.stet" --lib "$host" -o "$out/$name-$host"
  done
done
