#!/bin/sh
# Checks and builds a clean checkout of the last commit. Each gets an empty cache, since an earlier
# build's can hide a crash in the compiler.
set -e
project=$(cd "$(dirname "$0")/.." && pwd)
scratch=$(mktemp -d)
trap 'rm -rf "$scratch"' EXIT
for command in check build; do
  git clone --quiet "$project" "$scratch/$command"
  (cd "$scratch/$command" && STET_CACHE="$scratch/$command-cache" stet "$command")
done
