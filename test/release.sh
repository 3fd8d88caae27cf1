#!/bin/sh
# Proves and releases a program that imports the package. Its proofs are searched for again there,
# without proofs/found/, so one that only just passes in this folder may not pass in that one.
set -e

package=$PWD
work=$(mktemp -d)
trap 'rm -rf "$work"' EXIT

# Prints README.md's first block of code in a language.
first_block() {
  awk -v fence="\`\`\`$1" '$0 == fence { on = 1; next } on && /^```/ { exit } on' "$package/README.md"
}

stet new "$work/user" tool
cd "$work/user"
rm src/* test/*
first_block stet > src/main.stet
stet add "$package" local/placement

stet prove
stet release -o out/user
out/user > "$work/printed.txt"
first_block text | diff - "$work/printed.txt"
