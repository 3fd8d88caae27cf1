#!/bin/sh
# Proves the search for repeats in a project that imports the package, which doesn't get the proofs
# in proofs/found/. slow/release.sh releases whole programs there.
set -e

package=$PWD
work=$(mktemp -d)
trap 'rm -rf "$work"' EXIT

stet new "$work/user" tool
cd "$work/user"
rm src/* test/*
cat > src/main.stet <<'END'
import local/placement { Job, Rate }

fn main() { Console.print("{placement.schedule(Job(Rate { size: 1 })).finish}") }
END
stet add "$package" local/placement
stet prove deps/local.placement/src/repeats.stet
