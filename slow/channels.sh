#!/bin/sh
# Plans jobs of 100,000 tasks on 16 workers in each of the benchmark's 24 kinds, with ports and then
# with one network. Each has to take less than a minute, and all of them take several.
set -e

stet build bench/main.stet -o tmp/bench_slow
for sharing in ports network; do
  timeout 1500 tmp/bench_slow 100000 16 $sharing > tmp/$sharing-all.txt
  cat tmp/$sharing-all.txt
  test "$(awk '$(NF - 1) < 60000' tmp/$sharing-all.txt | grep -c 'runs finish at')" = 24
done
