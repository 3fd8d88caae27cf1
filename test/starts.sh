#!/bin/sh
# Plans layered jobs of 100,000 tasks on 16 workers, in four kinds, where a third of the tasks have
# earliest starts. They take seconds each, so only a search that has become quadratic would reach
# the time limit.
set -e

stet build bench/main.stet -o tmp/bench_starts
timeout 240 tmp/bench_starts 100000 16 nothing layers --starts > tmp/starts.txt
cat tmp/starts.txt
test "$(grep -c 'runs finish at' tmp/starts.txt)" = 4
