#!/bin/sh
# Plans jobs of 100,000 tasks on 16 workers, in each of the benchmark's 24 kinds. They take about a
# second each, so only a search that has become quadratic would reach the time limit.
set -e

stet build bench/main.stet -o tmp/bench
timeout 240 tmp/bench 100000 16 > tmp/large.txt
cat tmp/large.txt
test "$(grep -c 'runs finish at' tmp/large.txt)" = 24
