#!/bin/sh
# Plans a scatter and a gather of 100,000 tasks on 16 workers with ports, in four kinds. They take
# seconds each, so only a search that has become quadratic would reach the time limit.
# slow/channels.sh has the other shapes.
set -e

stet build bench/main.stet -o tmp/bench_ports
timeout 240 tmp/bench_ports 100000 16 ports fork_join > tmp/ports.txt
cat tmp/ports.txt
test "$(grep -c 'runs finish at' tmp/ports.txt)" = 4
