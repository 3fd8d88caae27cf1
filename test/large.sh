#!/bin/sh
# Plans jobs of 100,000 tasks on 16 workers. They take seconds each at most, so only a search that
# has become quadratic would reach the time limit. slow/channels.sh has more shapes with channels.
set -e

stet build bench/main.stet -o tmp/bench

# Given a name and how many kinds of job to expect, runs the benchmark with the other arguments.
check() {
  printed=tmp/$1.txt
  kinds=$2
  shift 2
  timeout 240 tmp/bench 100000 16 "$@" > "$printed"
  cat "$printed"
  test "$(grep -c 'runs finish at' "$printed")" = "$kinds"
}

check large 24
check ports 4 ports fork_join
check starts 4 nothing layers --starts
