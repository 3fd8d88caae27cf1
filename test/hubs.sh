#!/bin/sh
# Plans large jobs in which a few repeatable tasks have very many edges. Each takes a second or two
# at most, and took from ten seconds to over a minute when its search was quadratic.
set -e

stet build bench/hubs.stet -o tmp/hubs

# Plans a job, and tests a condition on the numbers that are printed.
check() {
  timeout 30 tmp/hubs "$1" > tmp/hubs.txt
  echo "$1:" $(cat tmp/hubs.txt)
  awk $(sed 's/^/-v /' tmp/hubs.txt) "BEGIN { exit !(ms < 8000 && $2) }"
}

check merge_on_network 'finish <= 475210'
check merges_with_ports 'finish <= 326740'
check costly_merge 'finish == 3400020 && repeats == 0'
check setup 'finish == 110 && repeats == 49999 && repeatable_until == 10 && transfers == 0'
check setup_with_ports 'finish == 110 && repeats == 19999 && transfers == 0'
check busy_setup_with_ports 'finish == 2010 && repeats == 4999 && transfers == 0'
