#!/bin/sh
# Proves and releases programs that import the package. Its proofs are searched for again there,
# without proofs/found/, so one that only just passes in this folder may not pass in that one.
set -e

package=$PWD
work=$(mktemp -d)
trap 'rm -rf "$work"' EXIT

# Prints one of README.md's blocks of code, given its language and its number among those.
block() {
  awk -v fence="\`\`\`$1" -v wanted="$2" '
    on && /^```/ { exit }
    on
    $0 == fence && ++seen == wanted { on = 1 }
  ' "$package/README.md"
}

release_and_run() {
  stet prove
  stet release -o out/user
  out/user > "$work/printed.txt"
}

stet new "$work/user" tool
cd "$work/user"
rm src/* test/*
block stet 1 > src/main.stet
stet add "$package" local/placement
release_and_run
block text 1 | diff - "$work/printed.txt"

# A release proves only what its program relies on, so this one makes every call that there is.
cat > src/main.stet <<'END'
import local/placement { Job, Rate }

fn main() {
  var job = Job(Rate { size: 1 })
  a = job.add_worker("A")
  b = job.add_worker("B")
  job.set_rate(a, b, Rate { size: 2 })
  cable = job.add_channel("cable", :only([a]), :every_worker)
  p = job.add_task("p", [(a, 2)], is_repeatable: true)
  x = job.add_task("x", [(b, 3)])
  job.add_edge(p, x, size: 10)
  job.set_earliest_start(p, 5)

  plan = placement.schedule(job)
  Console.print("{plan.finish} {plan.runs[1].waited_for.run() == 0}")
  Console.print("{job.rate(a, b).size} {job.tasks[x].time_on(b) == 3}")
  Console.print("{job.arrival(10, a, b, 7) == 12} {job.arrives_by(10, a, b, 7, 11)}")
  Console.print("{job.route(10, a, b).has(cable)} {job.channels[cable].covers(b, a)}")
}
END
release_and_run
printf '15 true\n2 true\ntrue false\ntrue false\n' | diff - "$work/printed.txt"
