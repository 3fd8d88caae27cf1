test "a run goes in the first gap that's long enough" {
  var timeline = Timeline()
  timeline.reserve(2, 5)
  timeline.reserve(9, 12)
  expect timeline.earliest_start(0, 2) == 0
  expect timeline.earliest_start(0, 3) == 5
  expect timeline.earliest_start(6, 3) == 6
  expect timeline.earliest_start(6, 4) == 12
}

test "a run of no length fits between two runs, but not inside one" {
  var timeline = Timeline()
  timeline.reserve(0, 5)
  timeline.reserve(5, 9)
  expect timeline.earliest_start(3, 0) == 5
}

test "a run may end at the largest Int, and no later" {
  expect Timeline().earliest_start(1, Int.max_value() - 1) == 1
  expect Timeline().earliest_start(2, Int.max_value() - 1) is none
}

type Length = Int where 0 <= it <= 6
type Time = Int where 0 <= it <= 60

fn is_idle(busy: [(Int, Int)], start: Int, length: Int) -> Bool {
  busy.all(((from, to)) => to <= start or start + length <= from)
}

test "it agrees with trying each time in turn" (requests: List<(Time, Length)>) {
  var timeline = Timeline(block_size: each(1, 3, 256)), busy = List<(Int, Int)>()
  for (ready, length) in requests {
    var start: Int = ready
    while not is_idle(busy, start, length) { start += 1 }
    expect timeline.earliest_start(ready, length) == start

    due = ready
    var latest = due - length
    while latest >= 0 and not is_idle(busy, latest, length) { latest -= 1 }
    expect timeline.latest_start(due, length) == Ticks.of(latest)

    timeline.reserve(start, start + length)
    busy.push((start, start + length))
  }
}
