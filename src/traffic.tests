import tasks

const a = ChannelId(0)
const b = ChannelId(1)

test "a transfer takes the first gap that all its channels share" {
  var traffic = Traffic()
  traffic.hold([a], 2, 6)
  traffic.hold([b], 8, 11)
  traffic.hold([a], 13, 20)
  expect traffic.earliest_start([a], 0, 3) == 6
  expect traffic.earliest_start([b], 0, 3) == 0
  expect traffic.earliest_start([a, b], 1, 2) == 6
  expect traffic.earliest_start([a, b], 0, 3) == 20
}

test "a transfer may end at the largest Int, and no later" {
  var traffic = Traffic()
  traffic.hold([a], 0, 1)
  expect traffic.earliest_start([a, b], 0, Int.max_value() - 1) == 1
  expect traffic.earliest_start([a, b], 0, Int.max_value()) is none
  expect traffic.earliest_start([b], 1, Int.max_value()) is none
}

type Length = Int where 1 <= it <= 6
type Time = Int where 0 <= it <= 60

// Each bit stands for a channel.
type Mask = Int where 0 <= it <= 15

fn route_of(mask: Mask) -> List<ChannelId> {
  [0, 1, 2, 3].filter(bit => (mask & (1 << bit)) != 0).map(bit => ChannelId(bit))
}

fn first_free(held: [(Int, Int, Int)], mask: Mask, ready: Time, length: Length) -> Ticks {
  rivals = held.filter(((other, _, _)) => (other & mask) != 0)
  var start: Ticks = ready
  while rivals.any(((_, from, to)) => from < start + length and start < to) { start += 1 }
  start
}

test "it agrees with trying each time in turn" (requests: List<(Mask, Time, Length)>) {
  var traffic = Traffic(plain_tries: each(0, 1, 16)), held = List<(Int, Int, Int)>()
  for (mask, ready, length) in requests {
    start = first_free(held, mask, ready, length)
    route = route_of(mask)
    expect traffic.earliest_start(route, ready, length, due: start + length - 1) is none
    expect traffic.earliest_start(route, ready, length, due: start + length) == start
    expect traffic.earliest_start(route, ready, length) == start
    traffic.hold(route, start, start + length)
    held.push((mask, start, start + length))
  }
}

test "a search beside other traffic finds the first gap in both" (
  beside: List<(Mask, Time, Length)>,
  tried: List<(Mask, Time, Length)>,
) {
  plain_tries = each(0, 16)
  var other = Traffic(plain_tries), traffic = Traffic(plain_tries), held = List<(Int, Int, Int)>()
  for at, (mask, ready, length) in beside + tried {
    start = first_free(held, mask, ready, length)
    route = route_of(mask)
    expect traffic.earliest_start_beside(edit other, route, ready, length, Int.max_value()) == start
    if at < beside.size {
      other.hold(route, start, start + length)
    } else {
      traffic.hold(route, start, start + length)
    }

    held.push((mask, start, start + length))
  }
}

test "gaps that never line up are passed once, and not by every search" {
  count = 50_000
  expect tasks.isolated(limits: tasks.Limits { cpu: :total(10s) }, () => {
    var traffic = Traffic()
    for turn in 0..count {
      traffic.hold([ChannelId(turn % 2)], turn * 10, turn * 10 + 10)
    }

    List
      .filled_by(count, ready => traffic.earliest_start([a, b], ready, 5))
      .all(start => start == count * 10)
  })
}
