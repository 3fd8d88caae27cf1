const a = ChannelId(0)
const b = ChannelId(1)

test "a transfer takes the first gap that all its channels share" {
  var traffic = Traffic()
  traffic.hold([a], 2, 6)
  traffic.hold([b], 8, 11)
  traffic.hold([a], 13, 20)
  expect traffic.earliest_start([a], 0, 3) == 6
  expect traffic.earliest_start([b], 0, 3) == 0
  expect traffic.earliest_start([a, b], 1, 2) == 6
  expect traffic.earliest_start([a, b], 0, 3) == 20
}

test "a transfer may end at the largest Int, and no later" {
  var traffic = Traffic()
  traffic.hold([a], 0, 1)
  expect traffic.earliest_start([a, b], 0, Int.max_value() - 1) == 1
  expect traffic.earliest_start([a, b], 0, Int.max_value()) is none
  expect traffic.earliest_start([b], 1, Int.max_value()) is none
}

type Length = Int where 1 <= it <= 6
type Time = Int where 0 <= it <= 60

// Each bit stands for a channel.
type Mask = Int where 0 <= it <= 15

test "it agrees with trying each time in turn" (requests: List<(Mask, Time, Length)>) {
  var traffic = Traffic(), held = List<(Int, Int, Int)>()
  for (mask, ready, length) in requests {
    var start: Int = ready
    while held.any(
      ((other, from, to)) => (other & mask) != 0 and from < start + length and start < to
    ) {
      start += 1
    }

    route = [0, 1, 2, 3].filter(bit => (mask & (1 << bit)) != 0).map(bit => ChannelId(bit))
    expect traffic.earliest_start(route, ready, length) == start
    traffic.hold(route, start, start + length)
    held.push((mask, start, start + length))
  }
}
