// The times at which one worker is idle.

import ./job { Ticks }

// A run may go anywhere from `from` to `to`. Where two runs meet there's a gap of no length, which
// can still hold a task that takes no time.
data Gap { from: Ticks, to: Ticks }

// Consecutive gaps, of which there's at least one. A search skips a block whose widest gap is too
// short, since on a busy worker nearly all of them are.
type Block { gaps: List<Gap>, widest: Ticks }

pub type Timeline { blocks: List<Block>, block_size: Size }

// The block size affects only speed.
pub fn Timeline.new(block_size: Size = 256) -> Timeline {
  require block_size >= 1

  Timeline { blocks: [Block([Gap { from: 0, to: Int.max_value() }])], block_size }
}

fn Block.new(take gaps: List<Gap>) -> Block { Block { widest: widest_of(gaps), gaps } }

fn Block.end(self) -> Ticks { @gaps[@gaps.size - 1].to }

fn widest_of(gaps: [Gap]) -> Ticks {
  var widest: Ticks = 0
  for gap in gaps { widest = max(widest, gap.to - gap.from) }
  widest
}

// The first time, from `ready` on, at which a run of this length fits. Returns none if it would end
// after the largest Int.
pub fn Timeline.earliest_start(self, ready: Ticks, length: Ticks) -> Ticks? {
  for block in @blocks[@blocks.partition_point(block => block.end() < ready)..] {
    if block.widest < length { continue }
    for gap in block.gaps[block.gaps.partition_point(gap => gap.to < ready)..] {
      start = max(gap.from, ready)
      if gap.to - start >= length { return start }
    }
  }

  none
}

// The last time at which a run of this length fits, if it has to finish by `due`.
pub fn Timeline.latest_start(self, due: Ticks, length: Ticks) -> Ticks? {
  for _, block in reverse @blocks[..@blocks.partition_point(block => block.gaps[0].from <= due)] {
    if block.widest < length { continue }
    for _, gap in reverse block.gaps[..block.gaps.partition_point(gap => gap.from <= due)] {
      start = min(gap.to, due) - length
      if start >= gap.from { return start }
    }
  }

  none
}

// Marks the worker as busy for a time at which it was idle.
pub fn Timeline.reserve(edit self, start: Ticks, finish: Ticks) {
  block_at = @blocks.partition_point(block => block.end() < finish)
  edit block = @blocks[block_at]
  at = block.gaps.partition_point(gap => gap.to < finish)
  if start < block.gaps[at].from { panic("only idle time is reserved") }

  block.gaps.insert(at + 1, Gap { from: finish, to: block.gaps[at].to })
  block.gaps[at].to = start
  if block.gaps.size <= @block_size {
    block.widest = widest_of(block.gaps)
    return
  }

  later = block.gaps.split_off(block.gaps.size / 2)
  block.widest = widest_of(block.gaps)
  @blocks.insert(block_at + 1, Block(later))
}
