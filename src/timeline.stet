// The times at which one worker, or one channel, is idle.

import ./job { Ticks }

// A run may go anywhere from `from` to `to`. Where two runs meet there's a gap of no length, which
// can still hold a task that takes no time.
data Gap { from: Ticks, to: Ticks }

// Consecutive gaps, of which there's at least one. A search skips a block whose widest gap is too
// short, since on a busy worker nearly all of them are.
type Block { gaps: List<Gap>, widest: Ticks }

pub type Timeline { blocks: List<Block>, block_size: Size }
  claim @block_size >= 1
  claim every block in @blocks { block.is_sound() }
  claim every later in 0..@blocks.size {
    every earlier in 0..later { @blocks[earlier].is_before(@blocks[later]) }
  }

spec fn Block.is_sound(self) -> Bool {
  @gaps.size > 0
    and (every gap in @gaps { 0 <= gap.to - gap.from <= @widest })
    and every later in 0..@gaps.size {
      every earlier in 0..later { @gaps[earlier].to <= @gaps[later].from }
    }
}

spec fn Block.is_before(self, other: Block) -> Bool {
  @gaps.size > 0 and other.gaps.size > 0 and @gaps[@gaps.size - 1].to <= other.gaps[0].from
}

spec fn Block.holds(self, start: Int, finish: Int) -> Bool {
  any gap in @gaps { gap.from <= start <= finish <= gap.to }
}

// Whether a run could go from `start` to `finish`.
pub spec fn Timeline.is_idle(self, start: Int, finish: Int) -> Bool {
  any block in @blocks { block.holds(start, finish) }
}

// The block size affects only speed.
pub fn Timeline.new(block_size: Size = 256) -> Timeline {
  require block_size >= 1
  claim every start: Ticks, finish: Ticks { result.is_idle(start, finish) == (start <= finish) }

  Timeline { blocks: [Block([Gap { from: 0, to: Int.max_value() }])], block_size }
}

fn Block.new(take gaps: List<Gap>) -> Block { Block { widest: widest_of(gaps), gaps } }

fn Block.end(self) -> Ticks { @gaps[@gaps.size - 1].to }

fn widest_of(gaps: [Gap]) -> Ticks {
  claim every gap in gaps { gap.to - gap.from <= result }

  var widest: Ticks = 0
  for gap in gaps { widest = max(widest, gap.to - gap.from) }
  widest
}

// The first time, from `ready` on, at which a run of this length fits. Returns none if it would end
// after the largest Int.
pub fn Timeline.earliest_start(self, ready: Ticks, length: Ticks) -> Ticks? {
  claim never panics
  claim if result is some(start) { start >= ready and @is_idle(start, start + length) }
  claim every other: Ticks {
    if other >= ready and @is_idle(other, other + length) {
      result is some(start) and start <= other
    }
  }

  for block in @blocks[@blocks.partition_point(block => block.end() < ready)..] {
    if block.widest < length { continue }
    for gap in block.gaps[block.gaps.partition_point(gap => gap.to < ready)..] {
      start = max(gap.from, ready)
      if gap.to - start >= length { return start }
    }
  }

  none
}

// The last time at which a run of this length fits, if it has to finish by `due`.
pub fn Timeline.latest_start(self, due: Ticks, length: Ticks) -> Ticks? {
  claim never panics
  claim if result is some(start) { start + length <= due and @is_idle(start, start + length) }
  claim every other: Ticks {
    if other + length <= due and @is_idle(other, other + length) {
      result is some(start) and start >= other
    }
  }

  for _, block in reverse @blocks[..@blocks.partition_point(block => block.gaps[0].from <= due)] {
    if block.widest < length { continue }
    for _, gap in reverse block.gaps[..block.gaps.partition_point(gap => gap.from <= due)] {
      start = min(gap.to, due) - length
      if start >= gap.from { return start }
    }
  }

  none
}

// Marks the worker as busy for a time at which it was idle.
pub fn Timeline.reserve(edit self, start: Ticks, finish: Ticks) {
  proved require @is_idle(start, finish)
  claim never panics
  claim every from: Ticks, to: Ticks {
    @is_idle(from, to) == ((old self).is_idle(from, to) and (to <= start or finish <= from))
  }

  block_at = @blocks.partition_point(block => block.end() < finish)
  edit block = @blocks[block_at]
  at = block.gaps.partition_point(gap => gap.to < finish)
  if start < block.gaps[at].from { panic("only idle time is reserved") }

  block.gaps.insert(at + 1, Gap { from: finish, to: block.gaps[at].to })
  block.gaps[at].to = start
  if block.gaps.size <= @block_size {
    block.widest = widest_of(block.gaps)
    return
  }

  later = block.gaps.split_off(block.gaps.size / 2)
  block.widest = widest_of(block.gaps)
  @blocks.insert(block_at + 1, Block(later))
}

// The same, for a channel. Nothing of no length ever needs one, so there's no gap to keep where two
// transfers meet, and a long queue takes no longer to pass than one transfer does.
pub fn Timeline.occupy(edit self, start: Ticks, finish: Ticks) {
  proved require @is_idle(start, finish)
  claim never panics
  claim every from: Ticks, to: Ticks {
    if from < to {
      @is_idle(from, to) == ((old self).is_idle(from, to) and (to <= start or finish <= from))
    }
  }

  edit block = @blocks[@blocks.partition_point(block => block.end() < finish)]
  edit gap = block.gaps[block.gaps.partition_point(gap => gap.to < finish)]
  if gap.from == start {
    gap.from = finish
  } else if gap.to == finish {
    gap.to = start
  } else {
    return @reserve(start, finish)
  }

  block.widest = widest_of(block.gaps)
}

// The end of the idle time that begins at `start`. That's `start` itself if there's none.
fn Timeline.idle_until(self, start: Ticks) -> Ticks {
  claim never panics
  claim result >= start
  claim every finish: Ticks {
    if start < finish { @is_idle(start, finish) == (finish <= result) }
  }

  claim every from: Ticks, to: Ticks {
    if @is_idle(from, to) { to <= result or result <= from }
  }

  block = @blocks.get(@blocks.partition_point(block => block.end() <= start)) else return start
  gap = block.gaps[block.gaps.partition_point(gap => gap.to <= start)]
  if gap.from <= start { gap.to } else { start }
}

// Given a time that's idle here, returns whether `other` is busy during it. If so, the first
// stretch that it's busy for is reserved here too.
pub fn Timeline.copy_clash(edit self, other: Timeline, start: Ticks, finish: Ticks) -> Bool {
  proved require @is_idle(start, finish) and start < finish
  claim never panics
  claim result != other.is_idle(start, finish)
  claim result or identical(self, old self)
  claim every from: Ticks, to: Ticks {
    if from < to and @is_idle(from, to) { (old self).is_idle(from, to) }
  }

  claim every from: Ticks, to: Ticks {
    if from < to and (old self).is_idle(from, to) and other.is_idle(from, to) { @is_idle(from, to) }
  }

  busy_from = other.idle_until(start)
  if busy_from >= finish { return false }

  busy_to = other.earliest_start(busy_from, 1) else Int.max_value()

  @occupy(busy_from, min(busy_to, @idle_until(start)))
  true
}
