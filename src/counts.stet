// How many open items each variation has, by its slot, and which unused one to reclaim next.
//
// A variation joins a queue when its count falls to 0. It isn't taken out when it's used again,
// which keeps an edit cheap. Instead it's looked at when it reaches the front.

import ./slots { Slot }

type Tally {
  waiting: u32 = 0,
  is_queued: Bool = false,
  was_reused: Bool = false,  // Whether an item has come to it since it joined the queue.
}

pub type Counts {
  tallies: List<Tally>,
  queue: Deque<Slot>,
  pub readonly in_use: Size,  // How many of the counts aren't 0.
}

pub fn Counts.new() -> Counts { Counts { tallies: [], queue: Deque(), in_use: 0 } }

// One more than the highest slot that has been counted.
pub fn Counts.span(self) -> Size { @tallies.size }

pub fn Counts.waiting_at(self, slot: Slot) -> Size { @tallies[slot].waiting }

pub inline fn Counts.hold(edit self, slot: Slot) {
  if slot >= @tallies.size { @tallies.grow_to(Int(slot) + 1, Tally {}) }
  edit tally = @tallies[slot]
  @in_use += Int(tally.waiting == 0)
  tally.waiting += 1
  tally.was_reused = tally.is_queued
}

pub inline fn Counts.release(edit self, slot: Slot) {
  edit tally = @tallies[slot]
  tally.waiting -= 1
  @in_use -= Int(tally.waiting == 0)

  // Whether a count reaches 0 is hard to predict, so that doesn't get a branch of its own.
  if (tally.waiting == 0) & (not tally.is_queued) {
    tally.is_queued = true
    @queue.push_back(slot)
  }
}

// Picks a slot whose count is 0, and forgets it. One that was reused goes around again, so that a
// run of one-off orders doesn't push out the popular ones.
pub fn Counts.take_unused(edit self) -> Slot? {
  loop {
    slot = try @queue.pop_front()
    edit tally = @tallies[slot]
    tally.is_queued = tally.waiting == 0 and tally.was_reused
    tally.was_reused = false
    if tally.is_queued { @queue.push_back(slot) } else if tally.waiting == 0 { return slot }
  }
}
