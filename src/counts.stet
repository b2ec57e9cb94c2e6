// How many open items each variation has, by its slot, and which unused one to reclaim next.
//
// A variation joins a queue when its count falls to 0. It isn't taken out when it's used again,
// which keeps an edit cheap. Instead it's looked at when it reaches the front.

import ./slots { Slot }

// `reused` is in the queue too, and has been used and let go again since it joined.
type Standing = not_queued | queued | reused

type Tally { waiting: u32 = 0, standing: Standing = :not_queued }

pub type Counts {
  tallies: List<Tally>,
  queue: Deque<Slot>,
  pub readonly in_use: Size,  // How many of the counts aren't 0.
}

pub fn Counts.new() -> Counts { Counts { tallies: [], queue: Deque(), in_use: 0 } }

// One more than the highest slot that has been counted.
pub fn Counts.span(self) -> Size { @tallies.size }

pub fn Counts.waiting_at(self, slot: Slot) -> Size { @tallies[slot].waiting }

pub fn Counts.hold(edit self, slot: Slot) {
  if slot >= @tallies.size { @tallies.grow_to(Int(slot) + 1, Tally {}) }
  @in_use += Int(@tallies[slot].waiting == 0)
  @tallies[slot].waiting += 1
}

pub fn Counts.release(edit self, slot: Slot) {
  edit tally = @tallies[slot]
  tally.waiting -= 1
  if tally.waiting > 0 { return }
  @in_use -= 1
  if tally.standing == :not_queued {
    tally.standing = :queued
    @queue.push_back(slot)
  } else {
    tally.standing = :reused
  }
}

// Picks a slot whose count is 0, and forgets it. One that was reused goes around again, so that a
// run of one-off orders doesn't push out the popular ones.
pub fn Counts.take_unused(edit self) -> Slot? {
  loop {
    slot = try @queue.pop_front()
    edit tally = @tallies[slot]
    if tally.waiting == 0 and tally.standing == :reused {
      tally.standing = :queued
      @queue.push_back(slot)
    } else {
      tally.standing = :not_queued
      if tally.waiting == 0 { return slot }
    }
  }
}
