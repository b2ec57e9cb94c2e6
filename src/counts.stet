// How many open items each variation has, by its slot.

import ./slots { Slot }

pub type Counts {
  waiting: List<u32>,
  pub readonly in_use: Size,  // How many of the counts aren't 0.
}

pub fn Counts.new() -> Counts { Counts { waiting: [], in_use: 0 } }

// One more than the highest slot that has been counted.
pub fn Counts.span(self) -> Size { @waiting.size }

pub fn Counts.waiting_at(self, slot: Slot) -> Size { @waiting[slot] }

pub fn Counts.hold(edit self, slot: Slot) {
  if slot >= @waiting.size { @waiting.grow_to(Int(slot) + 1, 0) }
  @in_use += Int(@waiting[slot] == 0)
  @waiting[slot] += 1
}

pub fn Counts.release(edit self, slot: Slot) {
  @waiting[slot] -= 1
  @in_use -= Int(@waiting[slot] == 0)
}
