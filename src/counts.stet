// How many open items each variation has, and when it's due to be reclaimed.
//
// The slots that have no open item form a ring, in the order that they lost their last one:
//
//   anchor, reclaimed ..., oldest spare, ..., newest spare, anchor
//
// So reclaiming only moves the boundary, and changes a generation. A slot that has open items is a
// ring by itself. Whether a count passes 0 can't be predicted, so each step always makes the same
// writes, and only chooses between values.

import ./record { Record }
import ./slots { Slot, no_slot, pick }

const anchor = no_slot

// A slot that's reclaimed into this generation is retired, so that its numbers never repeat. It's
// low enough that a transition can keep the sum of two.
const last_generation: u32 = 0x7fff_fffe

pub type Tally {
  pub readonly generation: u32,  // It's odd while the slot has a variation.
  pub readonly waiting: u32,
  older: Slot,
  newer: Slot,
}

pub fn Tally.new(slot: Slot) -> Tally {
  Tally { generation: 0, waiting: 0, older: slot, newer: slot }
}

pub fn Tally.is_kept(self) -> Bool { @generation % 2 == 1 }

pub type Counts {
  newest_reclaimed: Slot,  // It's the anchor if there are none.
  room: Int,               // How many more spares may be kept.
  spare_limit: Size,
}

pub fn Counts.new(spare_limit: Size) -> Counts {
  Counts { newest_reclaimed: anchor, room: spare_limit, spare_limit }
}

pub fn Counts.spares(self) -> Size { @spare_limit - @room }

// Returns a reclaimed slot, if there is one. It stays vacant until it's held.
pub fn Counts.vacancy(self) -> Slot? {
  if @newest_reclaimed == anchor { none } else { @newest_reclaimed }
}

// Counts one more item. If the slot had been reclaimed, it gets a new number.
pub inline fn Counts.hold(edit self, edit records: [Record], slot: Slot) {
  before = records[slot].tally
  @room += Int(before.waiting == 0) & Int(before.generation)
  @newest_reclaimed = pick(@newest_reclaimed == slot, before.older, @newest_reclaimed)
  link(edit records, before.older, before.newer)
  records[slot].tally = Tally {
    generation: before.generation | 1,
    waiting: before.waiting + 1,
    older: slot,
    newer: slot,
  }
}

// Counts one item fewer. That may leave a spare too many, until `trim` is called.
pub inline fn Counts.release(edit self, edit records: [Record], slot: Slot) {
  records[slot].tally.waiting -= 1
  is_spare = records[slot].tally.waiting == 0
  @room -= Int(is_spare)
  next = pick(is_spare, anchor, slot)
  link(edit records, records[next].tally.older, slot)
  link(edit records, slot, next)
}

// Reclaims the oldest spare if there's one too many. Returns that slot if it has now been retired,
// and so must never be held again.
pub inline fn Counts.trim(edit self, edit records: [Record]) -> Slot? {
  is_over = @room < 0
  @room += Int(is_over)
  oldest = records[@newest_reclaimed].tally.newer
  generation = records[oldest].tally.generation + u32(is_over)
  records[oldest].tally.generation = generation
  if generation >= last_generation {
    link(edit records, @newest_reclaimed, records[oldest].tally.newer)
    return oldest
  }

  @newest_reclaimed = pick(is_over, oldest, @newest_reclaimed)
  none
}

inline fn link(edit records: [Record], older: Slot, newer: Slot) {
  records[older].tally.newer = newer
  records[newer].tally.older = older
}
