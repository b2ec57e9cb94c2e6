// How many open items each variation has, and when it's due to be reclaimed.
//
// The slots that have no open item form a ring, in the order that they lost their last one:
//
//   anchor, reclaimed ..., oldest spare, ..., newest spare, anchor
//
// So reclaiming only moves the boundary, and changes a generation. A slot that has open items is a
// ring by itself. Whether a count passes 0 can't be predicted, so each step always makes the same
// writes, and only chooses between values.

import ./branchless
import ./record { Record }
import ./slots { Slot, no_slot }

const anchor = no_slot

// A slot that's reclaimed into this generation is retired, so that its numbers never repeat. It's
// low enough that a transition can keep the sum of two.
const last_generation: u32 = 0x7fff_fffe

pub type Tally {
  pub readonly generation: u32,  // It's odd while the slot has a variation.
  pub readonly waiting: u32,
  older: Slot,
  newer: Slot,
}

pub fn Tally.new(slot: Slot) -> Tally {
  Tally { generation: 0, waiting: 0, older: slot, newer: slot }
}

pub fn Tally.is_kept(self) -> Bool { @generation % 2 == 1 }

pub type Counts {
  newest_reclaimed: Slot,  // It's the anchor if there are none.
  room: Int,               // How many more spares may be kept.
  pub readonly spare_limit: Size,
  ring: ProofOnly<List<Slot>> = proof_only([anchor, anchor]),  // Once around, from the anchor.
}

pub fn Counts.new(spare_limit: Size) -> Counts {
  claim result.is_valid([Record(anchor)]) and result.excess() <= 0

  Counts { newest_reclaimed: anchor, room: spare_limit, spare_limit }
}

pub fn Counts.spares(self) -> Size { @spare_limit - @room }

// Returns a reclaimed slot, if there is one. It stays vacant until it's held.
pub fn Counts.vacancy(self) -> Slot? {
  if @newest_reclaimed == anchor { none } else { @newest_reclaimed }
}

// Counts one more item. If the slot had been reclaimed, it gets a new number.
pub inline fn Counts.hold(edit self, edit records: [Record], slot: Slot) {
  proved require @is_valid(records) and anchor < slot < records.size
  proved require not records[slot].tally.is_retired()

  claim @is_valid(records) and @excess() <= (old self).excess()
  claim only_tallies_changed(old records, records)
  claim every n, was in old records {
    records[n].tally.waiting == was.tally.waiting + Int(n == slot)
      and records[n].tally.generation
        == was.tally.generation + Int(n == slot and not was.tally.is_kept())
  }

  spec ring = @ring
  spec at = ring.find(slot) else 0
  before = records[slot].tally

  // A spare that's used again leaves room for another. It has nobody waiting and an odd generation,
  // and the `&` tests both with no branch. Calling `is_kept` here would add an instruction or two.
  @room += Int(before.waiting == 0) & Int(before.generation)
  @newest_reclaimed = branchless.pick(@newest_reclaimed == slot, before.older, @newest_reclaimed)
  link(edit records, before.older, before.newer)
  records[slot].tally = Tally {
    generation: before.generation | 1,
    waiting: before.waiting + 1,
    older: slot,
    newer: slot,
  }

  @ring = proof_only(if at == 0 { ring } else { ring.without(at) })
  prove (at != 0) == before.belongs_in_ring()
  prove @room == old @room + Int(at > (old self).boundary())
  proof if at == 0 {
    prove is_linked(@ring, records)
  } else {
    prove before.older == ring[at - 1] and before.newer == ring[at + 1]
    prove is_linked(@ring, records)
  }

  prove 0 <= @boundary() < @ring.size - 1 and @ring[@boundary()] == @newest_reclaimed
  prove every i in 1..@ring.size - 1 {
    tally = records[@ring[i]].tally
    tally.belongs_in_ring() and tally.is_kept() == (i > @boundary())
  }
}

// Counts one item fewer. That may leave a spare too many, until `trim` is called.
pub inline fn Counts.release(edit self, edit records: [Record], slot: Slot) {
  proved require @is_valid(records) and slot < records.size

  claim @is_valid(records) and @excess() <= (old self).excess() + 1
  claim only_tallies_changed(old records, records)
  claim every n, was in old records {
    records[n].tally.waiting == was.tally.waiting - Int(n == slot)
      and records[n].tally.generation == was.tally.generation
  }

  records[slot].tally.waiting -= 1
  is_spare = records[slot].tally.waiting == 0
  @room -= Int(is_spare)
  next = branchless.pick(is_spare, anchor, slot)
  link(edit records, records[next].tally.older, slot)
  link(edit records, slot, next)
  @ring = proof_only(if is_spare { @ring[..@ring.size - 1] + [slot, anchor] } else { @ring })
}

// Reclaims the oldest spare if there's one too many. Returns that slot if it has now been retired,
// and so must never be held again.
pub inline fn Counts.trim(edit self, edit records: [Record]) -> Slot? {
  proved require @is_valid(records)

  claim @is_valid(records) and @excess() <= max((old self).excess() - 1, 0)
  claim only_tallies_changed(old records, records)
  claim if result is some(slot) { slot < records.size and records[slot].tally.is_retired() }

  // Only a variation that nobody is waiting for can be reclaimed.
  claim every n, was in old records {
    now = records[n].tally
    now.waiting == was.tally.waiting
      and (now.generation == was.tally.generation
        or (was.tally.waiting == 0
          and was.tally.is_kept()
          and now.generation == was.tally.generation + 1
          and (result == n or not now.is_retired())))
  }

  spec at = @boundary() + 1
  is_over = @room < 0
  @room += Int(is_over)
  oldest = records[@newest_reclaimed].tally.newer
  prove oldest == @ring[at]
  generation = records[oldest].tally.generation + u32(is_over)
  records[oldest].tally.generation = generation
  if generation >= last_generation {
    link(edit records, @newest_reclaimed, records[oldest].tally.newer)
    @ring = proof_only(@ring.without(at))
    return oldest
  }

  @newest_reclaimed = branchless.pick(is_over, oldest, @newest_reclaimed)
  none
}

inline fn link(edit records: [Record], older: Slot, newer: Slot) {
  claim only_tallies_changed(old records, records)
  claim every n, was in old records {
    now = records[n].tally
    now.generation == was.tally.generation
      and now.waiting == was.tally.waiting
      and now.newer == (if n == older { newer } else { was.tally.newer })
      and now.older == (if n == newer { older } else { was.tally.older })
  }

  records[older].tally.newer = newer
  records[newer].tally.older = older
}

pub spec fn Tally.is_retired(self) -> Bool { @generation >= last_generation }

// How many spares there are beyond the limit.
pub spec fn Counts.excess(self) -> Int { -@room }

// Whether the records' links and generations agree with the picture at the top of this file.
pub spec fn Counts.is_valid(self, records: [Record]) -> Bool {
  opaque
  0 <= @boundary() < @ring.size - 1
    and @ring[@boundary()] == @newest_reclaimed
    and is_ring(@ring)
    and is_linked(@ring, records)
    and records.size > 0
    and records[anchor].tally.generation == 0
    and records[anchor].tally.waiting == 0
    and (every i in 1..@ring.size - 1 {
      tally = records[@ring[i]].tally
      tally.belongs_in_ring() and tally.is_kept() == (i > @boundary())
    })
    and every n in 1..records.size {
      tally = records[n].tally
      tally.generation <= last_generation
        and (tally.waiting == 0 or tally.is_kept())
        and if tally.belongs_in_ring() {
          any slot in @ring { slot == n }
        } else {
          tally.is_retired() or (tally.older == n and tally.newer == n)
        }
    }
}

pub spec fn Counts.spare_slots(self, records: [Record]) -> [Slot] {
  require @is_valid(records)
  claim result.size == @spare_limit + @excess()
  claim every n, record in records {
    if record.tally.is_kept() and record.tally.waiting == 0 {
      any slot in result { slot == n }
    }
  }

  unfold @is_valid(records)
  @ring[@boundary() + 1..@ring.size - 1]
}

// Where the newest reclaimed slot is in the ring.
spec fn Counts.boundary(self) -> Int { @ring.size - 2 - (@spare_limit - @room) }

spec fn Tally.belongs_in_ring(self) -> Bool { @waiting == 0 and 0 < @generation < last_generation }

// It starts and ends at the anchor, and has no other repeat.
spec fn is_ring(ring: [Slot]) -> Bool {
  ring.size >= 2
    and ring[0] == anchor
    and ring[ring.size - 1] == anchor
    and every j in 0..ring.size - 1 {
      every i in 0..j { ring[i] != ring[j] }
    }
}

spec fn is_linked(ring: [Slot], records: [Record]) -> Bool {
  (every slot in ring { slot < records.size }) and every i in 1..ring.size {
    records[ring[i - 1]].tally.newer == ring[i] and records[ring[i]].tally.older == ring[i - 1]
  }
}

pub spec fn only_tallies_changed(before: [Record], after: [Record]) -> Bool {
  after.size == before.size
    and every n, was in before { after[n] == Record { ..was, tally: after[n].tally } }
}

// The ring only depends on the tallies, and a new slot isn't in it.
pub proof fn counts_stay_valid(counts: Counts, before: [Record], after: [Record]) {
  require counts.is_valid(before), before.size <= after.size <= 1 << 32
  require every n, now in after {
    now.tally == if n < before.size { before[n].tally } else { Tally.new(u32(n)) }
  }

  claim counts.is_valid(after)
}

pub proof fn tallies_are_sound(counts: Counts, records: [Record]) {
  require counts.is_valid(records)
  claim records.size > 0 and records[anchor].tally.generation == 0
  claim every record in records {
    tally = record.tally
    (tally.waiting == 0 or tally.is_kept()) and not (tally.is_kept() and tally.is_retired())
  }

  claim every record in records { record.tally.generation < 1 << 31 }
  claim if counts.vacancy() is some(slot) {
    anchor < slot < records.size
      and not records[slot].tally.is_kept()
      and not records[slot].tally.is_retired()
  }
}
