// A flat hash table that finds a slot by its hash. It doesn't hold the keys, so the caller says
// whether a slot that seems to have the right hash is really the one.
//
// A bucket is one vector, which is searched all at once. Each of its first seven lanes is 0, or has
// a slot in its low bits and the rest of the hash above that. The last lane counts the entries that
// found the bucket full and went on to a later one. So nothing has to move when one is removed.

part proofs/index

import ./record { Record }
import ./slots { Slot }

type Bucket = [u32; 8]

const entries_per_bucket = 7
const passers_lane = 7  // The last lane, which counts the entries that have passed the bucket.

// With no more than this on average, a bucket is seldom full.
const slots_per_bucket = 3

// The address is where a slot's entry is, as its bucket times 8 plus its lane, or else `nowhere`.
pub type Entry { pub readonly hash: u32, address: u32 }

pub fn Entry.new() -> Entry { Entry { hash: 0, address: nowhere } }

// The address of an entry that isn't filed. It's the first bucket's last lane, where none can be.
const nowhere: u32 = passers_lane

const most_buckets = 1 << 29  // An address then just fits in 32 bits.

// The number of buckets is a power of two. Slot 0 can't be in it.
pub type Index {
  buckets: List<Bucket>,
  slot_bits: u32,
  pub readonly entries: ProofOnly<List<Entry>>,  // A copy of each record's entry.
}

pub fn Index.new() -> Index {
  claim result.is_valid() and result.entries == [Entry.new()]

  Index { buckets: [[0; 8]], slot_bits: 7, entries: proof_only([Entry.new()]) }
}

pub inline fn Index.find(self, hash: u32, matches: fn(Slot) -> Bool) -> Slot? {
  proved require @is_valid()

  claim if result is some(slot) {
    0 < slot < @entries.size and @entries[slot].is_filed() and matches(slot)
  } else {
    every slot in 0..@entries.size {
      if @entries[slot].is_filed() and @entries[slot].hash == hash { not matches(u32(slot)) }
    }
  }

  proof unfold @is_valid()
  var at = @home(hash), left = @buckets.size
  spec home = at
  loop {
    invariant 0 <= at < @buckets.size and left == @buckets.size - distance(home, at, @buckets.size)
    invariant every n, entry in @entries {
      if entry.is_filed()
          and entry.hash == hash
          and distance(home, entry.bucket(), @buckets.size) < distance(home, at, @buckets.size) {
        not matches(u32(n))
      }
    }

    bucket = @buckets[at]
    var lanes = lanes_where(bucket, entry => (entry ^ hash) & ~@slot_bits == 0)
    proof bucket_shows_its_entries(self, at)
    while lanes != 0 {
      invariant lanes < 1 << entries_per_bucket
      invariant every n, entry in @entries {
        if entry.is_filed() and entry.hash == hash and entry.bucket() == at {
          has_bit32(lanes, entry.lane()) or not matches(u32(n))
        }
      }

      proof lowest_lane(lanes)
      slot = @buckets[at][lanes.trailing_zeros()] & @slot_bits
      if slot != 0 and matches(slot) { return slot }
      lanes &= lanes - 1
    }

    proof lowest_lane(lanes)
    proof none_has_passed(self, at)
    left -= 1
    if @buckets[at][passers_lane] == 0 or left == 0 { return none }
    at = @after(at)
  }
}

// Files a slot under a hash, in place of any that it had. There has to be room for the slot.
pub inline fn Index.put(edit self, slot: Slot, edit entry: Entry, hash: u32) {
  require 0 < slot <= @slot_bits

  proved require @is_valid() and @entries.get(slot) == entry

  claim @is_valid() and @entries == (old @entries).with_item_at(slot, entry)
  claim entry.is_filed() and entry.hash == hash

  @remove(slot, edit entry)
  entry = @insert(slot, hash)
}

pub inline fn Index.remove(edit self, slot: Slot, edit entry: Entry) {
  proved require @is_valid() and @entries.get(slot) == entry

  claim @is_valid() and @entries == (old @entries).with_item_at(slot, entry)
  claim not entry.is_filed() and @slot_bits == old @slot_bits

  proof unfold @is_valid()
  spec before = self
  if entry.address == nowhere { return }

  (end, lane) = (Int(entry.address >> 3), entry.address & 7)
  entry.address = nowhere
  @buckets[end][lane] = 0
  var at = @home(entry.hash)
  spec (home, size) = (at, @buckets.size)
  while at != end {
    invariant distance(home, at, size) <= distance(home, end, size)
    invariant every b in 0..size {
      @buckets[b][passers_lane]
        == before.buckets[b][passers_lane] - Int(distance(home, b, size) < distance(home, at, size))
    }

    @buckets[at][passers_lane] -= 1
    at = @after(at)
  }

  @entries = proof_only(@entries.with_item_at(slot, entry))
}

inline fn Index.insert(edit self, slot: Slot, hash: u32) -> Entry {
  proved require @is_valid() and 0 < slot <= @slot_bits
  proved require slot < @entries.size and not @entries[slot].is_filed()

  claim @is_valid() and @entries == (old @entries).with_item_at(slot, result)
  claim result.is_filed() and result.hash == hash and @slot_bits == old @slot_bits

  var at = @home(hash)
  spec (before, home, size) = (self, at, @buckets.size)
  spec var steps = 0
  loop {
    invariant every b in 0..size {
      every k in 0..entries_per_bucket {
        @buckets[b][k] == before.buckets[b][k]
          and (distance(home, b, size) >= steps or @buckets[b][k] != 0)
      }
    }

    // If it ever goes all the way around, every bucket is full and it never returns.
    invariant steps >= size
      or (steps == distance(home, at, size) and every b in 0..size {
        @buckets[b][passers_lane]
          == before.buckets[b][passers_lane] + Int(distance(home, b, size) < steps)
      })

    lanes = lanes_where(@buckets[at], entry => entry == 0)
    proof lowest_lane(lanes)
    if lanes != 0 {
      lane = lanes.trailing_zeros()
      @buckets[at][lane] = (hash & ~@slot_bits) | slot
      filed = Entry { hash, address: u32(at * 8 + lane) }
      @entries = proof_only(@entries.with_item_at(slot, filed))
      prove steps < size and filed.bucket() == at and filed.lane() == lane
      proof one_entry_changed(before.entries, slot, filed, size)
      proof packing_keeps_both(hash, slot, size)
      return filed
    }

    spec steps += 1
    @buckets[at][passers_lane] += 1
    at = @after(at)
  }
}

// The last record is a new one.
pub fn Index.make_room_for(edit self, edit records: [Record]) {
  proved require @is_valid() and records.size == @entries.size + 1
  proved require every n, record in records { record.entry == (@entries.get(n) else Entry.new()) }

  claim @is_valid() and @is_of(records) and records.size == old records.size
  claim every n, was in old records {
    now = records[n]
    now == Record { ..was, entry: now.entry }
      and now.entry.hash == was.entry.hash
      and now.entry.is_filed() == was.entry.is_filed()
  }

  if records.size > most_buckets * entries_per_bucket { panic("the index is full") }
  var size = @buckets.size
  while records.size > size * slots_per_bucket and size < most_buckets {
    invariant is_bucket_count(size) and size >= @buckets.size

    size *= 2
  }

  @entries = proof_only(@entries + [Entry.new()])
  if size == @buckets.size { return }

  @buckets = []  // The old ones are freed first.
  @buckets = List.filled(size, [0; 8])
  @slot_bits = u32(size * 8 - 1)
  @entries = proof_only(records.map(record => Entry { hash: record.entry.hash, address: nowhere }))
  for n in 0..records.size {
    invariant @is_valid() and @slot_bits == size * 8 - 1 and @entries.size == records.size

    invariant every i, now in records {
      @entries[i]
        == if i < n { now.entry } else { Entry { hash: now.entry.hash, address: nowhere } }
    }

    edit entry = records[n].entry
    if entry.address != nowhere { entry = @insert(u32(n), entry.hash) }
  }
}

// Returns a bit for each of a bucket's entries that passes the test.
inline fn lanes_where(bucket: Bucket, passes: fn(u32) -> Bool) -> u32 {
  claim result < 1 << entries_per_bucket
  claim every k in 0..entries_per_bucket { has_bit32(result, k) == passes(bucket[k]) }

  var lanes: u32 = 0
  for k in 0..8 {
    lanes |= if passes(bucket[k]) { u32(1) << k } else { 0 }
  }

  lanes & ((1 << entries_per_bucket) - 1)
}

fn Index.home(self, hash: u32) -> Int { Int(hash) & (@buckets.size - 1) }

fn Index.after(self, at: Int) -> Int {
  proved require is_bucket_count(@buckets.size) and 0 <= at < @buckets.size

  claim result == if at + 1 == @buckets.size { 0 } else { at + 1 }

  (at + 1) & (@buckets.size - 1)
}

pub spec fn Entry.is_filed(self) -> Bool { @address != nowhere }

pub spec fn Index.is_of(self, records: [Record]) -> Bool {
  @entries.size == records.size and every n, record in records { @entries[n] == record.entry }
}

// The buckets have just the entries that are filed, and count those that have passed them.
pub spec fn Index.is_valid(self) -> Bool {
  opaque
  size = @buckets.size
  is_bucket_count(size)
    and @slot_bits == size * 8 - 1
    and @entries.size <= 1 << 32
    and (every n, entry in @entries {
      if entry.is_filed() {
        0 < n <= @slot_bits
          and entry.bucket() < size
          and entry.lane() < entries_per_bucket
          and @buckets[entry.bucket()][entry.lane()] == packed(entry.hash, u32(n), @slot_bits)
          and @buckets[entry.bucket()][entry.lane()] != 0
          and slot_in(@buckets[entry.bucket()][entry.lane()], @slot_bits) == n
      }
    })
    and (every b in 0..size {
      every k in 0..entries_per_bucket {
        n = slot_in(@buckets[b][k], @slot_bits)
        @buckets[b][k] == 0
          or (n < @entries.size
            and @entries[n].is_filed()
            and @entries[n].bucket() == b
            and @entries[n].lane() == k)
      }
    })
    and every b in 0..size { @buckets[b][passers_lane] == passers(@entries, b, size) }
}
