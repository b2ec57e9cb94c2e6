// Gives each recipe one slot, in the shared array of records. The modifiers of one that's too long
// for its row are kept end to end with others in an overflow array.
//
// A reclaimed variation's recipe stays until its slot is needed. If it's ordered again before then,
// nothing has to be stored.

part proofs/interner

import ./counts { Counts, counts_stay_valid, tallies_are_sound }
import ./index { Index }
import ./menu { Groups, Modifier }
import ./order { Order }
import ./recipe { Recipe, is_ascending }
import ./record { Record }
import ./row { Row, Short, dish_of, is_short, order_in, row_capacity, row_of, same_rows, size_of }
import ./shelves { Shelves, shelves_stay_valid }
import ./slots { Number, Slot, generation_of, no_slot, number_of, slot_of }

pub type Interner {
  pub readonly records: List<Record>,
  pub readonly shelves: Shelves,
  counts: Counts,
  index: Index,
  overflow: List<Modifier>,  // A long recipe's row has its start in here, in its first lane.
  packed_size: Size,         // The overflow array's size when it was last compacted.
}

pub fn Interner.new(spare_limit: Size) -> Interner {
  claim result.is_valid() and result.excess() <= 0
  claim result.records == [Record(no_slot)]

  Interner {
    records: [Record(no_slot)],
    shelves: Shelves.new(),
    counts: Counts(spare_limit),
    index: Index.new(),
    overflow: [],
    packed_size: 0,
  }
}

// How many variations have open items.
pub fn Interner.in_use(self) -> Size { @shelves.size(@records) }

pub fn Interner.size(self) -> Size { @in_use() + @counts.spares() }

// Whether this number was given out and hasn't been reclaimed since. Any number may be asked about.
pub fn Interner.has(self, number: Number) -> Bool {
  record = @records.get(slot_of(number)) else return false
  record.tally.generation == generation_of(number) and record.tally.is_kept()
}

pub fn Interner.number_at(self, slot: Slot) -> Number {
  number_of(slot, @records[slot].tally.generation)
}

pub fn Interner.modifiers_at(self, slot: Slot) -> [Modifier] {
  claim result == @order_at(slot).modifiers

  size = size_of(@records[slot].row)
  if size <= row_capacity { return @records[slot].row[..size] }
  start = Int(@records[slot].row[0])
  @overflow[start..start + size]
}

// Copies a slot's recipe over another, whose memory is reused.
pub fn Interner.load(self, slot: Slot, edit recipe: Recipe) {
  proved require @is_valid() and @is_filed(slot)

  claim recipe.order() == @order_at(slot) and is_ascending(recipe.modifiers)
  claim recipe.hash == @records[slot].entry.hash

  recipe.dish = dish_of(@records[slot].row)
  recipe.hash = @records[slot].entry.hash
  recipe.modifiers.clear()
  recipe.modifiers.extend(@modifiers_at(slot))
}

// The slot that it finds may have been reclaimed.
pub fn Interner.find(self, recipe: Recipe) -> Slot? {
  proved require @is_valid() and recipe.is_valid()

  claim if result is some(slot) {
    @is_filed(slot) and @order_at(slot) == recipe.order()
  } else {
    @lacks(recipe.order())
  }

  @index.find(recipe.hash, slot => {
    dish_of(@records[slot].row) == recipe.dish and @modifiers_at(slot) == recipe.modifiers
  })
}

// Returns the recipe's slot, and stores it if it's new. The caller then has to hold the slot.
pub inline fn Interner.intern_short(edit self, short: Short) -> Slot {
  proved require @is_valid() and short.is_valid() and short.has_its_hash()

  claim @is_valid() and @has_interned(old self, result, short.order(), short.groups)

  row = short.row()
  proof short_row_is_its_order(self, row)
  found = @index.find(short.hash, slot => same_rows(@records[slot].row, row))
  found else { @store(row, short.hash, short.groups) }
}

// The same for a recipe that doesn't fit in a row.
pub fn Interner.intern_long(edit self, recipe: Recipe) -> Slot {
  require recipe.modifiers.size > row_capacity
  proved require @is_valid() and recipe.is_valid()

  claim @is_valid() and @has_interned(old self, result, recipe.order(), 0)

  if @find(recipe) is some(slot) { return slot }

  // Compacting visits each slot and each modifier that's kept, so it waits until more than that has
  // been added. Its cost per modifier is then constant.
  if @overflow.size > 2 * @packed_size + @records.size { @compact() }

  row = row_of(recipe.dish, u32(recipe.modifiers.size), [Modifier(@overflow.size); 8])
  spec before = self
  @overflow.extend(recipe.modifiers)
  proof overflow_may_grow(before, self, recipe.modifiers)
  prove is_stored(row, @overflow) and order_of(row, @overflow) == recipe.order()
  @store(row, recipe.hash, 0)
}

pub inline fn Interner.hold(edit self, slot: Slot) {
  proved require @is_valid() and @is_filed(slot)

  claim @is_valid() and @has_no_new_recipe(old self) and @excess() <= (old self).excess()
  claim @records.size == old @records.size and every n, was in old @records {
    now = @records[n].tally
    now.waiting == was.tally.waiting + Int(n == slot)
      and now.generation == was.tally.generation + Int(n == slot and not was.tally.is_kept())
  }

  @shelves.add(edit @records, slot)
  spec shelved = @records
  @counts.hold(edit @records, slot)
  proof shelves_stay_valid(@shelves, shelved, @records, slot, 1)
  proof recipes_stay_valid(old self, self)
}

// This reclaims nothing, so that an edit can leave one variation before it holds the next. Call
// `trim` after that.
pub inline fn Interner.release(edit self, slot: Slot) {
  proved require @is_valid() and slot < @records.size and @records[slot].tally.waiting > 0

  claim @is_valid() and @has_no_new_recipe(old self) and @excess() <= (old self).excess() + 1
  claim @records.size == old @records.size and every n, was in old @records {
    now = @records[n]
    now.tally.waiting == was.tally.waiting - Int(n == slot)
      and now.tally.generation == was.tally.generation
      and now.entry == was.entry
  }

  @shelves.remove(edit @records, slot)
  spec shelved = @records
  @counts.release(edit @records, slot)
  proof shelves_stay_valid(@shelves, shelved, @records, slot, -1)
  proof recipes_stay_valid(old self, self)
}

pub inline fn Interner.trim(edit self) {
  proved require @is_valid()

  claim @is_valid()
    and @has_no_new_recipe(old self)
    and @excess() <= max((old self).excess() - 1, 0)
  claim @records.size == old @records.size and every n, was in old @records {
    now = @records[n].tally
    now.waiting == was.tally.waiting
      and (now.generation == was.tally.generation
        or (now.waiting == 0
          and was.tally.is_kept()
          and now.generation == was.tally.generation + 1))
  }

  retired = @counts.trim(edit @records)
  spec trimmed = @records
  if retired is some(slot) { @forget(slot) }
  proof counts_stay_valid(@counts, trimmed, @records)
  proof shelves_stay_valid(@shelves, old @records, @records, no_slot, 0)
}

inline fn Interner.store(edit self, row: Row, hash: u32, groups: Groups) -> Slot {
  spec order = order_of(row, old @overflow)
  proved require @is_valid()
    and is_stored(row, @overflow)
    and hash == order.hash()
    and @lacks(order)

  claim @is_valid() and @has_interned(old self, result, order, groups)

  proof tallies_are_sound(@counts, @records)
  slot = @counts.vacancy() else { @add_slot() }
  spec before = self
  edit record = @records[slot]
  record.row = row
  record.groups = groups
  @index.put(slot, edit record.entry, hash)
  proof tallies_are_sound(@counts, before.records)
  proof counts_stay_valid(@counts, before.records, @records)
  proof shelves_stay_valid(@shelves, before.records, @records, no_slot, 0)
  prove @order_at(slot) == order
  prove every n in 0..@records.size { n == slot or @order_at(n) == before.order_at(n) }
  slot
}

fn Interner.add_slot(edit self) -> Slot {
  proved require @is_valid()

  claim @is_valid() and @has_no_new_recipe(old self) and @has_the_counts_of(old self)
  claim result == old @records.size and @records.size == result + 1 and @overflow == old @overflow

  slot = u32(@records.size)
  @records.push(Record(slot))
  @index.make_room_for(edit @records)
  proof counts_stay_valid(@counts, old @records, @records)
  proof shelves_stay_valid(@shelves, old @records, @records, no_slot, 0)
  proof recipes_stay_valid(old self, self)
  slot
}

// Leaves a reclaimed slot with no recipe, so that no search finds it.
fn Interner.forget(edit self, slot: Slot) {
  proved require @index.is_valid() and @index.is_of(@records)

  claim @index.is_valid() and @index.is_of(@records) and not @is_filed(slot)
  claim @counts == old @counts and @shelves == old @shelves and @overflow == old @overflow
  claim @records.size == old @records.size and every n, was in old @records {
    if n == slot { @records[n].tally == was.tally } else { @records[n] == was }
  }

  @records[slot].row = [0; 8]
  @index.remove(slot, edit @records[slot].entry)
}

fn Interner.compact(edit self) {
  proved require @is_valid()

  claim @is_valid() and @has_no_new_recipe(old self) and @has_the_counts_of(old self)

  spec before = self
  var packed = List<Modifier>()
  packed.reserve(@overflow.size)
  for n in 0..@records.size {
    invariant @index.is_valid() and @index.is_of(@records) and @records.size == before.records.size
    invariant @counts == before.counts
      and @shelves == before.shelves
      and @overflow == before.overflow
    invariant every i in n..@records.size { @records[i] == before.records[i] }
    invariant every i in 0..n {
      is_repacked(before.records[i], @overflow, @records[i], packed)
    }

    spec earlier = packed
    slot = u32(n)
    if size_of(@records[slot].row) <= row_capacity { continue }
    if @records[slot].tally.is_kept() {
      start = Modifier(packed.size)
      packed.extend(@modifiers_at(slot))
      @records[slot].row[0] = start
      prove is_stored(@records[n].row, packed)
        and order_of(@records[n].row, packed) == before.order_at(n)

      // The prover can find this, but by a search that's too long to count on in a caller.
      prove every i in 0..n {
        is_repacked(before.records[i], @overflow, @records[i], packed)
      } by {
        repacking_outlasts_growth(
          before.records[i],
          @overflow,
          @records[i],
          earlier,
          before.order_at(n).modifiers,
        )
      }
    } else {
      @forget(slot)
    }
  }

  @packed_size = packed.size
  @overflow = packed
  proof tallies_are_sound(@counts, before.records)
  proof counts_stay_valid(@counts, before.records, @records)
  proof shelves_stay_valid(@shelves, before.records, @records, no_slot, 0)
  proof recipes_stay_valid(before, self)
}

pub spec fn Interner.is_valid(self) -> Bool {
  @counts.is_valid(@records)
    and @shelves.is_valid(@records)
    and @index.is_valid()
    and @index.is_of(@records)
    and (every n, record in @records {
      if record.entry.is_filed() {
        n != no_slot and not record.tally.is_retired()
      } else {
        not record.tally.is_kept()
      }
    })
    and @has_each_recipe_once()
}

pub spec fn Interner.has_each_recipe_once(self) -> Bool {
  every a in 0..@records.size {
    if @is_filed(a) {
      is_stored(@records[a].row, @overflow)
        and @records[a].entry.hash == @order_at(a).hash()
        and every b in 0..@records.size {
          if @is_filed(b) and b != a { @order_at(b) != @order_at(a) }
        }
    }
  }
}

// Whether a slot has a recipe that a search can find, even if it has been reclaimed.
pub spec fn Interner.is_filed(self, n: Int) -> Bool {
  0 <= n < @records.size and @records[n].entry.is_filed()
}

pub spec fn Interner.order_at(self, n: Int) -> Order {
  require 0 <= n < @records.size

  order_of(@records[n].row, @overflow)
}

// How many spares there are beyond the limit.
pub spec fn Interner.excess(self) -> Int { @counts.excess() }

pub spec fn Interner.spare_limit(self) -> Int { @counts.spare_limit }

pub spec fn Interner.spare_slots(self) -> [Slot] {
  require @is_valid()

  @counts.spare_slots(@records)
}

pub spec fn Interner.lacks(self, order: Order) -> Bool {
  every n in 0..@records.size {
    if @is_filed(n) { @order_at(n) != order }
  }
}

pub spec fn Interner.has_interned(
  self,
  before: Interner,
  slot: Slot,
  order: Order,
  groups: Groups,
) -> Bool {
  @has_the_counts_of(before)
    and @is_filed(slot)
    and @order_at(slot) == order
    and every n in 0..@records.size {
      if @is_filed(n) {
        @is_as_before(before, n)
          or (n == slot and not @records[n].tally.is_kept() and @records[n].groups == groups)
      }
    }
}

// Whether a slot is ready to be held, and every variation is just as it was.
pub spec fn Interner.has_only_stored(self, before: Interner, slot: Slot) -> Bool {
  @is_filed(slot) and @has_the_counts_of(before) and @keeps_the_numbers_of(before)
}

// Whether each slot still has the same variation, or else has moved on to a later generation.
pub spec fn Interner.keeps_the_numbers_of(self, before: Interner) -> Bool {
  @records.size >= before.records.size and every n, was in before.records {
    @records[n].tally.generation > was.tally.generation
      or (@records[n].tally.generation == was.tally.generation
        and (not was.tally.is_kept() or @order_at(n) == before.order_at(n)))
  }
}

pub spec fn Interner.has_no_new_recipe(self, before: Interner) -> Bool {
  every n in 0..@records.size {
    if @is_filed(n) { @is_as_before(before, n) }
  }
}

pub spec fn Interner.is_as_before(self, before: Interner, n: Int) -> Bool {
  @is_filed(n)
    and before.is_filed(n)
    and @order_at(n) == before.order_at(n)
    and @records[n].groups == before.records[n].groups
}

// It may have more slots, which have never been held.
pub spec fn Interner.has_the_counts_of(self, before: Interner) -> Bool {
  @excess() == before.excess()
    and @records.size >= before.records.size
    and every n, now in @records {
      if n < before.records.size {
        now.tally.generation == before.records[n].tally.generation
          and now.tally.waiting == before.records[n].tally.waiting
      } else {
        now.tally.generation == 0 and now.tally.waiting == 0
      }
    }
}

spec fn is_stored(row: Row, overflow: [Modifier]) -> Bool {
  opaque
  if size_of(row) <= row_capacity { return is_short(row) }
  Int(row[0]) + size_of(row) <= overflow.size and is_ascending(order_of(row, overflow).modifiers)
}

spec fn order_of(row: Row, overflow: [Modifier]) -> Order {
  opaque
  if size_of(row) <= row_capacity { return order_in(row) }
  (start, end) = (Int(row[0]), Int(row[0]) + size_of(row))
  Order {
    dish: dish_of(row),
    modifiers: if end <= overflow.size { overflow[start..end] } else { [] },
  }
}

pub proof fn slots_are_sound(interner: Interner) {
  require interner.is_valid()
  claim 0 < interner.records.size <= 1 << 32
  claim every record in interner.records {
    record.tally.generation < 1 << 31 and (record.tally.waiting == 0 or record.tally.is_kept())
  }
}

pub proof fn recipe_is_sound(interner: Interner, slot: Slot) {
  require interner.is_valid(), interner.is_filed(slot)

  spec (row, order) = (interner.records[slot].row, interner.order_at(slot))
  claim is_ascending(order.modifiers)
    and order.modifiers.size == size_of(row)
    and order.dish == dish_of(row)
  claim if size_of(row) <= row_capacity { is_short(row) and order == order_in(row) }

  unfold is_stored(interner.records[slot].row, interner.overflow)
}
