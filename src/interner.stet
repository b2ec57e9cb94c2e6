// Gives each recipe one slot, in the shared array of records. The modifiers of one that's too long
// for its row are kept end to end with others in an overflow array.
//
// A reclaimed variation's recipe stays until its slot is needed. If it's ordered again before then,
// nothing has to be stored.

import ./counts { Counts }
import ./index { Index }
import ./menu { Groups, Modifier }
import ./recipe { Recipe }
import ./record { Record }
import ./row { Row, Short, dish_of, row_capacity, row_of, same_rows, size_of }
import ./shelves { Shelves }
import ./slots { Number, Slot, generation_of, no_slot, number_of, slot_of }

pub type Interner {
  pub readonly records: List<Record>,
  pub readonly shelves: Shelves,
  counts: Counts,
  index: Index,
  overflow: List<Modifier>,  // A long recipe's row has its start in here, in its first lane.
  packed_size: Size,         // The overflow array's size when it was last compacted.
}

pub fn Interner.new(spare_limit: Size) -> Interner {
  Interner {
    records: [Record(no_slot)],
    shelves: Shelves.new(),
    counts: Counts(spare_limit),
    index: Index.new(),
    overflow: [],
    packed_size: 0,
  }
}

// How many variations have open items.
pub fn Interner.in_use(self) -> Size { @shelves.size(@records) }

pub fn Interner.size(self) -> Size { @in_use() + @counts.spares() }

// Whether this number was given out and hasn't been reclaimed since. Any number may be asked about.
pub fn Interner.has(self, number: Number) -> Bool {
  record = @records.get(slot_of(number)) else return false
  record.tally.generation == generation_of(number) and record.tally.is_kept()
}

pub fn Interner.number_at(self, slot: Slot) -> Number {
  number_of(slot, @records[slot].tally.generation)
}

pub fn Interner.modifiers_at(self, slot: Slot) -> [Modifier] {
  size = size_of(@records[slot].row)
  if size <= row_capacity { return @records[slot].row[..size] }
  start = Int(@records[slot].row[0])
  @overflow[start..start + size]
}

// Copies a slot's recipe over another, whose memory is reused.
pub fn Interner.load(self, slot: Slot, edit recipe: Recipe) {
  recipe.dish = dish_of(@records[slot].row)
  recipe.hash = @records[slot].entry.hash
  recipe.modifiers.clear()
  recipe.modifiers.extend(@modifiers_at(slot))
}

// The slot that it finds may have been reclaimed.
pub fn Interner.find(self, recipe: Recipe) -> Slot? {
  @index.find(recipe.hash, slot => {
    dish_of(@records[slot].row) == recipe.dish and @modifiers_at(slot) == recipe.modifiers
  })
}

// Returns the recipe's slot, and stores it if it's new. The caller then has to hold the slot.
pub inline fn Interner.intern_short(edit self, short: Short) -> Slot {
  row = short.row()
  found = @index.find(short.hash, slot => same_rows(@records[slot].row, row))
  found else { @store(row, short.hash, short.groups) }
}

// The same for a recipe that doesn't fit in a row.
pub fn Interner.intern_long(edit self, recipe: Recipe) -> Slot {
  require recipe.modifiers.size > row_capacity

  if @find(recipe) is some(slot) { return slot }

  // Compacting visits each slot and each modifier that's kept, so it waits until more than that has
  // been added. Its cost per modifier is then constant.
  if @overflow.size > 2 * @packed_size + @records.size { @compact() }

  row = row_of(recipe.dish, u32(recipe.modifiers.size), [Modifier(@overflow.size); 8])
  @overflow.extend(recipe.modifiers)
  @store(row, recipe.hash, 0)
}

pub inline fn Interner.hold(edit self, slot: Slot) {
  @shelves.add(edit @records, slot)
  @counts.hold(edit @records, slot)
}

// This reclaims nothing, so that an edit can leave one variation before it holds the next. Call
// `trim` after that.
pub inline fn Interner.release(edit self, slot: Slot) {
  @shelves.remove(edit @records, slot)
  @counts.release(edit @records, slot)
}

pub inline fn Interner.trim(edit self) {
  if @counts.trim(edit @records) is some(retired) { @forget(retired) }
}

inline fn Interner.store(edit self, row: Row, hash: u32, groups: Groups) -> Slot {
  slot = @counts.vacancy() else { @add_slot() }
  edit record = @records[slot]
  record.row = row
  record.groups = groups
  @index.put(slot, edit record.entry, hash)
  slot
}

fn Interner.add_slot(edit self) -> Slot {
  slot = u32(@records.size)
  @records.push(Record(slot))
  @index.make_room_for(edit @records)
  slot
}

// Leaves a reclaimed slot with no recipe, so that no search finds it.
fn Interner.forget(edit self, slot: Slot) {
  @records[slot].row = [0; 8]
  @index.remove(slot, edit @records[slot].entry)
}

fn Interner.compact(edit self) {
  var packed = List<Modifier>()
  packed.reserve(@overflow.size)
  for n in 0..@records.size {
    slot = u32(n)
    if size_of(@records[slot].row) <= row_capacity { continue }
    if @records[slot].tally.is_kept() {
      start = Modifier(packed.size)
      packed.extend(@modifiers_at(slot))
      @records[slot].row[0] = start
    } else {
      @forget(slot)
    }
  }

  @packed_size = packed.size
  @overflow = packed
}
