// Finds the slot that has a recipe. The recipes share one array, with a row for each slot. The
// modifiers of one that's too long for its row are kept end to end with others in an overflow
// array.
//
// A reclaimed variation's recipe stays until its slot is needed. If it's ordered again before then,
// nothing has to be stored.

import ./index { Index }
import ./menu { Dish, Groups, Modifier }
import ./recipe { Recipe }
import ./row { Row, Short, dish_of, row_capacity, row_of, same_rows, size_of }
import ./slots { Slot }

const blank: Row = [0; 8]

pub type Interner {
  rows: List<Row>,  // A long recipe's row has its start in the overflow array, in its first lane.
  groups: List<Groups>,
  index: Index,
  overflow: List<Modifier>,
  packed_size: Size,  // The overflow array's size when it was last compacted.
}

pub fn Interner.new() -> Interner {
  Interner { rows: [], groups: [], index: Index.new(), overflow: [], packed_size: 0 }
}

pub inline fn Interner.dish_at(self, slot: Slot) -> Dish { dish_of(@rows[slot]) }

pub inline fn Interner.modifiers_at(self, slot: Slot) -> [Modifier] {
  size = size_of(@rows[slot])
  if size <= row_capacity { return @rows[slot][..size] }
  start = Int(@rows[slot][0])
  @overflow[start..start + size]
}

pub inline fn Interner.is_short(self, slot: Slot) -> Bool { size_of(@rows[slot]) <= row_capacity }

pub inline fn Interner.short_at(self, slot: Slot) -> Short {
  Short.from_row(@rows[slot], @index.hash_at(slot), @groups[slot])
}

// Copies a slot's recipe over another, whose memory is reused.
pub fn Interner.load(self, slot: Slot, edit recipe: Recipe) {
  recipe.dish = @dish_at(slot)
  recipe.hash = @index.hash_at(slot)
  recipe.modifiers.clear()
  recipe.modifiers.extend(@modifiers_at(slot))
}

pub fn Interner.find(self, recipe: Recipe) -> Slot? {
  @index.find(recipe.hash, slot => {
    @dish_at(slot) == recipe.dish and @modifiers_at(slot) == recipe.modifiers
  })
}

pub inline fn Interner.find_short(self, short: Short) -> Slot? {
  row = short.row()
  @index.find(short.hash, slot => same_rows(@rows[slot], row))
}

// Puts a recipe that no slot has in place of this slot's.
pub inline fn Interner.store_short(edit self, slot: Slot, short: Short) {
  @store(slot, short.row(), short.hash, short.groups)
}

// The same for one that doesn't fit in a row. To make room, it may forget slots that aren't kept.
pub fn Interner.store_long(edit self, slot: Slot, recipe: Recipe, is_kept: fn(Slot) -> Bool) {
  require recipe.modifiers.size > row_capacity

  // Compacting visits each slot and each modifier that's kept, so it waits until more than that has
  // been added. Its cost per modifier is then constant.
  if @overflow.size > 2 * @packed_size + @rows.size { @compact(is_kept) }

  row = row_of(recipe.dish, u32(recipe.modifiers.size), [Modifier(@overflow.size); 8])
  @store(slot, row, recipe.hash, 0)
  @overflow.extend(recipe.modifiers)
}

// Leaves a slot with no recipe, so that no search finds it.
pub fn Interner.forget(edit self, slot: Slot) {
  @rows[slot] = blank
  @index.remove(slot)
}

inline fn Interner.store(edit self, slot: Slot, row: Row, hash: u32, groups: Groups) {
  if slot >= @rows.size { @make_room_for(slot) }
  @rows[slot] = row
  @groups[slot] = groups
  @index.put(slot, hash)
}

fn Interner.make_room_for(edit self, slot: Slot) {
  @rows.grow_to(Int(slot) + 1, blank)
  @groups.grow_to(Int(slot) + 1, 0)
}

fn Interner.compact(edit self, is_kept: fn(Slot) -> Bool) {
  var packed = List<Modifier>()
  packed.reserve(@overflow.size)
  for n in 0..@rows.size {
    slot = u32(n)
    if @is_short(slot) { continue }
    if is_kept(slot) {
      start = Modifier(packed.size)
      packed.extend(@modifiers_at(slot))
      @rows[slot][0] = start
    } else {
      @forget(slot)
    }
  }

  @packed_size = packed.size
  @overflow = packed
}
