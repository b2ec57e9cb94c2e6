// Finds the slot that has a recipe. All of their modifiers are kept end to end in one shared array.
//
// A reclaimed variation's recipe stays until its slot is needed. If it's ordered again before then,
// nothing has to be stored.

import ./index { Index }
import ./menu { Dish, Modifier }
import ./recipe { Recipe }
import ./slots { Slot }

// Its modifiers are the `size` items of the shared array that begin at `start`.
type Entry { dish: Dish = 0, start: u32 = 0, size: u32 = 0 }

pub type Interner {
  entries: List<Entry>,
  index: Index,
  array: List<Modifier>,
  packed_size: Size,  // The array's size when it was last compacted.
}

pub fn Interner.new() -> Interner {
  Interner { entries: [], index: Index.new(), array: [], packed_size: 0 }
}

pub fn Interner.dish_at(self, slot: Slot) -> Dish { @entries[slot].dish }

pub fn Interner.modifiers_at(self, slot: Slot) -> [Modifier] {
  entry = @entries[slot]
  @array[entry.start..Int(entry.start) + entry.size]
}

// Copies a slot's recipe over another, whose memory is reused.
pub fn Interner.load(self, slot: Slot, edit recipe: Recipe) {
  recipe.dish = @dish_at(slot)
  recipe.hash = @index.hash_at(slot)
  recipe.modifiers.clear()
  recipe.modifiers.extend(@modifiers_at(slot))
}

pub fn Interner.find(self, recipe: Recipe) -> Slot? {
  @index.find(recipe.hash, slot => {
    @dish_at(slot) == recipe.dish and @modifiers_at(slot) == recipe.modifiers
  })
}

// Puts a recipe that no slot has in place of this slot's. To make room, it may forget the slots
// that aren't kept.
pub fn Interner.store(edit self, slot: Slot, recipe: Recipe, is_kept: fn(Slot) -> Bool) {
  if slot >= @entries.size { @entries.grow_to(Int(slot) + 1, Entry {}) }
  @entries[slot] = Entry {}

  // Compacting visits each slot and each modifier that's kept, so it waits until more than that has
  // been added. Its cost per modifier is then constant.
  if @array.size > 2 * @packed_size + @entries.size { @compact(is_kept) }

  @entries[slot] = Entry {
    dish: recipe.dish,
    start: u32(@array.size),
    size: u32(recipe.modifiers.size),
  }

  @array.extend(recipe.modifiers)
  @index.put(slot, recipe.hash)
}

// Leaves a slot with no recipe, so that no search finds it.
pub fn Interner.forget(edit self, slot: Slot) {
  @entries[slot] = Entry {}
  @index.remove(slot)
}

fn Interner.compact(edit self, is_kept: fn(Slot) -> Bool) {
  var packed = List<Modifier>()
  packed.reserve(@array.size)
  for n in 0..@entries.size {
    slot = u32(n)
    if not is_kept(slot) { @forget(slot) }
    start = u32(packed.size)
    packed.extend(@modifiers_at(slot))
    @entries[slot].start = start
  }

  @packed_size = packed.size
  @array = packed
}
