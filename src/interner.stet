// Gives each recipe one slot. All of their modifiers are kept end to end in one shared array.

import ./index { Index }
import ./menu { Dish, Modifier }
import ./recipe { Recipe }
import ./slots { Number, Slot, Slots }

// Its modifiers are the `size` items of the shared array that begin at `start`.
type Entry { dish: Dish, hash: u32, start: u32, size: u32 }

pub type Interner {
  entries: Slots<Entry>,
  index: Index,
  array: List<Modifier>,
  garbage: Size,  // How much of the array belonged to entries that have been removed.
}

pub fn Interner.new() -> Interner {
  Interner { entries: Slots.new(), index: Index.new(), array: [], garbage: 0 }
}

pub fn Interner.size(self) -> Size { @entries.size }
pub fn Interner.has(self, number: Number) -> Bool { @entries.has(number) }
pub fn Interner.number_at(self, slot: Slot) -> Number { @entries.number_at(slot) }
pub fn Interner.dish_at(self, slot: Slot) -> Dish { @entries.at(slot).dish }

pub fn Interner.modifiers_at(self, slot: Slot) -> [Modifier] {
  entry = @entries.at(slot)
  @array[entry.start..Int(entry.start) + entry.size]
}

// Copies a slot's recipe over another, whose memory is reused.
pub fn Interner.load(self, slot: Slot, edit recipe: Recipe) {
  recipe.dish = @dish_at(slot)
  recipe.hash = @entries.at(slot).hash
  recipe.modifiers.clear()
  recipe.modifiers.extend(@modifiers_at(slot))
}

pub fn Interner.find(self, recipe: Recipe) -> Slot? {
  @index.find(recipe.hash, slot => {
    @dish_at(slot) == recipe.dish and @modifiers_at(slot) == recipe.modifiers
  })
}

// Returns the recipe's slot, and adds it if it's new.
pub fn Interner.intern(edit self, recipe: Recipe) -> Slot {
  if @find(recipe) is some(slot) { return slot }
  slot = @entries.insert(Entry {
    dish: recipe.dish,
    hash: recipe.hash,
    start: u32(@array.size),
    size: u32(recipe.modifiers.size),
  })

  @array.extend(recipe.modifiers)
  @index.insert(recipe.hash, slot)
  slot
}

pub fn Interner.remove(edit self, slot: Slot) {
  entry = @entries.at(slot)
  @index.remove(entry.hash, slot)
  @garbage += entry.size
  @entries.remove(slot)

  // Compacting visits each slot and each modifier that's kept, so it waits until it would free more
  // than that. Its cost per removed modifier is then constant.
  if @garbage > @array.size - @garbage + @entries.span() { @compact() }
}

fn Interner.compact(edit self) {
  var packed = List<Modifier>()
  packed.reserve(@array.size)
  for n in 0..@entries.span() {
    slot = u32(n)
    if not @entries.is_used(slot) { continue }
    start = u32(packed.size)
    packed.extend(@modifiers_at(slot))
    @entries.at(slot).start = start
  }

  @array = packed
  @garbage = 0
}
