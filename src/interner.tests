import random

// Only the size goes into the hash, so different recipes often collide.
fn colliding(dish: Dish, modifiers: [Modifier]) -> Recipe {
  Recipe { dish, modifiers, hash: u32(modifiers.size) }
}

test "recipes with the same hash get different slots" {
  var interner = Interner.new()
  recipes = [colliding(1, [2, 3]), colliding(1, [2, 4]), colliding(2, [2, 3])]
  expect recipes.map(recipe => interner.intern(recipe)) == [0, 1, 2]
  expect recipes.map(recipe => interner.intern(recipe)) == [0, 1, 2]
}

test "each recipe keeps its slot and its modifiers while others come and go" (seed: u8) {
  var interner = Interner.new(), model = Map<Slot, Recipe>(), rng = random.new(seed)
  var loaded = Recipe {}
  for _ in 0..100 {
    first = rng.below(3)
    recipe = colliding(Dish(rng.below(2)), List.filled_by(rng.below(4), i => Modifier(first + i)))
    if interner.find(recipe) is some(slot) {
      expect model.swap_remove(slot) == recipe
      interner.remove(slot)
    } else {
      slot = interner.intern(recipe)
      expect not model.has(slot)
      model[slot] = recipe
    }

    expect interner.size() == model.size
    expect interner.array.size - interner.garbage == model.values().sum(kept => kept.modifiers.size)
    for slot, kept in model {
      interner.load(slot, edit loaded)
      expect loaded == kept and interner.find(kept) == slot
    }
  }
}

test "the shared array stays small under a steady turnover" {
  var interner = Interner.new()
  kept = interner.intern(colliding(0, [1, 2]))
  for n in 1..1000 {
    interner.remove(interner.intern(colliding(Dish(n), [3, 4, 5])))
    expect interner.array.size <= 6
  }

  expect interner.modifiers_at(kept) == [1, 2]
}
