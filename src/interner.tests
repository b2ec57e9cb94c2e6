import random

// Only the size goes into the hash, so different recipes often collide.
fn colliding(dish: Dish, modifiers: [Modifier]) -> Recipe {
  Recipe { dish, modifiers, hash: u32(modifiers.size) }
}

fn Interner.put(edit self, slot: Slot, recipe: Recipe, is_kept: fn(Slot) -> Bool) {
  if recipe.modifiers.size > row_capacity {
    @store_long(slot, recipe, is_kept)
  } else {
    @store_short(slot, short_of(recipe))
  }
}

fn short_of(recipe: Recipe) -> Short {
  var short = Short.plain(recipe.dish)
  for modifier in recipe.modifiers { short.add(modifier, 0) }
  Short.from_row(short.row(), recipe.hash, 0)
}

test "recipes with the same hash get different slots" {
  var interner = Interner.new()
  recipes = [colliding(1, [2, 3]), colliding(1, [2, 4]), colliding(2, [2, 3])]
  for n, recipe in recipes {
    expect interner.find(recipe) is none
    interner.put(u32(n + 1), recipe, _ => true)
  }

  expect recipes.map(recipe => interner.find(recipe)) == [1, 2, 3]
}

test "each recipe keeps its slot and its modifiers while others come and go" (seed: u8) {
  var interner = Interner.new(), model = Map<Slot, Recipe>(), rng = random.new(seed)
  var loaded = Recipe {}
  for _ in 0..100 {
    first = rng.below(3)
    recipe = colliding(Dish(rng.below(2)), List.filled_by(rng.below(10), i => Modifier(first + i)))
    if interner.find(recipe) is some(slot) {
      expect model.swap_remove(slot) == recipe
      interner.forget(slot)
    } else {
      slot = u32(rng.between(1, 20))
      interner.put(slot, recipe, other => model.has(other))
      model[slot] = recipe
    }

    for slot, kept in model {
      interner.load(slot, edit loaded)
      expect loaded == kept and interner.find(kept) == slot
      if interner.is_short(slot) { expect interner.find_short(short_of(kept)) == slot }
    }
  }
}

// The recipes that aren't kept are spread over many slots, and so are seldom overwritten.
test "the overflow array stays small under a steady turnover" {
  var interner = Interner.new()
  modifiers = List.filled_by(100, i => Modifier(i))
  interner.put(1, colliding(0, modifiers), _ => true)
  for n in 1..1000 {
    interner.put(u32(2 + n % 50), colliding(Dish(n), modifiers), slot => slot == 1)
    expect interner.overflow.size <= 3 * modifiers.size
  }

  expect interner.modifiers_at(1) == modifiers
}
