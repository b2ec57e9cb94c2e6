import random
import ./counts { wear_out }
import ./menu { Dish }

// Only the size goes into the hash, so different recipes often collide.
fn colliding(dish: Dish, modifiers: [Modifier]) -> Recipe {
  Recipe { dish, modifiers, hash: u32(modifiers.size) }
}

fn Interner.add(edit self, recipe: Recipe) -> Slot {
  is_long = recipe.modifiers.size > row_capacity
  slot = if is_long { @intern_long(recipe) } else { @intern_short(short_of(recipe)) }
  @hold(slot)
  slot
}

fn Interner.close(edit self, slot: Slot) {
  @release(slot)
  @trim()
}

fn short_of(recipe: Recipe) -> Short {
  var short = Short.plain(recipe.dish)
  for modifier in recipe.modifiers { short.add(modifier, 0) }
  Short.from_row(short.row(), recipe.hash, 0)
}

test "recipes with the same hash get different slots" {
  var interner = Interner(0)
  common = List.filled_by(each(1, 5, 6), i => Modifier(i))
  recipes = [(1, 13), (1, 14), (2, 13)].map(
    ((dish, last)) => colliding(Dish(dish), common + [Modifier(last)])
  )
  expect recipes.map(recipe => interner.add(recipe)) == [1, 2, 3]
  expect recipes.map(recipe => interner.add(recipe)) == [1, 2, 3]
}

test "each recipe keeps its slot and its modifiers while others come and go" (seed: u8) {
  var interner = Interner(0), model = Map<Slot, Recipe>(), rng = random.new(seed)
  var loaded = Recipe {}
  for _ in 0..100 {
    first = rng.below(3)
    recipe = colliding(Dish(rng.below(2)), List.filled_by(rng.below(10), i => Modifier(first + i)))
    if interner.find(recipe) is some(slot) and interner.has(interner.number_at(slot)) {
      expect model.swap_remove(slot) == recipe
      interner.close(slot)
    } else {
      slot = interner.add(recipe)
      expect not model.has(slot)
      model[slot] = recipe
    }

    expect interner.size() == model.size
    for slot, kept in model {
      interner.load(slot, edit loaded)
      expect loaded == kept and interner.find(kept) == slot
    }
  }
}

test "the overflow array stays small under a steady turnover" {
  var interner = Interner(0)
  modifiers = List.filled_by(100, i => Modifier(i))
  kept = interner.add(colliding(0, modifiers))
  for n in 1..1000 {
    interner.close(interner.add(colliding(Dish(n), modifiers)))
    expect interner.overflow.size <= 3 * modifiers.size
  }

  expect interner.modifiers_at(kept) == modifiers
}

test "a made-up number finds nothing, even with a reclaimed slot's own generation" {
  var interner = Interner(0)
  interner.close(interner.add(colliding(1, [])))
  expect not interner.has(each(0, 1, 1 << 32, number_of(1, 2), number_of(1, 3), u64.max_value()))
}

test "a retired slot isn't used again, even by the recipe that it had" {
  var interner = Interner(0)
  recipe = colliding(1, [2])
  interner.close(interner.add(recipe))
  wear_out(edit interner.records[1].tally)
  interner.close(interner.add(recipe))
  expect interner.add(recipe) == 2
}
