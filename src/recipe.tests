import random

fn entered(dish: Dish, choices: [Modifier], menu: Menu = Menu.new()) -> Recipe {
  var recipe = Recipe {}
  recipe.enter(menu, dish, choices)
  recipe
}

// Returns the modifiers that these bits pick from a series.
fn subset(bits: Int, first: u32, step: u32) -> List<Modifier> {
  var choices = List<Modifier>()
  for n in 0..14 {
    if ((bits >> n) & 1) == 1 { choices.push(Modifier(first +% u32(n) *% step)) }
  }

  choices
}

test "the order of entry changes nothing" (dish: Dish, choices: List<Modifier>, seed: u8) {
  var shuffled = choices + choices, rng = random.new(seed)
  rng.shuffle(edit shuffled)
  expect entered(dish, shuffled) == entered(dish, choices)
  expect entered(dish, choices).modifiers == Set.of(choices).keys().sorted()
}

test "a choice replaces all of its rivals, and they leave no trace in the hash" {
  var menu = Menu.new()
  menu.declare_incompatible([5, 1])
  menu.declare_incompatible([5, 9])
  expect entered(0, [9, 3, 1], menu).modifiers == [1, 3, 9]
  expect entered(0, [9, 3, 1, 5], menu) == entered(0, [3, 5])
}

test "a removed modifier leaves no trace in the hash" (choices: List<Modifier>, gone: Modifier) {
  var recipe = entered(0, choices)
  recipe.remove(gone)
  expect recipe == entered(0, choices.filter(modifier => modifier != gone))
}

test "sets of small numbers spread evenly over the hash's low bits" {
  var buckets = [0; 256]
  for bits in 0..4096 { buckets[entered(0, subset(bits, 0, 1)).hash % 256] += 1 }
  expect buckets.all(count => 4 <= count <= 32)  // The mean is 16.
}

// A search compares all the recipes that have its hash, one at a time.
test "the ways to top one dish from fourteen toppings all have different hashes" {
  hashes = List.filled_by(1 << 14, bits => entered(0, subset(bits, 0, 1)).hash)
  expect Set.of(hashes).size == hashes.size
}

// Menus number things in a series, such as 1, 2, 3 or 100, 110, 120. By chance, three of these
// recipes would share a hash in under one series of a billion.
test "no three recipes share a hash, however the menu is numbered" (first: u32, step: u32) {
  var recipes = Map<u32, Set<Recipe>>()
  for dish in [first, first +% step] {
    for bits in 0..1 << 10 {
      recipe = entered(Dish(dish), subset(bits, first, step))
      recipes.get_or_insert(recipe.hash, Set()).add(recipe)
    }
  }

  expect recipes.count((_, sharing) => sharing.size > 2) == 0
}
