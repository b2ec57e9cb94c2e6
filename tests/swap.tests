// Swapping a modifier that has run out. Items are lettered in the order that they're opened.

import variations { Item, Menu, Options, Swapped, Table }
import /test/helpers/diner { bacon, burger, cheddar, fries, no_onion, steak, swiss }
import ./helpers { shown }

fn got(item: Item) -> Swapped { Swapped { item, has_stand_in: true } }
fn went_without(item: Item) -> Swapped { Swapped { item, has_stand_in: false } }

test "swapped items keep their turns, and are totaled with identical ones" {
  var kitchen = Table(Menu.new())
  a = kitchen.open(burger, [cheddar])
  b = kitchen.open(burger, [swiss])
  c = kitchen.open(steak, [cheddar, no_onion])
  d = kitchen.open(burger, [cheddar])
  e = kitchen.open(fries)
  noted = try kitchen.variation_of(b)

  expect kitchen.swap(cheddar, swiss) == [got(a), got(c), got(d)]
  expect shown(kitchen)
    == [(3, burger, [swiss], a), (1, steak, [no_onion, swiss], c), (1, fries, [], e)]
  expect kitchen.screen()[0].total.variation == noted and kitchen.items_of(noted) == [a, b, d]
}

test "an item that has both just loses the first" {
  var kitchen = Table(Menu.new())
  a = kitchen.open(burger, [cheddar, swiss])
  b = kitchen.open(burger, [cheddar])
  _ = kitchen.open(burger, [swiss])
  expect kitchen.swap(cheddar, swiss) == [got(a), got(b)]
  expect shown(kitchen) == [(3, burger, [swiss], a)]
  expect kitchen.swap(cheddar, swiss).is_empty()
}

test "a swap of a modifier for itself, or of one that nobody has, changes nothing" {
  var kitchen = Table(Menu.new())
  expect kitchen.swap(cheddar, swiss).is_empty()

  a = kitchen.open(burger, [cheddar])
  noted = try kitchen.variation_of(a)
  expect kitchen.swap(cheddar, cheddar).is_empty() and kitchen.swap(bacon, swiss).is_empty()
  expect kitchen.variation_of(a) == noted and shown(kitchen) == [(1, burger, [cheddar], a)]
}

test "a swap only changes the items that have the modifier at that moment" {
  var kitchen = Table(Menu.new())
  a = kitchen.open(burger, [cheddar])
  b = kitchen.open(burger, [cheddar])
  c = kitchen.open(burger, [cheddar])
  kitchen.close(a)
  kitchen.remove(b, cheddar)
  expect kitchen.swap(cheddar, swiss) == [got(c)]

  _ = kitchen.open(burger, [cheddar])
  kitchen.choose(b, cheddar)
  expect shown(kitchen) == [(2, burger, [cheddar], b), (1, burger, [swiss], c)]
}

test "the variations that a swap empties are reclaimed" {
  var kitchen = Table(Menu.new(), Options { spare_variations: 0 })
  a = kitchen.open(burger, [cheddar])
  b = kitchen.open(steak, [cheddar])
  c = kitchen.open(burger, [cheddar])
  noted = [try kitchen.variation_of(a), try kitchen.variation_of(b)]

  expect kitchen.swap(cheddar, swiss) == [got(a), got(b), got(c)]
  expect shown(kitchen) == [(2, burger, [swiss], a), (1, steak, [swiss], b)]
  expect noted.all(variation => kitchen.total(variation) is none)
  expect kitchen.stats().variations == 2
}

test "the lines that a swap empties become spares in the order that they empty" {
  var kitchen = Table(Menu.new(), Options { spare_variations: 1 })
  a = kitchen.open(burger, [cheddar])
  b = kitchen.open(steak, [cheddar])
  _ = kitchen.open(burger, [cheddar])
  (of_burger, of_steak) = (try kitchen.variation_of(a), try kitchen.variation_of(b))

  _ = kitchen.swap(cheddar, swiss)
  expect kitchen.total(of_steak) is none and kitchen.total(of_burger)?.waiting == 0
  expect kitchen.variation_of(kitchen.open(burger, [cheddar])) == of_burger
}

test "a long item that a swap shortens joins the line of identical short ones" {
  var kitchen = Table(Menu.new())
  a = kitchen.open(burger, [1, 2, 3, 4, 5, 6, 7])
  b = kitchen.open(burger, [6, 5, 4, 3, 2, 1])
  noted = try kitchen.variation_of(b)
  expect kitchen.swap(7, 1) == [got(a)]
  expect kitchen.variation_of(a) == noted and kitchen.items_of(noted) == [a, b]
}

test "a stand-in may clash with the modifier that it stands in for" {
  var menu = Menu.new()
  menu.declare_incompatible([cheddar, swiss])
  var kitchen = Table(menu)
  a = kitchen.open(burger, [cheddar, bacon])
  expect kitchen.swap(cheddar, swiss) == [got(a)]
  expect shown(kitchen) == [(1, burger, [swiss, bacon], a)]
}

test "an item keeps a modifier that clashes with the stand-in, and goes without the stand-in" {
  var menu = Menu.new()
  menu.declare_incompatible([swiss, bacon])
  var kitchen = Table(menu)
  a = kitchen.open(burger, [cheddar, bacon])
  b = kitchen.open(burger, [cheddar])
  _ = kitchen.open(burger, [bacon])
  expect kitchen.swap(cheddar, swiss) == [went_without(a), got(b)]
  expect shown(kitchen) == [(2, burger, [bacon], a), (1, burger, [swiss], b)]
}

test "a swap says who went without the stand-in, on any dish" {
  var menu = Menu.new()
  menu.declare_incompatible([swiss, bacon])
  menu.declare_incompatible([swiss, cheddar])
  var kitchen = Table(menu)
  a = kitchen.open(burger, [cheddar, bacon])
  b = kitchen.open(burger, [cheddar])
  c = kitchen.open(steak, [cheddar, bacon])
  _ = kitchen.open(burger, [bacon])
  expect kitchen.swap(cheddar, swiss) == [went_without(a), got(b), went_without(c)]
  expect shown(kitchen)
    == [(2, burger, [bacon], a), (1, burger, [swiss], b), (1, steak, [bacon], c)]
}

test "an item that had the stand-in already is said to have it" {
  var kitchen = Table(Menu.new())
  a = kitchen.open(burger, [cheddar, swiss])
  b = kitchen.open(burger, [cheddar, bacon])
  expect kitchen.swap(cheddar, swiss) == [got(a), got(b)]
  expect kitchen.swap(cheddar, swiss).is_empty()
}

test "a swap makes no variation on the way, and isn't counted as a missed edit" {
  var kitchen = Table(Menu.new())
  a = kitchen.open(burger, [cheddar])
  expect kitchen.swap(cheddar, swiss) == [got(a)]
  expect kitchen.find(burger) is none
  expect kitchen.stats().variations == 2 and kitchen.stats().misses == 0
}
