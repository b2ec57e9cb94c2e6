// What an item's or a variation's number stands for, and which table it belongs to.

import variations { Item, Menu, NotOpen, Table, TooFew, Total, Variation }
import /test/helpers/diner {
  bacon, burger, cheddar, diner_menu, extra_cheese, extra_onion, fries, no_onion, steak, swiss,
  vegan,
}
import ./helpers { shown, total_for }

test "identical items make one line, however they were entered" {
  var kitchen = Table(diner_menu())
  first = kitchen.open(burger, [no_onion, extra_cheese])
  _ = kitchen.open(burger, [extra_cheese, no_onion, extra_cheese])
  _ = kitchen.open(burger, [extra_onion, vegan, no_onion, extra_cheese])

  variation = try kitchen.variation_of(first)
  expect kitchen.find(burger, [extra_cheese, no_onion]) == variation
  expect kitchen.totals()
    == [Total { variation, dish: burger, modifiers: [no_onion, extra_cheese], waiting: 3 }]
}

test "another dish with the same modifiers is another variation" {
  var kitchen = Table(diner_menu())
  a = kitchen.open(burger, [bacon])
  b = kitchen.open(steak, [bacon])
  expect kitchen.variation_of(a) != kitchen.variation_of(b)
}

test "dishes and modifiers can have any number" {
  var kitchen = Table(Menu.new())
  item = kitchen.open(0xffff_ffff, [0xffff_ffff, 0])
  expect total_for(kitchen, item).dish == 0xffff_ffff
  expect total_for(kitchen, item).modifiers == [0, 0xffff_ffff]
}

test "closing an item twice doesn't close the one that took its slot" {
  var kitchen = Table(diner_menu())
  served = kitchen.open(burger)
  kitchen.close(served)
  expect kitchen.totals().is_empty()

  next = kitchen.open(burger)
  expect kitchen.close(served) fails NotOpen { item: served }
  expect kitchen.variation_of(served) is none and total_for(kitchen, next).waiting == 1
}

test "a copy is another table, which shares the numbers given before it was made" {
  var kitchen = Table(diner_menu())
  a = kitchen.open(burger)
  variation = try kitchen.variation_of(a)
  var other = copy kitchen
  kitchen.close(a)

  expect other.is_open(a) and not kitchen.is_open(a)
  expect other.serve(variation, 1) == [a]
}

test "a table and its copy go their own ways, and may give the same number to different items" {
  var kitchen = Table(Menu.new())
  a = kitchen.open(burger, [cheddar])
  var other = copy kitchen
  _ = other.swap(cheddar, swiss)
  c = other.open(fries)
  b = kitchen.open(steak)

  expect b == c
  expect shown(kitchen) == [(1, burger, [cheddar], a), (1, steak, [], b)]
  expect shown(other) == [(1, burger, [swiss], a), (1, fries, [], c)]
}

test "an empty table knows no numbers" (number: u64) {
  var kitchen = Table(diner_menu())
  expect kitchen.total(Variation(number)) is none and kitchen.find(burger) is none
  expect kitchen.items_of(Variation(number)).is_empty()
  expect kitchen.serve(Variation(number), 0).is_empty()
  expect kitchen.serve(Variation(number), 1) fails TooFew { asked: 1, waiting: 0 }
  expect kitchen.close(Item(number)) fails NotOpen { .. }
}

expect "{NotOpen { item: 7 }}" == "item 7 isn't open"
