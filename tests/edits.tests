// Choosing and removing modifiers, and those that the menu declares incompatible.

import variations { Menu, NotOpen, Stats, Table }
import /test/helpers/diner {
  bacon, burger, cheddar, diner_menu, extra_cheese, no_onion, swiss, vegan,
}
import ./helpers { shown, total_for }

test "an edit moves one item to another line" {
  var kitchen = Table(diner_menu())
  a = kitchen.open(burger, [bacon])
  b = kitchen.open(burger, [bacon])
  expect kitchen.choose(b, no_onion) == kitchen.find(burger, [no_onion, bacon])
  expect total_for(kitchen, a).waiting == 1 and total_for(kitchen, b).waiting == 1

  expect kitchen.remove(b, no_onion) == kitchen.variation_of(a)
  expect total_for(kitchen, a).waiting == 2 and kitchen.totals().size == 1
}

test "a choice replaces all that clash with it, and removing it doesn't bring them back" {
  var kitchen = Table(diner_menu())
  item = kitchen.open(burger, [bacon, no_onion, extra_cheese])
  kitchen.choose(item, vegan)
  expect total_for(kitchen, item).modifiers == [no_onion, vegan]
  kitchen.remove(item, vegan)
  expect total_for(kitchen, item).modifiers == [no_onion]
}

test "choosing what an item has, or removing what it lacks, changes nothing" {
  var kitchen = Table(diner_menu())
  item = kitchen.open(burger, [bacon])
  before = try kitchen.variation_of(item)
  expect kitchen.choose(item, bacon) == before and kitchen.remove(item, vegan) == before
  expect total_for(kitchen, item).waiting == 1
}

test "an item's choices are made in turn, and what one replaces never comes back" {
  var menu = Menu.new()
  menu.declare_incompatible([vegan, bacon])
  menu.declare_incompatible([vegan, cheddar])
  var kitchen = Table(menu)
  a = kitchen.open(burger, [bacon, vegan, cheddar])
  b = kitchen.open(burger, [vegan, bacon, cheddar])
  c = kitchen.open(burger, [bacon, cheddar, vegan])
  _ = kitchen.open(burger, [cheddar])
  expect shown(kitchen)
    == [(2, burger, [cheddar], a), (1, burger, [cheddar, bacon], b), (1, burger, [vegan], c)]
}

test "a table keeps the menu that it was made with" {
  var menu = Menu.new()
  var first = Table(copy menu)
  menu.declare_incompatible([cheddar, swiss])
  var second = Table(menu)
  a = first.open(burger, [cheddar, swiss])
  b = second.open(burger, [cheddar, swiss])
  expect total_for(first, a).modifiers == [cheddar, swiss]
  expect total_for(second, b).modifiers == [swiss]
}

test "an edit of an item that has been served fails, and isn't counted as a miss" {
  var kitchen = Table(Menu.new())
  a = kitchen.open(burger)
  _ = kitchen.open(burger)
  expect kitchen.serve(try kitchen.variation_of(a), 1) == [a]
  expect kitchen.choose(a, bacon) fails NotOpen { item: a }
  expect "{NotOpen { item: a }}" == "item 4294967296 isn't open"
  expect kitchen.stats() == Stats { open_items: 1, variations: 1, misses: 0 }
}
