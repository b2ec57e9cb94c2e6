// Choosing and removing modifiers, and those that the menu declares incompatible.

import variations { Table }
import /test/helpers/diner { bacon, burger, diner_menu, extra_cheese, no_onion, vegan }
import ./helpers { total_for }

test "an edit moves one item to another line" {
  var kitchen = Table(diner_menu())
  a = kitchen.open(burger, [bacon])
  b = kitchen.open(burger, [bacon])
  expect kitchen.choose(b, no_onion) == kitchen.find(burger, [no_onion, bacon])
  expect total_for(kitchen, a).waiting == 1 and total_for(kitchen, b).waiting == 1

  expect kitchen.remove(b, no_onion) == kitchen.variation_of(a)
  expect total_for(kitchen, a).waiting == 2 and kitchen.totals().size == 1
}

test "a choice replaces all that clash with it, and removing it doesn't bring them back" {
  var kitchen = Table(diner_menu())
  item = kitchen.open(burger, [bacon, no_onion, extra_cheese])
  kitchen.choose(item, vegan)
  expect total_for(kitchen, item).modifiers == [no_onion, vegan]
  kitchen.remove(item, vegan)
  expect total_for(kitchen, item).modifiers == [no_onion]
}

test "choosing what an item has, or removing what it lacks, changes nothing" {
  var kitchen = Table(diner_menu())
  item = kitchen.open(burger, [bacon])
  before = try kitchen.variation_of(item)
  expect kitchen.choose(item, bacon) == before and kitchen.remove(item, vegan) == before
  expect total_for(kitchen, item).waiting == 1
}
