// Edits are remembered as transitions, and one never leads to or from a reclaimed variation.

import variations { Options, Table }
import /test/helpers/diner { bacon, burger, diner_menu, no_onion, steak, vegan }
import ./helpers { variation_slot, total_for }

test "an edit is only worked out the first time" {
  var kitchen = Table(diner_menu())
  for _ in 0..7 {
    item = kitchen.open(burger, [bacon])
    kitchen.choose(item, no_onion)
    kitchen.remove(item, bacon)
  }

  expect kitchen.stats().misses == 2
  expect kitchen.totals().map(total => total.waiting) == [7]
}

test "a remembered edit doesn't lead to whatever took a reclaimed variation's slot" {
  var kitchen = Table(diner_menu(), Options { spare_variations: 0 })
  patient = kitchen.open(burger)
  served = kitchen.open(burger)
  reclaimed = kitchen.choose(served, bacon)
  kitchen.close(served)

  newcomer = try kitchen.variation_of(kitchen.open(steak, [vegan]))
  expect variation_slot(newcomer) == variation_slot(reclaimed)
  expect kitchen.total(reclaimed) is none

  expect kitchen.choose(patient, bacon) != reclaimed
  expect total_for(kitchen, patient).dish == burger
  expect total_for(kitchen, patient).modifiers == [bacon]
}

test "a variation doesn't inherit the transitions of the one whose slot it took" {
  var kitchen = Table(diner_menu(), Options { spare_variations: 0 })
  first = kitchen.open(burger)
  reclaimed = try kitchen.variation_of(first)
  kitchen.choose(first, bacon)

  second = kitchen.open(steak)
  expect variation_slot(try kitchen.variation_of(second)) == variation_slot(reclaimed)
  kitchen.choose(second, bacon)
  expect total_for(kitchen, second).dish == steak
}
