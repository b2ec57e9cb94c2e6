// Which variations are kept as spares, and what becomes of a reclaimed one's number.

import variations { Modifier, Options, Table }
import /test/helpers/diner { bacon, burger, diner_menu, steak }
import ./helpers { variation_slot }

test "a reclaimed variation that's ordered again gets a new number" {
  var kitchen = Table(diner_menu(), Options { spare_variations: 0 })
  served = kitchen.open(burger, [bacon])
  reclaimed = try kitchen.variation_of(served)
  kitchen.close(served)
  expect kitchen.find(burger, [bacon]) is none

  expect kitchen.variation_of(kitchen.open(burger, [bacon])) != reclaimed
  expect kitchen.total(reclaimed) is none
}

test "one-off orders are reclaimed, while a waiting one and a popular one stay" {
  var kitchen = Table(diner_menu(), Options { spare_variations: 8 })
  slow = kitchen.open(steak, [bacon])
  slow_variation = try kitchen.variation_of(slow)
  kitchen.close(kitchen.open(burger))
  popular = try kitchen.find(burger)

  for n in 0..1000 {
    item = kitchen.open(burger, [Modifier(100 + n)])
    expect variation_slot(try kitchen.variation_of(item)) <= 10
    kitchen.close(item)
    if n % 3 == 0 { kitchen.close(kitchen.open(burger)) }
  }

  expect kitchen.stats().variations == 9
  expect kitchen.variation_of(slow) == slow_variation and kitchen.find(burger) == popular
}
