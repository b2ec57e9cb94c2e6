// Which variations are kept as spares, and what becomes of a reclaimed one's number.

import variations { Menu, Modifier, Options, Table }
import /test/helpers/diner { bacon, burger, diner_menu, fries, steak }
import ./helpers { variation_slot }

test "a reclaimed variation that's ordered again gets a new number" {
  var kitchen = Table(diner_menu(), Options { spare_variations: 0 })
  served = kitchen.open(burger, [bacon])
  reclaimed = try kitchen.variation_of(served)
  kitchen.close(served)
  expect kitchen.find(burger, [bacon]) is none

  expect kitchen.variation_of(kitchen.open(burger, [bacon])) != reclaimed
  expect kitchen.total(reclaimed) is none
}

test "one-off orders are reclaimed, while a waiting one and a popular one stay" {
  var kitchen = Table(diner_menu(), Options { spare_variations: 8 })
  slow = kitchen.open(steak, [bacon])
  slow_variation = try kitchen.variation_of(slow)
  kitchen.close(kitchen.open(burger))
  popular = try kitchen.find(burger)

  for n in 0..1000 {
    item = kitchen.open(burger, [Modifier(100 + n)])
    expect variation_slot(try kitchen.variation_of(item)) <= 10
    kitchen.close(item)
    if n % 3 == 0 { kitchen.close(kitchen.open(burger)) }
  }

  expect kitchen.stats().variations == 9
  expect kitchen.variation_of(slow) == slow_variation and kitchen.find(burger) == popular
}

test "the spare that's unused for longest goes first, and looking one up isn't using it" {
  var kitchen = Table(Menu.new(), Options { spare_variations: 2 })
  kitchen.close(kitchen.open(burger))
  kitchen.close(kitchen.open(steak))
  noted = try kitchen.find(burger)
  expect kitchen.total(noted)?.waiting == 0
  expect kitchen.find(fries) is none and kitchen.stats().variations == 2

  kitchen.close(kitchen.open(fries))
  expect kitchen.total(noted) is none and kitchen.find(burger) is none
  expect kitchen.find(steak) is not none and kitchen.find(fries) is not none
}
