// Items' and variations' numbers as JSON.

import json { Json }
import variations { Dish, Item, Menu, Table, Variation }

const burger = Dish(1)

data Ticket is Json { item: Item, variation: Variation, dish: Dish }

test "numbers are written in quotes, however small, and dishes aren't" {
  var kitchen = Table(Menu.new())
  item = kitchen.open(burger)
  variation = try kitchen.variation_of(item)
  expect json.encode(item) == `"4294967296"` and json.encode(variation) == `"4294967297"`
  expect json.encode([item]) == `["4294967296"]`
  expect json.encode(Ticket { item, variation, dish: burger })
    == `{"item":"4294967296","variation":"4294967297","dish":1}`
  expect json.encode(burger) == "1"
}

test "the least and greatest numbers are read, and written back the same" {
  text = each(`"0"`, `"18446744073709551615"`)
  expect json.encode(json.decode<Item>(text)) == text
  expect json.encode(json.decode<Variation>(text)) == text
}

test "a bare number is refused, and so is a string that isn't a 64-bit number" {
  text = each("4294967296", `""`, `"-1"`, `"1.5"`, `"burger"`, `"18446744073709551616"`)
  expect json.decode<Item>(text) fails json.Error { .. }
  expect json.decode<Variation>(text) fails json.Error { .. }
}
