// Items' and variations' numbers as JSON.

import bytes
import json { Json }
import variations { Dish, Item, Line, Menu, NotOpen, Swapped, Table, Variation }
import /test/helpers/diner { burger, steak }

data Ticket is Json { item: Item, variation: Variation, dish: Dish }

test "numbers are written in quotes, however small, and dishes aren't" {
  var kitchen = Table(Menu.new())
  item = kitchen.open(burger)
  variation = try kitchen.variation_of(item)
  expect json.encode(item) == `"4294967296"` and json.encode(variation) == `"4294967297"`
  expect json.encode([item]) == `["4294967296"]`
  expect json.encode(Ticket { item, variation, dish: burger })
    == `{"item":"4294967296","variation":"4294967297","dish":1}`
  expect json.encode(burger) == "1"
}

test "a closed item's number is still read, and doesn't close the item that took its slot" {
  var kitchen = Table(Menu.new())
  a = kitchen.open(burger)
  sent = json.encode(a)
  kitchen.close(a)
  b = kitchen.open(steak)
  expect json.encode(b) == `"12884901888"`

  read_back = json.decode<Item>(sent)
  expect kitchen.close(read_back) fails NotOpen { item: a }
  expect kitchen.is_open(b)
}

test "the least and greatest numbers are read, and written back the same" {
  text = each(`"0"`, `"18446744073709551615"`)
  expect json.encode(json.decode<Item>(text)) == text
  expect json.encode(json.decode<Variation>(text)) == text
}

test "a bare number is refused, and so is a string that isn't a 64-bit number" {
  text = each("4294967296", `""`, `"-1"`, `"1.5"`, `"burger"`, `"18446744073709551616"`)
  expect json.decode<Item>(text) fails json.Error { .. }
  expect json.decode<Variation>(text) fails json.Error { .. }
}

expect json.try_decode<Item>(`"007"`) == Item(7)
expect json.try_decode<Item>(`"+7"`) is none and json.try_decode<Item>(`" 7"`) is none

// A number in each kind of place where a caller might put one.
data Everywhere is Json {
  ticket: Ticket,
  maybe: Item?,
  list: List<Variation>,
  pair: (Item, Variation),
  set: Set<Item>,
  map: Map<Item, Variation>,
  event: Event,
  either: Either,
  swapped: Swapped,
}

type Event = closed(Item) | moved(Item, Variation)
type Either = item(Item) | variations(List<Variation>)
Either is Json { tag = :untagged }

// As JavaScript's JSON.parse and JSON.stringify would, it keeps each bare number in a float.
fn through_a_browser(sent: Str) -> Text {
  var back = "", digits = "", is_quoted = false
  for c in "{sent} ".chars {
    if c.is_digit() and not is_quoted {
      digits.push_char(c)
      continue
    }

    if digits.to_float() is some(rounded) { back.add(rounded.to_fixed(0)) }
    digits.clear()
    is_quoted = is_quoted != (c == '"')
    back.push_char(c)
  }

  back
}

expect through_a_browser(`[9007203549708289,"9007203549708289"]`).trim()
  == `[9007203549708288,"9007203549708289"]`

test "any number comes back from a browser the same, wherever it stands" (sent: Everywhere) {
  expect json.decode<Everywhere>(through_a_browser(json.encode(sent))) == sent
}

test "any number is written as a string of its digits, and is refused bare" (n: u64) {
  expect json.encode(Item(n)) == "\"{n}\"" and json.encode(Variation(n)) == "\"{n}\""
  expect json.try_decode<Item>("{n}") is none and json.try_decode<Variation>("{n}") is none
}

test "any number prints as its digits, and is still a number in Stet's binary format" (n: u64) {
  expect "{Item(n)} {[Variation(n)]}" == "{n} [{n}]"
  line: LogLine = "{Item(n)} {Variation(n)}"
  expect "{line}" == "{n} {n}"
  expect bytes.encode(Item(n)) == bytes.encode(n) and bytes.encode(Variation(n)) == bytes.encode(n)
}

data Screen is Json { lines: List<Line> }

test "the table's own answers have their numbers in quotes" {
  var kitchen = Table(Menu.new())
  _ = kitchen.open(burger, [4])
  expect json.encode(Screen { lines: kitchen.screen() })
    == `{"lines":[{"total":{"variation":"4294967297","dish":1,"modifiers":[4],"waiting":1},`
      + `"oldest":"4294967296"}]}`
  expect json.encode(kitchen.swap(4, 5)) == `[{"item":"4294967296","has_stand_in":true}]`
}
