// Runs the built package until its numbers are too large for a browser, and sends one as JSON.

import json
import variations { Item, Menu, Table }
import /test/helpers/checks { check }
import /test/helpers/diner { burger, steak }

// The steak's number is the first that a browser would round, and it would round to the burger's.
fn main() {
  var kitchen = Table.new(Menu.new())
  for _ in 0..1_048_576 {
    (a, b) = (kitchen.open(burger), kitchen.open(steak))
    kitchen.close(b)
    kitchen.close(a)
  }

  (a, b) = (kitchen.open(burger), kitchen.open(steak))
  sent = json.encode(b)
  check("{b}" == "9007203549708289", "the steak's number prints as plain digits")
  check(sent == `"9007203549708289"`, "its JSON is a string")
  kitchen.close(json.decode<Item>(sent))
  check(kitchen.is_open(a) and not kitchen.is_open(b), "just the steak is closed")
}
