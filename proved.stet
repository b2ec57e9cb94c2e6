// Rules about several calls, each proved of a function that makes them as any caller would. Nothing
// imports this file.

import json
import ./src/order { survives }
import ./variations { Dish, Item, Menu, Modifier, Table, Variation, one_number_for_each_order }

// The same choices give the same variation in any order, whether they're passed to `open` or made
// one at a time, as long as none replaces another.
pub fn enter_both_ways(
  edit kitchen: Table,
  dish: Dish,
  choices: [Modifier],
  reordered: [Modifier],
) -> Bool {
  spec menu = (old kitchen).declared()
  claim succeeds
  claim if (every modifier: Modifier { choices.has(modifier) == reordered.has(modifier) })
      and are_compatible(choices, menu) {
    succeeds and result
  }

  at_once = kitchen.open(dish, choices)
  one_by_one = kitchen.open(dish)
  for done, modifier in reordered {
    invariant kitchen.order_for(at_once) is some(order) and order.comes_from(dish, choices, menu)
    invariant kitchen.order_for(one_by_one) is some(order)
      and order.comes_from(dish, reordered[..done], menu)

    kitchen.choose(one_by_one, modifier)
  }

  proof {
    compatible_choices_survive(choices, menu)
    compatible_choices_survive(reordered, menu)
    prove if (every modifier: Modifier { choices.has(modifier) == reordered.has(modifier) })
        and are_compatible(choices, menu) {
      are_compatible(reordered, menu)
    }
  }

  proof if kitchen.variation_of(at_once) is some(a)
      and kitchen.variation_of(one_by_one) is some(b) {
    one_number_for_each_order(kitchen, a, b)
  }

  kitchen.variation_of(at_once) == kitchen.variation_of(one_by_one)
}

// A number is read back from its own JSON, and from a JSON string of its digits.
pub proof fn numbers_come_back_from_json(item: Item, variation: Variation) {
  claim json.try_decode<Item>(json.encode(item)) == item
  claim json.try_decode<Item>(json.encode("{u64(item)}")) == item
  claim json.try_decode<Variation>(json.encode(variation)) == variation
  claim json.try_decode<Variation>(json.encode("{u64(variation)}")) == variation
}

spec fn are_compatible(choices: [Modifier], menu: Menu) -> Bool {
  every a in choices {
    every b in choices { not menu.clash(a, b) }
  }
}

proof fn compatible_choices_survive(choices: [Modifier], menu: Menu) {
  claim if are_compatible(choices, menu) {
    every modifier: Modifier { survives(modifier, choices, menu) == choices.has(modifier) }
  }

  if not choices.is_empty() {
    compatible_choices_survive(choices[..choices.size - 1], menu)
  }
}
