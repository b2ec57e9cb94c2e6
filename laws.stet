// What's true of every table, whatever calls it has had.

part of variations

import ./src/interner { recipe_is_sound }
import ./src/order { same_set_same_list }
import ./src/queue { no_turn_is_shared }
import ./src/recipe { is_ascending }
import ./src/slots { held_values_are_counted }

// Two numbers that the table has are the same just when their dish and modifiers are.
pub proof fn one_number_for_each_order(kitchen: Table, a: Variation, b: Variation) {
  claim if kitchen.meaning_of(a) is some(first) and kitchen.meaning_of(b) is some(second) {
    (a == b)
      == (first.dish == second.dish and every modifier: Modifier {
        first.modifiers.has(modifier) == second.modifiers.has(modifier)
      })
  }

  if kitchen.meaning_of(a) is some(first) and kitchen.meaning_of(b) is some(second) {
    recipe_is_sound(kitchen.variations, variation_slot(a))
    recipe_is_sound(kitchen.variations, variation_slot(b))
    if every modifier: Modifier {
      first.modifiers.has(modifier) == second.modifiers.has(modifier)
    } {
      same_set_same_list(first.modifiers, second.modifiers)
    }
  }
}

// No cook is asked for two modifiers that clash, or for the same one twice.
pub proof fn no_variation_has_a_clash(kitchen: Table, variation: Variation) {
  claim if kitchen.meaning_of(variation) is some(order) {
    is_ascending(order.modifiers) and every a in order.modifiers {
      every b in order.modifiers { not kitchen.declared().clash(a, b) }
    }
  } by {
    recipe_is_sound(kitchen.variations, variation_slot(variation))
  }
}

// The waiting counts are taken over this list, so no item is left out or counted twice.
pub proof fn open_items_has_each_once(kitchen: Table, item: Item) {
  claim kitchen.open_items().count(other => other == item) == Int(kitchen.is_open(item))

  numbers_are_those_in_use(kitchen.items)
}

// An open item's variation is in the table, and counts as waiting, so it has a line in the totals.
pub proof fn no_open_item_is_lost(kitchen: Table, item: Item) {
  claim if kitchen.variation_of(item) is some(variation) {
    kitchen.waiting_for(variation) > 0 and not kitchen.was_reclaimed(variation)
  }

  if kitchen.variation_of(item) is some(variation) { count_is_right(kitchen, variation) }
}

// Of any two open items, one is the older, so there's only one right order to list them in.
pub proof fn no_two_items_are_the_same_age(kitchen: Table, a: Item, b: Item) {
  claim if kitchen.is_open(a) and kitchen.is_open(b) and a != b {
    kitchen.is_older(a, b) or kitchen.is_older(b, a)
  }

  held_values_are_counted(kitchen.items, u64(a))
  no_turn_is_shared(kitchen.queue, item_slot(a), item_slot(b))
}

pub proof fn a_reclaimed_number_means_nothing(kitchen: Table, variation: Variation) {
  claim if kitchen.was_reclaimed(variation) { kitchen.meaning_of(variation) is none }
}

// However these spares are picked, there are no more of them than the option allows.
pub proof fn spares_are_limited(kitchen: Table, spares: [Variation]) {
  require spares.all_distinct(spare => spare)
  require every spare in spares {
    kitchen.meaning_of(spare) is not none and kitchen.waiting_for(spare) == 0
  }

  claim spares.size <= kitchen.spare_limit()

  spec slots = kitchen.variations.spare_slots()
  prove every spare in spares { slots.has(variation_slot(spare)) } by {
    count_is_right(kitchen, spare)
  }

  pigeonhole(spares, spare => variation_slot(spare), slots)
}
