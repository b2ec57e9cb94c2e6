// What an item is, and what each edit should make of it, for the other modules' claims to use. None
// of this is compiled.

import ./menu { Dish, Groups, Menu, Modifier }
import ./recipe { Edit, dish_term, is_ascending, modifier_term }

// A dish and its modifiers, however they're stored.
pub spec data Order { dish: Dish, modifiers: [Modifier] }

// Whether making an edit on one order gives the other.
pub spec fn leads_to(before: Order, change: Edit, after: Order, menu: Menu) -> Bool {
  opaque
  after.dish == before.dish and match change {
    :choose(chosen) => every modifier: Modifier {
      after.modifiers.has(modifier)
        == (modifier == chosen
          or (before.modifiers.has(modifier) and not menu.clash(chosen, modifier)))
    }
    :remove(removed) => every modifier: Modifier {
      after.modifiers.has(modifier) == (modifier != removed and before.modifiers.has(modifier))
    }
  }
}

// Whether a swap turns one order into the other. The stand-in is left out if it would clash.
pub spec fn swaps_to(
  before: Order,
  gone: Modifier,
  stand_in: Modifier,
  after: Order,
  menu: Menu,
) -> Bool {
  opaque
  fits = every other in before.modifiers { other == gone or not menu.clash(stand_in, other) }
  after.dish == before.dish and every modifier: Modifier {
    after.modifiers.has(modifier)
      == ((modifier == stand_in and fits) or (modifier != gone and before.modifiers.has(modifier)))
  }
}

// Whether making these choices in turn, on the plain dish, gives this order.
pub spec fn Order.comes_from(self, dish: Dish, choices: [Modifier], menu: Menu) -> Bool {
  opaque
  @dish == dish and every modifier: Modifier {
    @modifiers.has(modifier) == survives(modifier, choices, menu)
  }
}

// Whether a modifier was chosen, and no later choice replaced it.
pub spec fn survives(modifier: Modifier, choices: [Modifier], menu: Menu) -> Bool {
  last = choices.last() else return false
  modifier == last
    or (survives(modifier, choices[..choices.size - 1], menu) and not menu.clash(last, modifier))
}

pub spec fn Order.has_no_clash(self, menu: Menu) -> Bool {
  opaque
  every a in @modifiers {
    every b in @modifiers { not menu.clash(a, b) }
  }
}

// Whether these groups include those of all its modifiers.
pub spec fn Order.is_covered_by(self, groups: Groups, menu: Menu) -> Bool {
  every modifier in @modifiers { menu.covers(groups, modifier) }
}

pub spec fn Order.hash(self) -> Int { (dish_term(@dish) + terms(@modifiers)) % (1 << 32) }

pub spec fn terms(modifiers: [Modifier]) -> Int {
  claim result >= 0

  modifiers.sum(modifier => modifier_term(modifier))
}

pub proof fn edits_make_no_clash(before: Order, change: Edit, after: Order, menu: Menu) {
  require before.has_no_clash(menu), leads_to(before, change, after, menu)
  claim after.has_no_clash(menu)
}

pub proof fn swaps_make_no_clash(
  before: Order,
  gone: Modifier,
  stand_in: Modifier,
  after: Order,
  menu: Menu,
) {
  require before.has_no_clash(menu), swaps_to(before, gone, stand_in, after, menu)
  claim after.has_no_clash(menu)
}

pub proof fn choices_make_no_clash(order: Order, dish: Dish, choices: [Modifier], menu: Menu) {
  require order.comes_from(dish, choices, menu)
  claim order.has_no_clash(menu)

  prove every a in order.modifiers {
    every b in order.modifiers { not menu.clash(a, b) }
  } by {
    survivors_never_clash(a, b, choices, menu)
  }
}

proof fn survivors_never_clash(a: Modifier, b: Modifier, choices: [Modifier], menu: Menu) {
  claim if survives(a, choices, menu) and survives(b, choices, menu) { not menu.clash(a, b) }

  if not choices.is_empty() {
    survivors_never_clash(a, b, choices[..choices.size - 1], menu)
  }
}

// A set of modifiers has only one sorted form.
pub proof fn same_set_same_list(a: [Modifier], b: [Modifier]) {
  require is_ascending(a), is_ascending(b)
  require every modifier: Modifier { a.has(modifier) == b.has(modifier) }
  claim a == b
}

pub proof fn one_more_term(fewer: [Modifier], added: Modifier, more: [Modifier]) {
  require is_ascending(fewer), is_ascending(more), not fewer.has(added)
  require every modifier: Modifier {
    more.has(modifier) == (modifier == added or fewer.has(modifier))
  }

  claim terms(more) == terms(fewer) + modifier_term(added)

  if more.find(added) is some(at) { same_set_same_list(fewer, more.without(at)) }
}
