// The dishes and modifiers that every test orders from.

import variations { Dish, Menu, Modifier }

pub const burger = Dish(1)
pub const steak = Dish(2)
pub const fries = Dish(3)

// A line shows its modifiers in this order.
pub const no_onion = Modifier(1)
pub const extra_onion = Modifier(2)
pub const extra_cheese = Modifier(3)
pub const no_cheese = Modifier(4)
pub const vegan = Modifier(5)
pub const cheddar = Modifier(6)
pub const swiss = Modifier(7)
pub const bacon = Modifier(8)

// Bacon and extra cheese are both incompatible with vegan, but not with each other.
pub fn diner_menu() -> Menu {
  var menu = Menu.new()
  menu.declare_incompatible([no_onion, extra_onion])
  menu.declare_incompatible([extra_cheese, no_cheese])
  menu.declare_incompatible([vegan, extra_cheese])
  menu.declare_incompatible([vegan, bacon])
  menu
}
