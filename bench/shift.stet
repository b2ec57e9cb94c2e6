// Makes up a busy kitchen's shift: a menu, and the orders that come in. The benchmark times it, and
// the tests run it beside the model.

import random
import variations { Dish, Menu, Modifier }

const dish_count = 120
const modifier_count = 300
const group_count = 60
const usual_count = 12

const calm_backlog = 300
const rush_backlog = 3000

// How often an item has each number of modifiers. The mean is two.
const size_weights: List<F64> = [17.0, 25.0, 25.0, 17.0, 9.0, 5.0, 2.0]

// An order's edits are the `size` of the shift's that begin at `start`.
pub data Order {
  dish: Dish,
  start: u32,
  size: u8,
  is_whole: Bool,  // Whether its choices are all passed to `open`. Then none is a removal.
  served: u8,      // How many items are closed after it's entered.
  skipped: u8,     // How many older items those are served ahead of.
}

pub data Shift {
  groups: List<List<Modifier>>,
  orders: List<Order> = [],
  modifiers: List<Modifier> = [],
  is_removal: List<Bool> = [],
}

// The shift has one rush. It begins with nothing open, and ends with `calm_backlog` items.
// `extra` choices are added to every item, and the modifiers' numbers are `spacing` apart. With
// `clashing`, each dish's first few usual modifiers are one whole group, as a steak's would be.
pub fn Shift.new(
  order_count: Int,
  extra: Int = 0,
  spacing: Int = 1,
  clashing: Bool = false,
) -> Shift {
  var rng = random.new(1)
  all = List.filled_by(modifier_count, n => Modifier(n * spacing))
  var shift = Shift { groups: List.filled_by(group_count, _ => rng.sample(all, rng.between(2, 5))) }

  var ranked = copy all
  rng.shuffle(edit ranked)
  usual = List.filled_by(dish_count, dish => {
    popular = pick_popular(edit rng, ranked, usual_count)
    if clashing {
      (shift.groups[dish % group_count] + popular)[..usual_count].list()
    } else {
      popular
    }
  })

  dish_weights = popularity(dish_count)

  var backlog = 0
  for n in 0..order_count {
    dish = pick(edit rng, dish_weights)
    var choices = pick_popular(edit rng, usual[dish], pick(edit rng, size_weights))
    choices.extend(rng.sample(all, extra))

    // An unusual one needs an item with a modifier to replace, and 83% have one.
    if not choices.is_empty() and rng.chance(0.05 / 0.83) { choices[0] = all[rng.below(all.size)] }

    rng.shuffle(edit choices)
    start = shift.modifiers.size
    is_whole = rng.chance(0.5)
    for i, modifier in choices {
      shift.add_edit(modifier, false)
      if not is_whole and rng.chance(1.0 / 9.0) { shift.add_edit(choices[rng.below(i + 1)], true) }
    }

    served = (backlog + 1 - backlog_at(n - order_count / 2)).clamp(0, 2)
    backlog += 1 - served
    shift.orders.push(Order {
      dish: Dish(dish),
      start: u32(start),
      size: u8(shift.modifiers.size - start),
      is_whole,
      served: u8(served),
      skipped: u8(rng.below(16)),
    })
  }

  shift
}

pub fn Shift.menu(self) -> Menu {
  var menu = Menu.new()
  for group in @groups { menu.declare_incompatible(group) }
  menu
}

fn Shift.add_edit(edit self, modifier: Modifier, is_removal: Bool) {
  @modifiers.push(modifier)
  @is_removal.push(is_removal)
}

fn backlog_at(orders_from_peak: Int) -> Int {
  max(calm_backlog, rush_backlog - orders_from_peak.abs() / 2)
}

// Zipf's law: the second is half as popular as the first, the third a third, and so on.
fn popularity(count: Int) -> List<F64> { List.filled_by(count, n => 1.0 / F64(n + 1)) }

fn pick(edit rng: random.Rng, weights: [F64]) -> Int {
  rng.weighted(weights) else panic("some weight is positive")
}

fn pick_popular(edit rng: random.Rng, ranked: [Modifier], count: Int) -> List<Modifier> {
  var weights = popularity(ranked.size)
  List.filled_by(count, _ => {
    at = pick(edit rng, weights)
    weights[at] = 0.0
    ranked[at]
  })
}
