// Reads a table in forms that a test can write out.

import variations { Dish, Item, Modifier, Table, Total, Variation }

// A line's count, dish, modifiers and oldest item.
pub type Seen = (Int, Dish, List<Modifier>, Item)

pub fn shown(kitchen: Table, limit: Size = 99) -> List<Seen> {
  kitchen.screen(limit).map(line => {
    (Int(line.total.waiting), line.total.dish, line.total.modifiers.list(), line.oldest)
  })
}

pub fn total_for(kitchen: Table, item: Item) -> Total {
  variation = kitchen.variation_of(item) else panic("the item is open")
  kitchen.total(variation) else panic("an open item's variation is in the table")
}

// A reclaimed variation's slot goes to a new one, whose number has the same low half.
pub fn variation_slot(variation: Variation) -> u32 { u32.wrap(u64(variation)) }
