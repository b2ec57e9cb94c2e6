// Reads the screen in a form that a test can write out.

import variations { Dish, Item, Modifier, Table }

// A line's count, dish, modifiers and oldest item.
pub type Seen = (Int, Dish, List<Modifier>, Item)

pub fn shown(kitchen: Table, limit: Size = 99) -> List<Seen> {
  kitchen.screen(limit).map(line => {
    (Int(line.total.waiting), line.total.dish, line.total.modifiers.list(), line.oldest)
  })
}
