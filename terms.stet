// The terms that the table's claims are written in. Your own claims can use them too. None of this
// is compiled, so each is as plain as it can be, and stays apart from the code that it checks.

part of variations

import ./src/order { swaps_to }
import ./src/slots { generation_of }

// What a table holds.

// The menu that the table was made with.
pub spec fn Table.declared(self) -> Menu { @menu }

pub spec fn Table.spare_limit(self) -> Int { @variations.spare_limit() }

// The dish and modifiers that a number stands for, if the table has it.
pub spec fn Table.meaning_of(self, variation: Variation) -> Order? {
  if @variations.has(u64(variation)) {
    @variations.order_at(variation_slot(variation))
  } else {
    none
  }
}

pub spec fn Table.order_for(self, item: Item) -> Order? { @meaning_of(try @variation_of(item)) }

// Whether an item is open, and has this modifier.
pub spec fn Table.has_modifier(self, item: Item, modifier: Modifier) -> Bool {
  @order_for(item) is some(order) and order.modifiers.has(modifier)
}

// Each open item, once.
pub spec fn Table.open_items(self) -> [Item] { @items.numbers().map(number => Item(number)) }

pub spec fn Table.waiting_for(self, variation: Variation) -> Int {
  opaque
  @open_items().count(item => @variation_of(item) == variation)
}

// Whether a line has its variation's dish and modifiers, and counts just the open items that have
// it.
pub spec fn Table.is_described_by(self, total: Total) -> Bool {
  @meaning_of(total.variation) == Order { dish: total.dish, modifiers: total.modifiers }
    and total.waiting == @waiting_for(total.variation)
}

// Whether an item's number has been used up, so that it can't be given out again.
pub spec fn Table.was_closed(self, item: Item) -> Bool { @items.has_expired(u64(item)) }

// Whether a variation's number has been used up.
pub spec fn Table.was_reclaimed(self, variation: Variation) -> Bool {
  @variations.records.get(variation_slot(variation)) is some(record)
    and generation_of(u64(variation)) < record.tally.generation
}

// Who's ahead of whom.

// Whether one open item was opened before another. `open` claims that a new item is the youngest,
// and Table claims that no call changes the order.
pub spec fn Table.is_older(self, a: Item, b: Item) -> Bool { @turn_of(a) < @turn_of(b) }

pub spec fn Table.turn_of(self, item: Item) -> Int { @queue.turn_of(item_slot(item)) }

// Whether each of these is older than all that come after it, so none is there twice.
pub spec fn Table.are_oldest_first(self, items: [Item]) -> Bool {
  every j in 0..items.size {
    every i in 0..j { @is_older(items[i], items[j]) }
  }
}

// Whether an item has this variation, and is older than every other that has it.
pub spec fn Table.is_first_in_line(self, item: Item, variation: Variation) -> Bool {
  @variation_of(item) == variation and every other: Item {
    if @variation_of(other) == variation and other != item { @is_older(item, other) }
  }
}

// Whether these items have this variation, oldest first, and nobody who has it was passed over.
pub spec fn Table.are_first_in_line(self, items: [Item], variation: Variation) -> Bool {
  (every item in items { @variation_of(item) == variation })
    and @are_oldest_first(items)
    and every other: Item {
      if @variation_of(other) == variation and not items.has(other) {
        every item in items { @is_older(item, other) }
      }
    }
}

// What no call changes. From here on, `before` is the table as the call found it.

// Table claims this of every call, and the helpers and loops that a call is made of claim it too.
pub spec fn Table.follows_from(self, before: Table) -> Bool {
  @keeps_the_closed_items_of(before)
    and @keeps_the_turns_of(before)
    and @keeps_the_meanings_of(before)
    and @keeps_the_settings_of(before)
}

// A closed item stays closed.
pub spec fn Table.keeps_the_closed_items_of(self, before: Table) -> Bool {
  every item: Item {
    if before.was_closed(item) { @was_closed(item) }
  }
}

// An item keeps its turn for as long as it's open.
pub spec fn Table.keeps_the_turns_of(self, before: Table) -> Bool {
  every item: Item {
    if before.is_open(item) { @turn_of(item) == before.turn_of(item) }
  }
}

// A variation's number keeps its meaning until it's reclaimed, and then it stays reclaimed.
pub spec fn Table.keeps_the_meanings_of(self, before: Table) -> Bool {
  every variation: Variation {
    meaning = before.meaning_of(variation)
    (meaning is none or @meaning_of(variation) == meaning or @was_reclaimed(variation))
      and (not before.was_reclaimed(variation) or @was_reclaimed(variation))
  }
}

// A table keeps the menu and the limits that it was made with.
pub spec fn Table.keeps_the_settings_of(self, before: Table) -> Bool {
  identical(@declared(), before.declared())
    and @spare_limit() == before.spare_limit()
    and @transitions.limit == before.transitions.limit
}

// What one call does, and what it leaves alone.

// Whether an item is as open as it was, with the same variation, dish and modifiers.
pub spec fn Table.leaves_as_it_was(self, before: Table, item: Item) -> Bool {
  @variation_of(item) == before.variation_of(item) and @order_for(item) == before.order_for(item)
}

pub spec fn Table.leaves_the_others(self, before: Table, item: Item) -> Bool {
  every other: Item { other == item or @leaves_as_it_was(before, other) }
}

// Whether an item now has this variation. If the table already had a number for the item's new
// order, it's that one.
pub spec fn Table.has_moved(self, before: Table, item: Item, variation: Variation) -> Bool {
  @variation_of(item) == variation and every other: Variation {
    if before.meaning_of(other) == @order_for(item) { other == variation }
  }
}

// Whether these items are closed, and each other is as it was.
pub spec fn Table.has_closed_just(self, before: Table, items: [Item]) -> Bool {
  every item: Item {
    if items.has(item) { @was_closed(item) } else { @leaves_as_it_was(before, item) }
  }
}

pub spec fn Table.has_swapped(
  self,
  before: Table,
  item: Item,
  gone: Modifier,
  stand_in: Modifier,
) -> Bool {
  before.order_for(item) is some(was)
    and @order_for(item) is some(now)
    and swaps_to(was, gone, stand_in, now, before.declared())
}

// Whether these items have had a swap, and each other is as it was.
pub spec fn Table.has_swapped_just(
  self,
  before: Table,
  items: [Item],
  gone: Modifier,
  stand_in: Modifier,
) -> Bool {
  every item: Item {
    if items.has(item) {
      @has_swapped(before, item, gone, stand_in)
    } else {
      @leaves_as_it_was(before, item)
    }
  }
}

// The items that a swap's answer lists, in its order.
pub spec fn items_in(answer: [Swapped]) -> [Item] { answer.map(swapped => swapped.item) }

// Whether a swap's answer says that an item has the stand-in exactly when it does.
pub spec fn Table.tells_who_has(self, answer: [Swapped], stand_in: Modifier) -> Bool {
  every swapped in answer {
    swapped.has_stand_in == @has_modifier(swapped.item, stand_in)
  }
}
