// Reads the table, and goes between the numbers that callers have and the slots that its parts use.

part of variations

import ../interner { recipe_is_sound, slots_are_sound }
import ../row { dish_of, too_long }
import ../shelves { shelf_is_exact }
import ../slots { Slot, held_values_are_counted, slot_of }

// Items and variations each have their own series of slots.
fn item_slot(item: Item) -> Slot { slot_of(u64(item)) }
fn variation_slot(variation: Variation) -> Slot { slot_of(u64(variation)) }

// Returns none if the item isn't open.
fn Table.variation_slot_for(self, item: Item) -> Slot? {
  claim result == @items.get(u64(item))
  claim if result is some(slot) {
    @variations.is_filed(slot) and @variations.records[slot].tally.waiting > 0
  }

  proof held_values_are_counted(@items, u64(item))
  if @is_open(item) { @items.at(item_slot(item)) } else { none }
}

fn Table.item_at(self, slot: Slot) -> Item { Item(@items.number_at(slot)) }

fn Table.variation_at(self, slot: Slot) -> Variation {
  proved require slot < @variations.records.size

  claim never panics

  Variation(@variations.number_at(slot))
}

fn Table.total_at(self, slot: Slot) -> Total {
  proved require slot < @variations.records.size and @variations.records[slot].tally.is_kept()

  claim result.variation == @variation_at(slot) and @is_described_by(result)

  @total_with(slot, @variations.modifiers_at(slot))
}

inline fn Table.total_with(self, slot: Slot, modifiers: [Modifier]) -> Total {
  proved require slot < @variations.records.size and @variations.records[slot].tally.is_kept()
  proved require modifiers == @variations.order_at(slot).modifiers

  claim result.variation == @variation_at(slot) and @is_described_by(result)

  proof {
    recipe_is_sound(@variations, slot)
    count_is_right(self, @variation_at(slot))
  }

  record = @variations.records[slot]
  Total {
    variation: @variation_at(slot),
    dish: dish_of(record.row),
    modifiers,
    waiting: record.tally.waiting,
  }
}

// Returns the total of each slot that has open items. All the rows on one shelf are the same
// length.
inline fn Table.read_shelves(self) -> List<Total> {
  claim every total in result { @is_described_by(total) }
  claim every n, record in @variations.records {
    lines_for(n, result) == Int(record.tally.waiting > 0)
  }

  var totals = List<Total>()
  totals.reserve(@variations.in_use())
  proof slots_are_sound(@variations)
  for size in 0..too_long {
    invariant has_listed(self, totals, size, 0)

    proof shelf_is_exact(@variations.shelves, @variations.records, size)
    for position, slot in @variations.shelves.shelved(size) {
      invariant has_listed(self, totals, size, position)

      proof recipe_is_sound(@variations, slot)
      totals.push(@total_with(slot, @variations.records[slot].row[..size]))
    }
  }

  proof shelf_is_exact(@variations.shelves, @variations.records, too_long)
  for position, slot in @variations.shelves.shelved(too_long) {
    invariant has_listed(self, totals, too_long, position)

    totals.push(@total_at(slot))
  }

  prove has_listed(self, totals, too_long + 1, 0)
  if @variations.shelves.unshelved(@variations.records) is some(slot) {
    totals.push(@total_at(slot))
  }

  totals
}

fn Table.oldest_of(self, variation: Variation) -> Item {
  proved require @waiting_for(variation) > 0

  claim @is_first_in_line(result, variation)

  proof count_is_right(self, variation)
  proof line_is_its_items(self, variation)
  @item_at(@queue.oldest(variation_slot(variation)))
}

// Returns the open items that have a modifier, oldest first.
fn Table.items_with(self, modifier: Modifier) -> List<Item> {
  claim every item: Item { result.has(item) == @has_modifier(item, modifier) }
  claim @are_oldest_first(result)

  totals = @totals()
  var items = List<Item>()
  for done, total in totals {
    invariant every item: Item {
      items.count_of(item)
        == if @has_modifier(item, modifier) {
          totals[..done].count(line => @variation_of(item) == line.variation)
        } else {
          0
        }
    }

    if total.modifiers.has(modifier) { items.append(@items_of(total.variation)) }
  }

  prove every item: Item { items.count_of(item) == Int(@has_modifier(item, modifier)) } by {
    no_open_item_is_lost(self, item)
  }

  items.sort_by_int(item => @queue.read_turn(item_slot(item)))
  prove every item: Item { items.count_of(item) == Int(@has_modifier(item, modifier)) }
  proof sorted_items_are_oldest_first(self, items)
  items
}
