// How the table's parts agree, and the lemmas that lead from there to its promises. A caller needs
// none of this.

part of variations

import ../src/interner { recipe_is_sound }
import ../src/menu { Groups }
import ../src/order { leads_to, same_set_same_list }
import ../src/recipe { Edit, is_ascending }
import ../src/row { length_of, row_capacity }
import ../src/slots { Slot, held_values_are_counted, no_slot, slot_of }
import ../src/transitions { Link, link_of }

// Each slot's count is the number of open items that hold it.
spec fn counts_agree(variations: Interner, items: Slots) -> Bool {
  (every number: u64 {
    if items.get(number) is some(slot) { slot < variations.records.size }
  })
    and every slot: Slot {
      items.count_of(slot)
        == if slot < variations.records.size { variations.records[slot].tally.waiting } else { 0 }
    }
}

// No stored recipe has a clash, and a short one's groups cover its modifiers.
spec fn keeps_to_menu(variations: Interner, menu: Menu) -> Bool {
  every n, record in variations.records {
    if variations.is_filed(n) { is_allowed(variations.order_at(n), record.groups, menu) }
  }
}

spec fn is_allowed(order: Order, groups: Groups, menu: Menu) -> Bool {
  order.has_no_clash(menu)
    and (order.modifiers.size > row_capacity or order.is_covered_by(groups, menu))
}

spec fn are_right(links: [Link], variations: Interner, menu: Menu) -> Bool {
  every link in links { is_right(link, variations, menu) }
}

// While the table has both its ends, it leads where its edit would.
spec fn is_right(link: Link, variations: Interner, menu: Menu) -> Bool {
  link.is_in_the_past(variations.records)
    and if variations.has(link.from) and variations.has(link.to) {
      leads_to(
        variations.order_at(slot_of(link.from)),
        link.change,
        variations.order_at(slot_of(link.to)),
        menu,
      )
    }
}

proof fn rules_outlast_counting(before: Interner, after: Interner, links: [Link], menu: Menu) {
  require keeps_to_menu(before, menu), are_right(links, before, menu)
  require after.is_valid(),
    after.has_no_new_recipe(before),
    after.records.size == before.records.size
  require every n, was in before.records {
    after.records[n].tally.generation >= was.tally.generation
  }

  claim after.keeps_the_numbers_of(before)
  claim keeps_to_menu(after, menu) and are_right(links, after, menu)
}

proof fn new_link_is_right(
  before: Interner,
  after: Interner,
  source: Slot,
  change: Edit,
  target: Slot,
  menu: Menu,
) {
  require before.is_filed(source), before.is_filed(target)
  require leads_to(before.order_at(source), change, before.order_at(target), menu)
  require after.is_valid(), after.has_no_new_recipe(before), after.keeps_the_numbers_of(before)
  require after.records[target].tally.is_kept()
  claim is_right(link_of(source, change, target, before.records), after, menu)
}

proof fn others_are_left(before: Table, after: Table, item: Item) {
  require after.variations.keeps_the_numbers_of(before.variations)
  require every number: u64 {
    number == u64(item) or after.items.get(number) == before.items.get(number)
  }

  require every n, was in before.variations.records {
    now = after.variations.records[n].tally
    was.tally.waiting == 0 or now.waiting == 0 or now.generation == was.tally.generation
  }

  claim after.leaves_the_others(before, item)
}

proof fn count_is_right(kitchen: Table, variation: Variation) {
  spec slot = variation_slot(variation)
  claim kitchen.waiting_for(variation)
    == if kitchen.variations.has(u64(variation)) {
      kitchen.variations.records[slot].tally.waiting
    } else {
      0
    }

  numbers_are_those_in_use(kitchen.items)
  prove every number: u64 {
    (kitchen.variation_of(Item(number)) == variation)
      == (kitchen.variations.has(u64(variation)) and kitchen.items.get(number) == slot)
  }
}

// Whether these are the lines of the shelved slots that come before a position on a shelf.
spec fn has_listed(kitchen: Table, totals: [Total], length: Int, position: Int) -> Bool {
  (every total in totals { kitchen.is_described_by(total) })
    and every n, record in kitchen.variations.records {
      is_earlier = length_of(record.row) < length
        or (length_of(record.row) == length and record.position < position)
      lines_for(n, totals)
        == Int(kitchen.variations.shelves.is_shelved(kitchen.variations.records, n) and is_earlier)
    }
}

spec fn lines_for(slot: Int, totals: [Total]) -> Int {
  totals.count(total => variation_slot(total.variation) == slot)
}

proof fn waiting_slots_are_waiting_variations(kitchen: Table, totals: [Total]) {
  require every total in totals { kitchen.is_described_by(total) }
  require every n, record in kitchen.variations.records {
    lines_for(n, totals) == Int(record.tally.waiting > 0)
  }

  claim every variation: Variation {
    totals.count(total => total.variation == variation) == Int(kitchen.waiting_for(variation) > 0)
  } by {
    count_is_right(kitchen, variation)
    prove every total in totals {
      (total.variation == variation)
        == (kitchen.variations.has(u64(variation))
          and variation_slot(total.variation) == variation_slot(variation))
    }
  }
}

proof fn one_variation_comes_from(kitchen: Table, entered: Order, dish: Dish, choices: [Modifier]) {
  require is_ascending(entered.modifiers), entered.comes_from(dish, choices, kitchen.menu)
  claim every variation: Variation {
    if kitchen.meaning_of(variation) is some(order)
        and order.comes_from(dish, choices, kitchen.menu) {
      order == entered
    }
  } by {
    recipe_is_sound(kitchen.variations, variation_slot(variation))
    same_set_same_list(
      kitchen.variations.order_at(variation_slot(variation)).modifiers,
      entered.modifiers,
    )
  }
}

// Each open item waits in its variation's line, and no other slot is in one.
spec fn queue_agrees(queue: Queue, items: Slots) -> Bool {
  every slot: Slot { queue.line_of(slot) == (items.held_at(slot) else no_slot) }
}

proof fn line_is_its_items(kitchen: Table, variation: Variation) {
  require kitchen.variations.has(u64(variation))

  spec line = variation_slot(variation)
  claim line != no_slot
  claim every item: Item {
    (kitchen.variation_of(item) == variation)
      == (kitchen.is_open(item) and kitchen.queue.line_of(item_slot(item)) == line)
  }

  claim every slot: Slot {
    if kitchen.queue.line_of(slot) == line {
      kitchen.items.held_at(slot) == line
        and kitchen.variation_of(kitchen.item_at(slot)) == variation
    }
  }
}

proof fn slots_in_line_are_items_in_line(
  kitchen: Table,
  variation: Variation,
  slots: [Slot],
  items: [Item],
) {
  require kitchen.variations.has(u64(variation)),
    kitchen.queue.starts_with(variation_slot(variation), slots)
  require items.size == slots.size,
    every i, item in items { kitchen.is_open(item) and item_slot(item) == slots[i] }

  claim every item: Item {
    if kitchen.is_open(item) { items.has(item) == slots.has(item_slot(item)) }
  }

  claim kitchen.are_first_in_line(items, variation)

  line_is_its_items(kitchen, variation)
}

// A list of a variation's items is as long as its count just when it leaves none out.
proof fn listed_items_are_counted(kitchen: Table, variation: Variation, items: [Item]) {
  require kitchen.are_first_in_line(items, variation)

  claim items.size <= kitchen.waiting_for(variation)
  claim (items.size == kitchen.waiting_for(variation)) == every item: Item {
    if kitchen.variation_of(item) == variation { items.has(item) }
  }

  claim every item: Item { items.count_of(item) == Int(items.has(item)) }

  spec waiting = kitchen.open_items().filter(item => kitchen.variation_of(item) == variation)
  prove every item: Item {
    waiting.count_of(item) == Int(kitchen.variation_of(item) == variation)
  } by {
    open_items_has_each_once(kitchen, item)
  }

  a_part_is_no_longer(items, waiting)
}

// This is kept apart from Table, whose claims make the search too long for a caller's release.
proof fn a_part_is_no_longer(part: [Item], whole: [Item]) {
  require part.all_distinct(item => item), every item in part { whole.has(item) }
  require every item: Item { whole.count_of(item) <= 1 }

  claim part.size <= whole.size
  claim (part.size == whole.size) == every item in whole { part.has(item) }

  pigeonhole(part, item => item, whole)
  if every item in whole { part.has(item) } { pigeonhole(whole, item => item, part) }
}

spec fn has_each_line_once(kitchen: Table, lines: [Line]) -> Bool {
  (every line in lines {
    kitchen.is_described_by(line.total)
      and kitchen.is_first_in_line(line.oldest, line.total.variation)
  })
    and every variation: Variation {
      lines.count(line => line.total.variation == variation)
        == Int(kitchen.waiting_for(variation) > 0)
    }
}

proof fn sorted_lines_pass_nobody_over(kitchen: Table, lines: [Line], shown: Int) {
  require has_each_line_once(kitchen, lines), 0 <= shown <= lines.size
  require every j in 0..lines.size {
    every i in 0..j { not kitchen.is_older(lines[j].oldest, lines[i].oldest) }
  }

  claim every j in 0..lines.size {
    every i in 0..j { kitchen.is_older(lines[i].oldest, lines[j].oldest) }
  }

  claim every item: Item {
    if kitchen.variation_of(item) is some(variation) {
      (any line in lines[..shown] { line.total.variation == variation })
        or (shown < lines.size
          and every line in lines[..shown] { kitchen.is_older(line.oldest, item) })
    }
  }

  prove every j in 0..lines.size {
    every i in 0..j { kitchen.is_older(lines[i].oldest, lines[j].oldest) }
  } by {
    // No variation has two lines, so these are two different items.
    spec variation = lines[i].total.variation
    count_join(lines[..j], lines[j..], line => line.total.variation == variation)
    no_two_items_are_the_same_age(kitchen, lines[i].oldest, lines[j].oldest)
  }

  prove every item: Item {
    if kitchen.variation_of(item) is some(variation) {
      any line in lines { line.total.variation == variation }
    }
  } by {
    no_open_item_is_lost(kitchen, item)
  }
}

proof fn sorted_items_are_oldest_first(kitchen: Table, items: [Item]) {
  require every item in items { kitchen.is_open(item) and items.count_of(item) == 1 }
  require every j in 0..items.size {
    every i in 0..j { not kitchen.is_older(items[j], items[i]) }
  }

  claim kitchen.are_oldest_first(items)

  prove every j in 0..items.size {
    every i in 0..j { kitchen.is_older(items[i], items[j]) }
  } by {
    no_two_items_are_the_same_age(kitchen, items[i], items[j])
  }
}
