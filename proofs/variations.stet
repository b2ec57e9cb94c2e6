part of variations

// Each slot's count is the number of open items that hold it.
spec fn counts_agree(variations: Interner, items: Slots) -> Bool {
  (every number: u64 {
    if items.get(number) is some(slot) { slot < variations.records.size }
  })
    and every slot: Slot {
      items.count_of(slot)
        == if slot < variations.records.size { variations.records[slot].tally.waiting } else { 0 }
    }
}

// No stored recipe has a clash, and a short one's groups cover its modifiers.
spec fn keeps_to_menu(variations: Interner, menu: Menu) -> Bool {
  every n, record in variations.records {
    if variations.is_filed(n) { is_allowed(variations.order_at(n), record.groups, menu) }
  }
}

spec fn is_allowed(order: Order, groups: Groups, menu: Menu) -> Bool {
  order.has_no_clash(menu)
    and (order.modifiers.size > row_capacity or order.is_covered_by(groups, menu))
}

spec fn are_right(links: [Link], variations: Interner, menu: Menu) -> Bool {
  every link in links { is_right(link, variations, menu) }
}

// While the table has both its ends, it leads where its edit would.
spec fn is_right(link: Link, variations: Interner, menu: Menu) -> Bool {
  link.is_in_the_past(variations.records)
    and if variations.has(link.from) and variations.has(link.to) {
      leads_to(
        variations.order_at(slot_of(link.from)),
        link.change,
        variations.order_at(slot_of(link.to)),
        menu,
      )
    }
}

proof fn links_stay_right(links: [Link], before: Interner, after: Interner, menu: Menu) {
  require are_right(links, before, menu), after.keeps_the_numbers_of(before)
  claim are_right(links, after, menu)
}

proof fn rules_outlast_storing(
  before: Table,
  after: Interner,
  slot: Slot,
  order: Order,
  groups: Groups,
) {
  require after.is_valid(), after.has_interned(before.variations, slot, order, groups)
  require is_allowed(order, groups, before.menu)
  claim after.has_only_stored(before.variations, slot)
  claim counts_agree(after, before.items) and keeps_to_menu(after, before.menu)
  claim are_right(before.transitions.links, after, before.menu)

  links_stay_right(before.transitions.links, before.variations, after, before.menu)
}

proof fn rules_outlast_counting(before: Interner, after: Interner, links: [Link], menu: Menu) {
  require keeps_to_menu(before, menu), are_right(links, before, menu)
  require after.is_valid(),
    after.has_no_new_recipe(before),
    after.records.size == before.records.size
  require every n, was in before.records {
    after.records[n].tally.generation >= was.tally.generation
  }

  claim after.keeps_the_numbers_of(before)
  claim keeps_to_menu(after, menu) and are_right(links, after, menu)

  links_stay_right(links, before, after, menu)
}

proof fn new_link_is_right(
  before: Interner,
  after: Interner,
  source: Slot,
  change: Edit,
  target: Slot,
  menu: Menu,
) {
  require before.is_filed(source), before.is_filed(target)
  require leads_to(before.order_at(source), change, before.order_at(target), menu)
  require after.is_valid(), after.has_no_new_recipe(before), after.keeps_the_numbers_of(before)
  require after.records[target].tally.is_kept()
  claim is_right(link_of(source, change, target, before.records), after, menu)
}

proof fn others_are_left(before: Table, after: Table, item: Item) {
  require after.variations.keeps_the_numbers_of(before.variations)
  require every number: u64 {
    number == u64(item) or after.items.get(number) == before.items.get(number)
  }

  require every n, was in before.variations.records {
    now = after.variations.records[n].tally
    was.tally.waiting == 0 or now.waiting == 0 or now.generation == was.tally.generation
  }

  claim after.leaves_the_others(before, item)

  slots_are_sound(before.variations)
  prove every other: Item {
    other == item
      or (after.variation_of(other) == before.variation_of(other)
        and after.order_for(other) == before.order_for(other))
  } by {
    held_values_are_counted(before.items, u64(other))
    held_values_are_counted(after.items, u64(other))
  }
}
