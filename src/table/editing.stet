// Moves open items from one variation to another, for an edit or a swap.

part of variations

inline fn Table.apply(edit self, item: Item, change: Edit) -> Variation {
  claim fails == not (old self).is_open(item)
  claim if fails { identical(self, old self) }
  claim if succeeds { @has_moved(old self, item, result) }
  claim if (old self).order_for(item) is some(was) {
    @order_for(item) is some(now) and leads_to(was, change, now, @menu)
  }

  claim @leaves_the_others(old self, item) and @follows_from(old self)

  source = @variation_slot_for(item) else fail NotOpen { item }
  proof {
    held_values_are_counted(@items, u64(item))
    slots_are_sound(@variations)
  }

  target = @transitions.recall(source, change, @variations.records) else {
    worked_out = @intern_edit(source, change)
    @transitions.remember(source, change, worked_out, @variations.records)
    worked_out
  }

  spec ready = @variations

  // Whether it was remembered or worked out, the target is where the edit leads.
  prove ready.is_filed(target)
    and leads_to(ready.order_at(source), change, ready.order_at(target), @menu)
  variation = move(edit @items, edit @queue, edit @variations, item, source, target)
  proof rules_outlast_counting(ready, @variations, old @transitions.links, @menu)
  proof new_link_is_right(ready, @variations, source, change, target, @menu)
  proof others_are_left(old self, self, item)
  variation
}

// Returns whether the item then has the stand-in. This is one move and not two edits, since the
// variation in between would push out a spare.
fn Table.swap_on(edit self, item: Item, gone: Modifier, stand_in: Modifier) -> Bool {
  proved require @is_open(item)

  claim @has_swapped(old self, item, gone, stand_in)
  claim result == @has_modifier(item, stand_in)
  claim @leaves_the_others(old self, item) and @follows_from(old self)

  source = @items.at(item_slot(item))
  proof {
    held_values_are_counted(@items, u64(item))
    slots_are_sound(@variations)
  }

  @variations.load(source, edit @scratch)
  has_stand_in = @scratch.swap(@menu, gone, stand_in)
  proof swaps_make_no_clash(@variations.order_at(source), gone, stand_in, @scratch.order(), @menu)
  target = @intern_scratch()
  spec ready = @variations
  _ = move(edit @items, edit @queue, edit @variations, item, source, target)
  proof rules_outlast_counting(ready, @variations, @transitions.links, @menu)
  proof others_are_left(old self, self, item)
  has_stand_in
}

// Takes an item from its variation's slot to another, and returns the variation that it has then.
// It's given the table's parts, since a new transition is only right once its target is held.
inline fn move(
  edit items: Slots,
  edit queue: Queue,
  edit variations: Interner,
  item: Item,
  source: Slot,
  target: Slot,
) -> Variation {
  proved require items.get(u64(item)) == source and queue_agrees(queue, items)
  proved require variations.is_valid()
    and variations.is_filed(source)
    and variations.is_filed(target)
  proved require variations.records[source].tally.waiting > 0

  claim queue_agrees(queue, items)

  items.set(item_slot(item), target)
  queue.move(item_slot(item), source, target)
  variations.release(source)
  variations.hold(target)
  variation = Variation(variations.number_at(target))
  variations.trim()
  variation
}
