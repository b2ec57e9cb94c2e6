// Moves open items from one variation to another. An edit and a swap differ only in how they find
// the target.

part of variations

import ../interner { slots_are_sound }
import ../order { leads_to, swaps_make_no_clash }
import ../recipe { Edit }
import ../slots { Slot, held_values_are_counted }

inline fn Table.apply(edit self, item: Item, change: Edit) -> Variation {
  claim fails == not (old self).is_open(item)
  claim if fails { identical(self, old self) }
  claim if succeeds { @has_moved(old self, item, result) }
  claim if (old self).order_for(item) is some(was) {
    @order_for(item) is some(now) and leads_to(was, change, now, @menu)
  }

  claim @leaves_the_others(old self, item) and @follows_from(old self)

  source = @variation_slot_for(item) else fail NotOpen { item }
  recalled = @transitions.recall(source, change, @variations.records)
  target = recalled else { @intern_edit(source, change) }

  // Whether it was remembered or worked out, the target is where the edit leads.
  prove @variations.is_filed(target)
    and leads_to(@variations.order_at(source), change, @variations.order_at(target), @menu)
  @move(item, source, target, to_remember: if recalled is none { change } else { none })
}

fn Table.swap_each(edit self, items: [Item], gone: Modifier, stand_in: Modifier) -> List<Swapped> {
  proved require @are_oldest_first(items) and every item in items { @is_open(item) }

  spec before = old self
  claim items_in(result) == items and @tells_who_has(result, stand_in)
  claim @has_swapped_just(before, items, gone, stand_in) and @follows_from(before)
  claim if items.is_empty() { identical(self, before) }

  var answer = List<Swapped>()
  answer.reserve(items.size)
  for done, item in items {
    invariant @has_swapped_just(before, items[..done], gone, stand_in) and @follows_from(before)
    invariant done > 0 or identical(self, before)
    invariant items_in(answer) == items[..done] and @tells_who_has(answer, stand_in)

    prove every swapped in answer { swapped.item != item }
    answer.push(Swapped { item, has_stand_in: @swap_on(item, gone, stand_in) })
  }

  prove items_in(answer) == items
  answer
}

// Returns whether the item then has the stand-in. This is one move and not two edits, since the
// variation in between would push out a spare.
fn Table.swap_on(edit self, item: Item, gone: Modifier, stand_in: Modifier) -> Bool {
  proved require @is_open(item)

  claim @has_swapped(old self, item, gone, stand_in)
  claim result == @has_modifier(item, stand_in)
  claim @leaves_the_others(old self, item) and @follows_from(old self)

  source = @items.at(item_slot(item))
  prove @variation_slot_for(item) == source
  @variations.load(source, edit @scratch)
  has_stand_in = @scratch.swap(@menu, gone, stand_in)
  proof swaps_make_no_clash(@variations.order_at(source), gone, stand_in, @scratch.order(), @menu)
  target = @intern_scratch()
  _ = @move(item, source, target, to_remember: none)
  has_stand_in
}

// Takes an item from its variation's slot to another, and returns the variation that it has then.
// An edit that leads there is remembered here too, since a new transition is only right once its
// target is held, and Table's claims have to hold between one method and the next.
inline fn Table.move(
  edit self,
  item: Item,
  source: Slot,
  target: Slot,
  to_remember: Edit?,
) -> Variation {
  proved require @items.get(u64(item)) == source and @variations.is_filed(target)
  proved require if to_remember is some(change) {
    leads_to(@variations.order_at(source), change, @variations.order_at(target), @menu)
  }

  claim @has_moved(old self, item, result)
  claim @order_for(item) == (old @variations).order_at(target)
  claim @leaves_the_others(old self, item) and @follows_from(old self)

  proof {
    held_values_are_counted(@items, u64(item))
    slots_are_sound(@variations)
  }

  if to_remember is some(change) {
    @transitions.remember(source, change, target, @variations.records)
  }

  @items.set(item_slot(item), target)
  @queue.move(item_slot(item), source, target)
  @variations.release(source)
  @variations.hold(target)
  variation = Variation(@variations.number_at(target))
  @variations.trim()

  proof rules_outlast_counting(old @variations, @variations, old @transitions.links, @menu)
  proof if to_remember is some(change) {
    new_link_is_right(old @variations, @variations, source, change, target, @menu)
  }

  proof others_are_left(old self, self, item)
  variation
}
