// Gives each dish and set of modifications one number, and queues the open items of each, so that a
// kitchen can total identical items however they were entered, and serve the oldest first.

pub module

part laws, proofs/variations

import json { Json }
import ./src/digits
import ./src/interner { Interner, recipe_is_sound, slots_are_sound }
import ./src/menu { GroupFilter, Groups, joined_groups_include_both }
import ./src/order {
  choices_make_no_clash, edits_make_no_clash, leads_to, same_set_same_list, swaps_make_no_clash,
  swaps_to,
}
import ./src/queue { Queue, no_turn_is_shared }
import ./src/recipe { Edit, Recipe, is_ascending }
import ./src/row { Short, dish_of, lanes_are_its_order, length_of, row_capacity, size_of, too_long }
import ./src/shelves { shelf_is_exact }
import ./src/slots {
  Slot, Slots, generation_of, held_values_are_counted, no_slot, numbers_are_their_halves,
  numbers_are_those_in_use, slot_of,
}
import ./src/transitions { Link, Transitions, link_of }

pub type Dish = menu.Dish
pub type Modifier = menu.Modifier
pub type Menu = menu.Menu

// A dish and its modifiers. Only claims can use it.
pub type Order = order.Order

// The number of a dish with a set of modifiers. It only means something to the table that gave it.
// It lasts while any item has it, and once it has been reclaimed, it's never given again.
pub type Variation = distinct u64

// The number of one thing that was ordered, such as a single burger. A table never gives it twice.
pub type Item = distinct u64

// What a format writes for either number, which in JSON is a string. They aren't FromText
// themselves, since a log would then quote one that begins a line.
pub type Digits = digits.Digits

pub Variation is StandIn {
  fn stand_in(self) -> Digits { Digits(u64(self)) }
  fn from_stand_in(take number: Digits) -> Variation? { Variation(u64(number)) }
}

pub Item is StandIn {
  fn stand_in(self) -> Digits { Digits(u64(self)) }
  fn from_stand_in(take number: Digits) -> Item? { Item(u64(number)) }
}

// A variation and its count. Its modifiers are in ascending order, and borrowed from the table.
pub data Total { variation: Variation, dish: Dish, modifiers: [Modifier], waiting: Size }

// One line of a kitchen screen, with the item that has waited longest for it.
pub data Line { total: Total, oldest: Item }

// An item that a swap changed. If it doesn't have the stand-in, its guest has neither modifier.
pub data Swapped is Json { item: Item, has_stand_in: Bool }

// The item has been closed, or was never opened. The call changed nothing.
pub data NotOpen { item: Item }

NotOpen is Shown {
  fn text(self) -> Text { "item {@item} isn't open" }
}

// Fewer items are waiting than were to be served. The call changed nothing.
pub data TooFew { asked: Size, waiting: Size }

TooFew is Shown {
  fn text(self) -> Text { "can't serve {@asked} with only {@waiting} waiting" }
}

// How much memory to spend on making edits fast.
pub data Options {
  transitions: Size = 16_384,  // The most that the table of transitions grows to, at 16 bytes each.
  spare_variations: Size = 1024,  // How many to keep that no open item has.
} where transitions > 0

pub data Stats {
  open_items: Size,
  variations: Size,  // This includes the spare ones.
  misses: Int,  // How many edits have had to be worked out, for want of a remembered transition.
}

// A copy is another table, which shares just the numbers given before it was made.
pub type Table {
  menu: Menu,
  filter: GroupFilter,
  items: Slots,  // Each open item holds its variation's slot.
  queue: Queue,
  variations: Interner,
  transitions: Transitions,
  scratch: Recipe,  // This is only kept so that a call needn't allocate one.
}
  // Between calls, its parts agree. laws.stet says what that means for a caller.
  claim @filter.covers(@menu) and @variations.is_valid() and @variations.excess() <= 0
  claim counts_agree(@variations, @items)
  claim queue_agrees(@queue, @items)
  claim keeps_to_menu(@variations, @menu)
  claim are_right(@transitions.links, @variations, @menu)
  // However long it runs, remembered edits take memory in proportion to the variations.
  claim @transitions.is_small_enough_for(@variations.records.size)
  // A closed item stays closed.
  claim every pub method {
    every item: Item {
      if (old self).was_closed(item) { @was_closed(item) }
    }
  }
  // An item keeps its turn for as long as it's open.
  claim every pub method { @keeps_the_turns_of(old self) }
  // A variation's number keeps its meaning until it's reclaimed, and then it stays reclaimed.
  claim every pub method {
    every variation: Variation {
      before = (old self).meaning_of(variation)
      (before is none or @meaning_of(variation) == before or @was_reclaimed(variation))
        and (not (old self).was_reclaimed(variation) or @was_reclaimed(variation))
    }
  }
  // It keeps the menu and the limits that it was made with.
  claim every pub method {
    identical(@declared(), (old self).declared())
      and @spare_limit() == (old self).spare_limit()
      and @transitions.limit == old @transitions.limit
  }

pub fn Table.new(take menu: Menu, options: Options = Options {}) -> Table {
  claim identical(result.declared(), menu) and result.spare_limit() == options.spare_variations
  claim result.transitions.limit == options.transitions
  claim every item: Item { not result.is_open(item) }

  Table {
    filter: GroupFilter(menu),
    menu,
    items: Slots.new(),
    queue: Queue.new(),
    variations: Interner(options.spare_variations),
    transitions: Transitions(options.transitions),
    scratch: Recipe {},
  }
}

// Opens an item, which waits until it's closed. The choices are made in order, so of two that are
// incompatible, the later one stays.
pub simd fn Table.open(edit self, dish: Dish, choices: [Modifier] = []) -> Item {
  claim not (old self).is_open(result) and not (old self).was_closed(result)
  claim @order_for(result) is some(order) and order.comes_from(dish, choices, @declared())
  claim @leaves_the_others(old self, result)
  claim every other: Item {
    if (old self).is_open(other) { @is_older(other, result) }
  }

  slot = @intern_choices(dish, choices)
  @variations.hold(slot)
  number = @items.insert(slot)
  @queue.add(slot_of(number), slot)
  Item(number)
}

// Adds a modifier to an open item, in place of any that are incompatible with it. Returns the
// item's variation after that.
pub simd fn Table.choose(edit self, item: Item, modifier: Modifier) -> ignorable Variation
    fails NotOpen {
  claim fails == not (old self).is_open(item)
  claim if fails { identical(self, old self) }
  claim if succeeds { @has_moved(old self, item, result) }
  claim if (old self).order_for(item) is some(was) {
    @order_for(item) is some(now) and now.dish == was.dish and every other: Modifier {
      now.modifiers.has(other)
        == (other == modifier
          or (was.modifiers.has(other) and not @declared().clash(modifier, other)))
    }
  }

  claim @leaves_the_others(old self, item)

  @apply(item, :choose(modifier))
}

// Takes a modifier off an open item, if it has it. Any that it had replaced don't come back.
pub simd fn Table.remove(edit self, item: Item, modifier: Modifier) -> ignorable Variation
    fails NotOpen {
  claim fails == not (old self).is_open(item)
  claim if fails { identical(self, old self) }
  claim if succeeds { @has_moved(old self, item, result) }
  claim if (old self).order_for(item) is some(was) {
    @order_for(item) is some(now) and now.dish == was.dish and every other: Modifier {
      now.modifiers.has(other) == (other != modifier and was.modifiers.has(other))
    }
  }

  claim @leaves_the_others(old self, item)

  @apply(item, :remove(modifier))
}

// Takes a modifier that has run out off every open item that has it, and adds its stand-in. Returns
// those items, oldest first. Their other modifiers stay, so an item with one that's incompatible
// with the stand-in goes without it, and its answer says so. If the two are the same, it changes
// nothing.
pub fn Table.swap(edit self, gone: Modifier, stand_in: Modifier) -> List<Swapped> {
  spec before = old self
  claim every item: Item {
    items_in(result).has(item) == (gone != stand_in and before.has_modifier(item, gone))
  }

  claim @has_swapped_just(before, items_in(result), gone, stand_in)
  claim if result.is_empty() { identical(self, before) }

  // Waiters are sent once to each guest whose order has changed, oldest first, and to no others.
  claim before.are_oldest_first(items_in(result)) and every item: Item {
    items_in(result).has(item) == (@order_for(item) != before.order_for(item))
  }

  // No guest is promised a stand-in that they aren't getting, or denied one that they are.
  claim every swapped in result {
    swapped.has_stand_in == @has_modifier(swapped.item, stand_in)
  }

  // No guest loses their item or anything else that they asked for, or gets anything else.
  claim every item: Item {
    if before.order_for(item) is some(was) {
      @order_for(item) is some(now) and now.dish == was.dish and every other: Modifier {
        other == gone or other == stand_in or now.modifiers.has(other) == was.modifiers.has(other)
      }
    }
  }

  // No cook is still asked for what has run out.
  claim every item: Item { gone == stand_in or not @has_modifier(item, gone) }

  if gone == stand_in { return [] }

  changed = @items_with(gone)
  var answer = List<Swapped>()
  answer.reserve(changed.size)
  for done, item in changed {
    invariant @has_swapped_just(before, changed[..done], gone, stand_in) and @follows_from(before)
    invariant done > 0 or identical(self, before)
    invariant items_in(answer) == changed[..done]
    invariant every swapped in answer {
      swapped.has_stand_in == @has_modifier(swapped.item, stand_in)
    }

    prove every swapped in answer { swapped.item != item }
    answer.push(Swapped { item, has_stand_in: @swap_on(item, gone, stand_in) })
  }

  prove items_in(answer) == changed
  answer
}

// Closes an item that has been served or canceled.
pub fn Table.close(edit self, item: Item) fails NotOpen {
  claim fails == not (old self).is_open(item)
  claim if fails { identical(self, old self) } else { @was_closed(item) }
  claim @leaves_the_others(old self, item)

  slot = @slot_held_by(item) else fail NotOpen { item }
  proof held_values_are_counted(@items, u64(item))
  @items.remove(slot_of(u64(item)))
  @queue.remove(slot_of(u64(item)), slot)
  @variations.release(slot)
  @variations.trim()
  proof rules_outlast_counting(old @variations, @variations, @transitions.links, @menu)
}

// Closes that many of a variation's oldest items, and returns them, oldest first. If fewer are
// waiting, it closes none. A variation that's reclaimed or unknown has none waiting.
pub fn Table.serve(edit self, variation: Variation, count: Size) -> List<Item> fails TooFew {
  spec before = old self
  spec were_waiting = before.waiting_for(variation)
  claim if were_waiting < count {
    fails TooFew { asked, waiting } and asked == count and waiting == were_waiting
  } else {
    succeeds and result.size == count and before.are_first_in_line(result, variation)
  }

  claim if fails or count == 0 { identical(self, before) }
  claim if succeeds { @has_closed_just(before, result) }

  waiting = @total(variation)?.waiting else 0
  if waiting < count { fail TooFew { asked: count, waiting } }

  served = @items_of(variation, count)
  for done, item in served {
    invariant @has_closed_just(before, served[..done]) and @follows_from(before)

    // So the panic never happens.
    prove @is_open(item)
    @close(item) catch _ { panic("a listed item is open") }
  }

  served
}

pub fn Table.is_open(self, item: Item) -> Bool {
  claim if @was_closed(item) { not result }

  @items.has(u64(item))
}

// Returns none if the item isn't open.
pub fn Table.variation_of(self, item: Item) -> Variation? {
  claim never panics
  claim (result is not none) == @is_open(item)
  claim if result is some(variation) { @meaning_of(variation) is not none }

  proof held_values_are_counted(@items, u64(item))
  @variation_at(try @slot_held_by(item))
}

// Returns the variation that `open` would give these choices, if the table has it.
pub fn Table.find(self, dish: Dish, choices: [Modifier] = []) -> Variation? {
  claim every variation: Variation {
    (result == variation)
      == (@meaning_of(variation) is some(order) and order.comes_from(dish, choices, @declared()))
  }

  var recipe = Recipe {}
  recipe.enter(@menu, dish, choices)
  proof one_variation_comes_from(self, recipe.order(), dish, choices)
  slot = try @variations.find(recipe)
  if @variations.records[slot].tally.is_kept() { @variation_at(slot) } else { none }
}

// Returns what a variation is and how many are waiting, or none if it has been reclaimed.
pub fn Table.total(self, variation: Variation) -> Total? {
  claim (result is none) == (@meaning_of(variation) is none)
  claim if result is some(total) { total.variation == variation and @is_described_by(total) }

  if @variations.has(u64(variation)) { @total_at(slot_of(u64(variation))) } else { none }
}

// Returns a line for each variation that has open items, in no particular order.
pub fn Table.totals(self) -> List<Total> {
  claim every total in result { @is_described_by(total) }
  claim every variation: Variation {
    result.count(total => total.variation == variation) == Int(@waiting_for(variation) > 0)
  }

  var totals = List<Total>()
  totals.reserve(@variations.in_use())
  proof slots_are_sound(@variations)
  for size in 0..too_long {
    invariant @has_listed(totals, size, 0)

    proof shelf_is_exact(@variations.shelves, @variations.records, size)
    for position, slot in @variations.shelves.shelved(size) {
      invariant @has_listed(totals, size, position)

      proof recipe_is_sound(@variations, slot)
      totals.push(@total_with(slot, @variations.records[slot].row[..size]))
    }
  }

  proof shelf_is_exact(@variations.shelves, @variations.records, too_long)
  for position, slot in @variations.shelves.shelved(too_long) {
    invariant @has_listed(totals, too_long, position)

    totals.push(@total_at(slot))
  }

  prove @has_listed(totals, too_long + 1, 0)
  if @variations.shelves.unshelved(@variations.records) is some(slot) {
    totals.push(@total_at(slot))
  }

  proof waiting_slots_are_waiting_variations(self, totals)
  totals
}

// Returns a line for each variation that has open items, up to the limit. The line with the oldest
// item is first, and so on down.
pub fn Table.screen(self, limit: Size = Size.largest()) -> List<Line> {
  claim every line in result {
    @is_described_by(line.total) and @is_first_in_line(line.oldest, line.total.variation)
  }

  claim result.size <= limit and every j in 0..result.size {
    every i in 0..j { @is_older(result[i].oldest, result[j].oldest) }
  }

  // An item's line is only left out if the screen is full of older ones.
  claim every item: Item {
    if @variation_of(item) is some(variation) {
      (any line in result { line.total.variation == variation })
        or (result.size == limit and every line in result { @is_older(line.oldest, item) })
    }
  }

  var lines = @totals().map(total => Line { total, oldest: @oldest_of(total.variation) })
  prove @has_each_line_once(lines)
  lines.sort_by_int(line => @queue.turn_of(slot_of(u64(line.oldest))))
  prove @has_each_line_once(lines)
  proof sorted_lines_pass_nobody_over(self, lines, min(limit, lines.size))
  lines.truncate(limit)
  lines
}

// Returns a variation's open items, oldest first, up to the limit. A variation that's reclaimed or
// unknown has none.
pub fn Table.items_of(self, variation: Variation, limit: Size = Size.largest()) -> List<Item> {
  claim result.size == min(limit, @waiting_for(variation)) and @are_first_in_line(result, variation)
  claim if limit >= @waiting_for(variation) {
    every item: Item {
      result.count_of(item) == Int(@variation_of(item) == variation)
    }
  }

  if not @variations.has(u64(variation)) { return [] }
  slots = @queue.list(slot_of(u64(variation)), limit)
  items = slots.map(slot => @item_at(slot))
  proof slots_in_line_are_items_in_line(self, variation, slots, items)
  proof listed_items_are_counted(self, variation, items)
  items
}

pub fn Table.stats(self) -> Stats {
  claim result.open_items == @open_items().size

  proof numbers_are_those_in_use(@items)
  Stats { open_items: @items.size, variations: @variations.size(), misses: @transitions.misses }
}

inline fn Table.apply(edit self, item: Item, change: Edit) -> Variation {
  claim fails == not (old self).is_open(item)
  claim if fails { identical(self, old self) }
  claim if succeeds { @has_moved(old self, item, result) }
  claim if (old self).order_for(item) is some(was) {
    @order_for(item) is some(now) and leads_to(was, change, now, @menu)
  }

  claim @keeps_the_turns_of(old self)
  claim @leaves_the_others(old self, item) and @variations.keeps_the_numbers_of(old @variations)
  claim every other: Item {
    if (old self).was_closed(other) { @was_closed(other) }
  }

  source = @slot_held_by(item) else fail NotOpen { item }
  proof {
    held_values_are_counted(@items, u64(item))
    slots_are_sound(@variations)
  }

  target = @transitions.recall(source, change, @variations.records) else {
    worked_out = @work_out(source, change)
    @transitions.remember(source, change, worked_out, @variations.records)
    worked_out
  }

  spec ready = @variations

  // Whether it was remembered or worked out, the target is where the edit leads.
  prove ready.is_filed(target)
    and leads_to(ready.order_at(source), change, ready.order_at(target), @menu)
  variation = move(edit @items, edit @queue, edit @variations, item, source, target)
  proof rules_outlast_counting(ready, @variations, old @transitions.links, @menu)
  proof new_link_is_right(ready, @variations, source, change, target, @menu)
  proof others_are_left(old self, self, item)
  variation
}

// Returns whether the item then has the stand-in. This is one move and not two edits, since the
// variation in between would push out a spare.
fn Table.swap_on(edit self, item: Item, gone: Modifier, stand_in: Modifier) -> Bool {
  proved require @is_open(item)

  claim @has_swapped(old self, item, gone, stand_in)
  claim result == @has_modifier(item, stand_in)
  claim @leaves_the_others(old self, item) and @follows_from(old self)

  source = @items.at(slot_of(u64(item)))
  proof {
    held_values_are_counted(@items, u64(item))
    slots_are_sound(@variations)
  }

  @variations.load(source, edit @scratch)
  has_stand_in = @scratch.swap(@menu, gone, stand_in)
  proof swaps_make_no_clash(@variations.order_at(source), gone, stand_in, @scratch.order(), @menu)
  target = @intern_scratch()
  spec ready = @variations
  _ = move(edit @items, edit @queue, edit @variations, item, source, target)
  proof rules_outlast_counting(ready, @variations, @transitions.links, @menu)
  proof others_are_left(old self, self, item)
  has_stand_in
}

// Takes an item from its variation's slot to another, and returns the variation that it has then.
// It's given the table's parts, since a new transition is only right once its target is held.
inline fn move(
  edit items: Slots,
  edit queue: Queue,
  edit variations: Interner,
  item: Item,
  source: Slot,
  target: Slot,
) -> Variation {
  proved require items.get(u64(item)) == source and queue_agrees(queue, items)
  proved require variations.is_valid()
    and variations.is_filed(source)
    and variations.is_filed(target)
  proved require variations.records[source].tally.waiting > 0

  claim queue_agrees(queue, items)

  items.set(slot_of(u64(item)), target)
  queue.move(slot_of(u64(item)), source, target)
  variations.release(source)
  variations.hold(target)
  variation = Variation(variations.number_at(target))
  variations.trim()
  variation
}

// These return the slot of a recipe, and store it if it's new. The caller then has to hold it.

inline fn Table.intern_choices(edit self, dish: Dish, choices: [Modifier]) -> Slot {
  claim @variations.has_only_stored(old @variations, result)
  claim @variations.order_at(result).comes_from(dish, choices, @menu)

  var short = Short.plain(dish)
  for done, modifier in choices {
    invariant short.is_right(@menu) and short.order().comes_from(dish, choices[..done], @menu)

    groups = @filter.groups_of(modifier)
    if not short.choose(modifier, groups, @menu) { return @intern_any_choices(dish, choices) }
  }

  proof choices_make_no_clash(short.order(), dish, choices, @menu)
  @intern_short(short)
}

fn Table.intern_any_choices(edit self, dish: Dish, choices: [Modifier]) -> Slot {
  claim @variations.has_only_stored(old @variations, result)
  claim @variations.order_at(result).comes_from(dish, choices, @menu)

  @scratch.enter(@menu, dish, choices)
  proof choices_make_no_clash(@scratch.order(), dish, choices, @menu)
  @intern_scratch()
}

// Finds where an edit leads by making it on a copy of the recipe.
inline fn Table.work_out(edit self, source: Slot, change: Edit) -> Slot {
  proved require @variations.is_filed(source)

  claim @variations.has_only_stored(old @variations, result)
  claim leads_to((old @variations).order_at(source), change, @variations.order_at(result), @menu)

  record = @variations.records[source]
  if size_of(record.row) > row_capacity { return @work_out_any(source, change) }

  var short = Short.from_row(record.row, record.entry.hash, record.groups)
  proof {
    recipe_is_sound(@variations, source)
    lanes_are_its_order(short)
  }

  spec before = short.order()
  prove before == @variations.order_at(source) and short.is_right(@menu)
  match change {
    :choose(modifier) => {
      groups = @filter.groups_of(modifier)
      if not short.choose(modifier, groups, @menu) { return @work_out_any(source, change) }
    }
    :remove(modifier) => short.remove(modifier)
  }

  proof edits_make_no_clash(before, change, short.order(), @menu)
  @intern_short(short)
}

fn Table.work_out_any(edit self, source: Slot, change: Edit) -> Slot {
  proved require @variations.is_filed(source)

  claim @variations.has_only_stored(old @variations, result)
  claim leads_to((old @variations).order_at(source), change, @variations.order_at(result), @menu)

  @variations.load(source, edit @scratch)
  match change {
    :choose(modifier) => @scratch.choose(modifier, @menu.rivals_of(modifier))
    :remove(modifier) => @scratch.remove(modifier)
  }

  proof edits_make_no_clash(@variations.order_at(source), change, @scratch.order(), @menu)
  @intern_scratch()
}

fn Table.intern_scratch(edit self) -> Slot {
  proved require @scratch.is_valid() and @scratch.order().has_no_clash(@menu)

  claim @variations.has_only_stored(old @variations, result)
  claim @variations.order_at(result) == (old @scratch).order()

  if @scratch.modifiers.size > row_capacity { return @variations.intern_long(@scratch) }
  var short = Short.plain(@scratch.dish)
  for done, modifier in @scratch.modifiers {
    invariant short.is_right(@menu) and short.size == done and short.order().dish == @scratch.dish
    invariant every other: Modifier { short.holds(other) == @scratch.modifiers[..done].has(other) }

    proof joined_groups_include_both(short.groups, @filter.groups_of(modifier))
    short.add(modifier, @filter.groups_of(modifier))
  }

  proof {
    lanes_are_its_order(short)
    same_set_same_list(short.order().modifiers, @scratch.modifiers)
  }

  @intern_short(short)
}

inline fn Table.intern_short(edit self, short: Short) -> Slot {
  proved require short.is_right(@menu) and short.order().has_no_clash(@menu)

  claim @variations.has_only_stored(old @variations, result)
  claim @variations.order_at(result) == short.order()

  @variations.intern_short(short)
}

fn Table.slot_held_by(self, item: Item) -> Slot? {
  if @is_open(item) { @items.at(slot_of(u64(item))) } else { none }
}

// Returns the open items that have a modifier, oldest first.
fn Table.items_with(self, modifier: Modifier) -> List<Item> {
  claim every item: Item { result.has(item) == @has_modifier(item, modifier) }
  claim @are_oldest_first(result)

  totals = @totals()
  var items = List<Item>()
  for done, total in totals {
    invariant every item: Item {
      items.count_of(item)
        == if @has_modifier(item, modifier) {
          totals[..done].count(line => @variation_of(item) == line.variation)
        } else {
          0
        }
    }

    if total.modifiers.has(modifier) { items.append(@items_of(total.variation)) }
  }

  prove every item: Item { items.count_of(item) == Int(@has_modifier(item, modifier)) } by {
    no_open_item_is_lost(self, item)
  }

  items.sort_by_int(item => @queue.turn_of(slot_of(u64(item))))
  prove every item: Item { items.count_of(item) == Int(@has_modifier(item, modifier)) }
  proof sorted_items_are_oldest_first(self, items)
  items
}

fn Table.oldest_of(self, variation: Variation) -> Item {
  proved require @waiting_for(variation) > 0

  claim @is_first_in_line(result, variation)

  proof count_is_right(self, variation)
  proof line_is_its_items(self, variation)
  @item_at(@queue.oldest(slot_of(u64(variation))))
}

fn Table.item_at(self, slot: Slot) -> Item { Item(@items.number_at(slot)) }

fn Table.variation_at(self, slot: Slot) -> Variation {
  proved require slot < @variations.records.size

  claim never panics

  Variation(@variations.number_at(slot))
}

fn Table.total_at(self, slot: Slot) -> Total {
  proved require slot < @variations.records.size and @variations.records[slot].tally.is_kept()

  claim result.variation == @variation_at(slot) and @is_described_by(result)

  @total_with(slot, @variations.modifiers_at(slot))
}

inline fn Table.total_with(self, slot: Slot, modifiers: [Modifier]) -> Total {
  proved require slot < @variations.records.size and @variations.records[slot].tally.is_kept()
  proved require modifiers == @variations.order_at(slot).modifiers

  claim result.variation == @variation_at(slot) and @is_described_by(result)

  proof {
    recipe_is_sound(@variations, slot)
    count_is_right(self, @variation_at(slot))
  }

  record = @variations.records[slot]
  Total {
    variation: @variation_at(slot),
    dish: dish_of(record.row),
    modifiers,
    waiting: record.tally.waiting,
  }
}

// Whether an item's number has been used up, so that it can't be given out again.
pub spec fn Table.was_closed(self, item: Item) -> Bool { @items.has_expired(u64(item)) }

// Whether a variation's number has been used up.
pub spec fn Table.was_reclaimed(self, variation: Variation) -> Bool {
  @variations.records.get(slot_of(u64(variation))) is some(record)
    and generation_of(u64(variation)) < record.tally.generation
}

// The menu that the table was made with.
pub spec fn Table.declared(self) -> Menu { @menu }

pub spec fn Table.spare_limit(self) -> Int { @variations.spare_limit() }

// The dish and modifiers that a number stands for, if the table has it.
pub spec fn Table.meaning_of(self, variation: Variation) -> Order? {
  if @variations.has(u64(variation)) { @variations.order_at(slot_of(u64(variation))) } else { none }
}

pub spec fn Table.order_for(self, item: Item) -> Order? { @meaning_of(try @variation_of(item)) }

// Whether an item is open, and has this modifier.
pub spec fn Table.has_modifier(self, item: Item, modifier: Modifier) -> Bool {
  @order_for(item) is some(order) and order.modifiers.has(modifier)
}

// Each open item, once.
pub spec fn Table.open_items(self) -> [Item] { @items.numbers().map(number => Item(number)) }

pub spec fn Table.waiting_for(self, variation: Variation) -> Int {
  opaque
  @open_items().count(item => @variation_of(item) == variation)
}

// Whether one open item was opened before another. `open` claims that a new item is the youngest,
// and Table claims that no call changes the order.
pub spec fn Table.is_older(self, a: Item, b: Item) -> Bool { @turn_of(a) < @turn_of(b) }

pub spec fn Table.turn_of(self, item: Item) -> Int { @queue.turn_at(slot_of(u64(item))) }

pub spec fn Table.keeps_the_turns_of(self, before: Table) -> Bool {
  every item: Item {
    if before.is_open(item) { @turn_of(item) == before.turn_of(item) }
  }
}

// Whether each of these is older than all that come after it, so none is there twice.
pub spec fn Table.are_oldest_first(self, items: [Item]) -> Bool {
  every j in 0..items.size {
    every i in 0..j { @is_older(items[i], items[j]) }
  }
}

// Whether an item has this variation, and is older than every other that has it.
pub spec fn Table.is_first_in_line(self, item: Item, variation: Variation) -> Bool {
  @variation_of(item) == variation and every other: Item {
    if @variation_of(other) == variation and other != item { @is_older(item, other) }
  }
}

// Whether these items have this variation, oldest first, and nobody who has it was passed over.
pub spec fn Table.are_first_in_line(self, items: [Item], variation: Variation) -> Bool {
  (every item in items { @variation_of(item) == variation })
    and (every j in 0..items.size {
      every i in 0..j { @is_older(items[i], items[j]) }
    })
    and every other: Item {
      if @variation_of(other) == variation and not items.has(other) {
        every item in items { @is_older(item, other) }
      }
    }
}

// Whether these items are closed, and each other is as open as it was, with the same variation,
// dish and modifiers.
pub spec fn Table.has_closed_just(self, before: Table, items: [Item]) -> Bool {
  every item: Item {
    if items.has(item) {
      @was_closed(item)
    } else {
      @variation_of(item) == before.variation_of(item)
        and @order_for(item) == before.order_for(item)
    }
  }
}

// The items that a swap's answer lists, in its order.
pub spec fn items_in(answer: [Swapped]) -> [Item] { answer.map(swapped => swapped.item) }

// Whether these items have had a swap, and each other is as open as it was, with the same
// variation, dish and modifiers.
pub spec fn Table.has_swapped_just(
  self,
  before: Table,
  items: [Item],
  gone: Modifier,
  stand_in: Modifier,
) -> Bool {
  every item: Item {
    if items.has(item) {
      @has_swapped(before, item, gone, stand_in)
    } else {
      @variation_of(item) == before.variation_of(item)
        and @order_for(item) == before.order_for(item)
    }
  }
}

pub spec fn Table.has_swapped(
  self,
  before: Table,
  item: Item,
  gone: Modifier,
  stand_in: Modifier,
) -> Bool {
  before.order_for(item) is some(was)
    and @order_for(item) is some(now)
    and swaps_to(was, gone, stand_in, now, before.declared())
}

// Whether a line has its variation's dish and modifiers, and counts just the open items that have
// it.
pub spec fn Table.is_described_by(self, total: Total) -> Bool {
  @meaning_of(total.variation) == Order { dish: total.dish, modifiers: total.modifiers }
    and total.waiting == @waiting_for(total.variation)
}

// Whether an item now has this variation. If the table already had a number for the item's new
// order, it's that one.
pub spec fn Table.has_moved(self, before: Table, item: Item, variation: Variation) -> Bool {
  @variation_of(item) == variation and every other: Variation {
    if before.meaning_of(other) == @order_for(item) { other == variation }
  }
}

// Whether each other item is as open as it was, with the same variation, dish and modifiers.
pub spec fn Table.leaves_the_others(self, before: Table, item: Item) -> Bool {
  every other: Item {
    other == item
      or (@variation_of(other) == before.variation_of(other)
        and @order_for(other) == before.order_for(other))
  }
}
