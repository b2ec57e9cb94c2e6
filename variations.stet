// Gives each dish and set of modifications one number, and queues the open items of each, so that a
// kitchen can total identical items however they were entered, and serve the oldest first.
//
// This file has the calls, each with its promises as claims. terms.stet defines the words that
// those use, and laws.stet says what's true of every table.

pub module

part terms, laws, src/table/editing, src/table/interning, src/table/reading, proofs/variations

import json { Json }
import ./src/digits
import ./src/interner { Interner }
import ./src/menu { GroupFilter }
import ./src/order
import ./src/queue { Queue }
import ./src/recipe { Recipe }
import ./src/slots { Slots, numbers_are_those_in_use }
import ./src/transitions { Transitions }

pub type Dish = menu.Dish
pub type Modifier = menu.Modifier
pub type Menu = menu.Menu

// A dish and its modifiers. Only claims can use it.
pub type Order = order.Order

// The number of a dish with a set of modifiers. It only means something to the table that gave it.
// It lasts while any item has it, and once it has been reclaimed, it's never given again.
pub type Variation = distinct u64

// The number of one thing that was ordered, such as a single burger. A table never gives it twice.
pub type Item = distinct u64

// What a format writes for either number, which in JSON is a string. They aren't FromText
// themselves, since a log would then quote one that begins a line.
pub type Digits = digits.Digits

pub Variation is StandIn {
  fn stand_in(self) -> Digits { Digits(u64(self)) }
  fn from_stand_in(take number: Digits) -> Variation? { Variation(u64(number)) }
}

pub Item is StandIn {
  fn stand_in(self) -> Digits { Digits(u64(self)) }
  fn from_stand_in(take number: Digits) -> Item? { Item(u64(number)) }
}

// A variation and its count. Its modifiers are in ascending order, and borrowed from the table.
pub data Total { variation: Variation, dish: Dish, modifiers: [Modifier], waiting: Size }

// One line of a kitchen screen, with the item that has waited longest for it.
pub data Line { total: Total, oldest: Item }

// An item that a swap changed. If it doesn't have the stand-in, its guest has neither modifier.
pub data Swapped is Json { item: Item, has_stand_in: Bool }

// The item has been closed, or was never opened. The call changed nothing.
pub data NotOpen { item: Item }

NotOpen is Shown {
  fn text(self) -> Text { "item {@item} isn't open" }
}

// Fewer items are waiting than were to be served. The call changed nothing.
pub data TooFew { asked: Size, waiting: Size }

TooFew is Shown {
  fn text(self) -> Text { "can't serve {@asked} with only {@waiting} waiting" }
}

// How much memory to spend on making edits fast.
pub data Options {
  transitions: Size = 16_384,  // The most that the table of transitions grows to, at 16 bytes each.
  spare_variations: Size = 1024,  // How many to keep that no open item has.
} where transitions > 0

pub data Stats {
  open_items: Size,
  variations: Size,  // This includes the spare ones.
  misses: Int,  // How many edits have had to be worked out, for want of a remembered transition.
}

// A copy is another table, which shares just the numbers given before it was made.
pub type Table {
  menu: Menu,
  filter: GroupFilter,
  items: Slots,  // Each open item holds its variation's slot.
  queue: Queue,
  variations: Interner,
  transitions: Transitions,
  scratch: Recipe,  // This is only kept so that a call needn't allocate one.
}
  // Between calls, its parts agree. laws.stet says what that means for a caller.
  claim @filter.covers(@menu) and @variations.is_valid() and @variations.excess() <= 0
  claim counts_agree(@variations, @items)
  claim queue_agrees(@queue, @items)
  claim keeps_to_menu(@variations, @menu)
  claim are_right(@transitions.links, @variations, @menu)
  // However long it runs, remembered edits take memory in proportion to the variations.
  claim @transitions.is_small_enough_for(@variations.records.size)
  // No call gives an old number a new meaning, or changes an item's turn, the menu or the limits.
  claim every pub method { @follows_from(old self) }

pub fn Table.new(take menu: Menu, options: Options = Options {}) -> Table {
  claim identical(result.declared(), menu) and result.spare_limit() == options.spare_variations
  claim result.transitions.limit == options.transitions
  claim every item: Item { not result.is_open(item) }

  Table {
    filter: GroupFilter(menu),
    menu,
    items: Slots.new(),
    queue: Queue.new(),
    variations: Interner(options.spare_variations),
    transitions: Transitions(options.transitions),
    scratch: Recipe {},
  }
}

// Opens an item, which waits until it's closed. The choices are made in order, so of two that are
// incompatible, the later one stays.
pub simd fn Table.open(edit self, dish: Dish, choices: [Modifier] = []) -> Item {
  claim not (old self).is_open(result) and not (old self).was_closed(result)
  claim @order_for(result) is some(order) and order.comes_from(dish, choices, @declared())
  claim @leaves_the_others(old self, result)
  claim every other: Item {
    if (old self).is_open(other) { @is_older(other, result) }
  }

  slot = @intern_choices(dish, choices)
  @variations.hold(slot)
  item = Item(@items.insert(slot))
  @queue.add(item_slot(item), slot)
  proof others_are_left(old self, self, item)
  item
}

// Adds a modifier to an open item, in place of any that are incompatible with it. Returns the
// item's variation after that.
pub simd fn Table.choose(edit self, item: Item, modifier: Modifier) -> ignorable Variation
    fails NotOpen {
  claim fails == not (old self).is_open(item)
  claim if fails { identical(self, old self) }
  claim if succeeds { @has_moved(old self, item, result) }
  claim if (old self).order_for(item) is some(was) {
    @order_for(item) is some(now) and now.dish == was.dish and every other: Modifier {
      now.modifiers.has(other)
        == (other == modifier
          or (was.modifiers.has(other) and not @declared().clash(modifier, other)))
    }
  }

  claim @leaves_the_others(old self, item)

  @apply(item, :choose(modifier))
}

// Takes a modifier off an open item, if it has it. Any that it had replaced don't come back.
pub simd fn Table.remove(edit self, item: Item, modifier: Modifier) -> ignorable Variation
    fails NotOpen {
  claim fails == not (old self).is_open(item)
  claim if fails { identical(self, old self) }
  claim if succeeds { @has_moved(old self, item, result) }
  claim if (old self).order_for(item) is some(was) {
    @order_for(item) is some(now) and now.dish == was.dish and every other: Modifier {
      now.modifiers.has(other) == (other != modifier and was.modifiers.has(other))
    }
  }

  claim @leaves_the_others(old self, item)

  @apply(item, :remove(modifier))
}

// Takes a modifier that has run out off every open item that has it, and adds its stand-in. Returns
// those items, oldest first. Their other modifiers stay, so an item with one that's incompatible
// with the stand-in goes without it, and its answer says so. If the two are the same, it changes
// nothing.
pub fn Table.swap(edit self, gone: Modifier, stand_in: Modifier) -> List<Swapped> {
  spec before = old self
  claim every item: Item {
    items_in(result).has(item) == (gone != stand_in and before.has_modifier(item, gone))
  }

  claim @has_swapped_just(before, items_in(result), gone, stand_in)
  claim if result.is_empty() { identical(self, before) }

  // Waiters are sent once to each guest whose order has changed, oldest first, and to no others.
  claim before.are_oldest_first(items_in(result)) and every item: Item {
    items_in(result).has(item) == (@order_for(item) != before.order_for(item))
  }

  // No guest is promised a stand-in that they aren't getting, or denied one that they are.
  claim @tells_who_has(result, stand_in)

  // No guest loses their item or anything else that they asked for, or gets anything else.
  claim every item: Item {
    if before.order_for(item) is some(was) {
      @order_for(item) is some(now) and now.dish == was.dish and every other: Modifier {
        other == gone or other == stand_in or now.modifiers.has(other) == was.modifiers.has(other)
      }
    }
  }

  // No cook is still asked for what has run out.
  claim every item: Item { gone == stand_in or not @has_modifier(item, gone) }

  if gone == stand_in { return [] }
  @swap_each(@items_with(gone), gone, stand_in)
}

// Closes an item that has been served or canceled.
pub fn Table.close(edit self, item: Item) fails NotOpen {
  claim fails == not (old self).is_open(item)
  claim if fails { identical(self, old self) } else { @was_closed(item) }
  claim @leaves_the_others(old self, item)

  slot = @variation_slot_for(item) else fail NotOpen { item }
  @items.remove(item_slot(item))
  @queue.remove(item_slot(item), slot)
  @variations.release(slot)
  @variations.trim()
  proof rules_outlast_counting(old @variations, @variations, @transitions.links, @menu)
  proof others_are_left(old self, self, item)
}

// Closes that many of a variation's oldest items, and returns them, oldest first. If fewer are
// waiting, it closes none. A variation that's reclaimed or unknown has none waiting.
pub fn Table.serve(edit self, variation: Variation, count: Size) -> List<Item> fails TooFew {
  spec before = old self
  spec were_waiting = before.waiting_for(variation)
  claim if were_waiting < count {
    fails TooFew { asked, waiting } and asked == count and waiting == were_waiting
  } else {
    succeeds and result.size == count and before.are_first_in_line(result, variation)
  }

  claim if fails or count == 0 { identical(self, before) }
  claim if succeeds { @has_closed_just(before, result) }

  waiting = @total(variation)?.waiting else 0
  if waiting < count { fail TooFew { asked: count, waiting } }

  served = @items_of(variation, count)
  for done, item in served {
    invariant @has_closed_just(before, served[..done]) and @follows_from(before)

    // So the panic never happens.
    prove @is_open(item)
    @close(item) catch _ { panic("a listed item is open") }
  }

  served
}

pub fn Table.is_open(self, item: Item) -> Bool {
  claim if @was_closed(item) { not result }

  @items.has(u64(item))
}

// Returns none if the item isn't open.
pub fn Table.variation_of(self, item: Item) -> Variation? {
  claim never panics
  claim (result is not none) == @is_open(item)
  claim if result is some(variation) { @meaning_of(variation) is not none }

  @variation_at(try @variation_slot_for(item))
}

// Returns the variation that `open` would give these choices, if the table has it.
pub fn Table.find(self, dish: Dish, choices: [Modifier] = []) -> Variation? {
  claim every variation: Variation {
    (result == variation)
      == (@meaning_of(variation) is some(order) and order.comes_from(dish, choices, @declared()))
  }

  var recipe = Recipe {}
  recipe.enter(@menu, dish, choices)
  proof one_variation_comes_from(self, recipe.order(), dish, choices)
  slot = try @variations.find(recipe)
  if @variations.records[slot].tally.is_kept() { @variation_at(slot) } else { none }
}

// Returns what a variation is and how many are waiting, or none if it has been reclaimed.
pub fn Table.total(self, variation: Variation) -> Total? {
  claim (result is none) == (@meaning_of(variation) is none)
  claim if result is some(total) { total.variation == variation and @is_described_by(total) }

  if @variations.has(u64(variation)) { @total_at(variation_slot(variation)) } else { none }
}

// Returns a line for each variation that has open items, in no particular order.
pub fn Table.totals(self) -> List<Total> {
  claim every total in result { @is_described_by(total) }
  claim every variation: Variation {
    result.count(total => total.variation == variation) == Int(@waiting_for(variation) > 0)
  }

  totals = @read_shelves()
  proof waiting_slots_are_waiting_variations(self, totals)
  totals
}

// Returns a line for each variation that has open items, up to the limit. The line with the oldest
// item is first, and so on down.
pub fn Table.screen(self, limit: Size = Size.largest()) -> List<Line> {
  claim every line in result {
    @is_described_by(line.total) and @is_first_in_line(line.oldest, line.total.variation)
  }

  claim result.size <= limit and every j in 0..result.size {
    every i in 0..j { @is_older(result[i].oldest, result[j].oldest) }
  }

  // An item's line is only left out if the screen is full of older ones.
  claim every item: Item {
    if @variation_of(item) is some(variation) {
      (any line in result { line.total.variation == variation })
        or (result.size == limit and every line in result { @is_older(line.oldest, item) })
    }
  }

  var lines = @totals().map(total => Line { total, oldest: @oldest_of(total.variation) })
  prove has_each_line_once(self, lines)
  lines.sort_by_int(line => @queue.read_turn(item_slot(line.oldest)))
  prove has_each_line_once(self, lines)
  proof sorted_lines_pass_nobody_over(self, lines, min(limit, lines.size))
  lines.truncate(limit)
  lines
}

// Returns a variation's open items, oldest first, up to the limit. A variation that's reclaimed or
// unknown has none.
pub fn Table.items_of(self, variation: Variation, limit: Size = Size.largest()) -> List<Item> {
  claim result.size == min(limit, @waiting_for(variation)) and @are_first_in_line(result, variation)
  claim if limit >= @waiting_for(variation) {
    every item: Item {
      result.count_of(item) == Int(@variation_of(item) == variation)
    }
  }

  if not @variations.has(u64(variation)) { return [] }
  slots = @queue.list(variation_slot(variation), limit)
  items = slots.map(slot => @item_at(slot))
  proof slots_in_line_are_items_in_line(self, variation, slots, items)
  proof listed_items_are_counted(self, variation, items)
  items
}

pub fn Table.stats(self) -> Stats {
  claim result.open_items == @open_items().size

  proof numbers_are_those_in_use(@items)
  Stats { open_items: @items.size, variations: @variations.size(), misses: @transitions.misses }
}
