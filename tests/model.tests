// Runs the package beside a plain model of the spec, which keeps a set of modifiers for each open
// item and counts them when it's asked. It shares no code with the package.
//
// A test makes its calls on a Trial. Each goes to both the table and the model, and then all that
// they hold is compared.

import random
import variations { Dish, Item, Menu, Modifier, NotOpen, Options, Table, TooFew, Variation }

data Order { dish: Dish, modifiers: Set<Modifier> }

type Model { groups: List<List<Modifier>>, open: Map<Item, Order> = Map() }

fn Model.clash(self, a: Modifier, b: Modifier) -> Bool {
  a != b and @groups.any(group => group.has(a) and group.has(b))
}

fn Model.with_choice(self, take order: Order, modifier: Modifier) -> Order {
  order.modifiers.retain(held => not @clash(held, modifier))
  order.modifiers.add(modifier)
  order
}

// The guest's other modifiers stay, so it's the stand-in that gives way if there's a clash.
fn Model.with_swap(self, take order: Order, gone: Modifier, stand_in: Modifier) -> Order {
  order.modifiers.retain(held => held != gone)
  if order.modifiers.all(held => not @clash(held, stand_in)) { order.modifiers.add(stand_in) }
  order
}

type Trial {
  kitchen: Table,
  options: Options,
  model: Model,
  items: List<Item> = [],  // In the order that they were opened.
  meanings: Map<Variation, Order> = Map(),  // What each number has ever stood for.
  spares: List<Variation> = [],  // Those that should be kept without an item, oldest first.
  reclaimed: Set<Variation> = Set(),
  last_seen: Map<Item, (Order, Variation)> = Map(),  // The open items, as of the last check.
}

fn Trial.new(take groups: List<List<Modifier>>, options: Options) -> Trial {
  var menu = Menu.new()
  for group in groups { menu.declare_incompatible(group) }
  Trial { kitchen: Table(menu, options), options, model: Model { groups } }
}

// Picks one of the items that have been opened, even one that has since been closed.
fn Trial.pick(self, n: u8) -> Item {
  if @items.is_empty() { Item(n) } else { @items[@items.size - 1 - Int(n) % @items.size] }
}

// Picks one of the variations that there have ever been.
fn Trial.pick_variation(self, n: u8) -> Variation {
  given = @meanings.keys()
  if given.is_empty() { Variation(n) } else { given[given.size - 1 - Int(n) % given.size] }
}

// The open items that a number stands for, oldest first. If it has been reclaimed there are none,
// even if the same order is waiting under a new number.
fn Trial.queue_for(self, variation: Variation) -> List<Item> {
  if @kitchen.total(variation) is none { return [] }
  @items.filter(item => @model.open.get(item) == @meanings[variation])
}

fn Trial.open(edit self, dish: Dish, choices: [Modifier]) {
  item = @kitchen.open(dish, choices)
  expect not @items.has(item)
  expect @kitchen.find(dish, choices) == @kitchen.variation_of(item)
  @items.push(item)

  var order = Order { dish, modifiers: Set() }
  for modifier in choices { order = @model.with_choice(order, modifier) }
  @model.open[item] = order
  @check()
}

fn Trial.choose(edit self, item: Item, modifier: Modifier) {
  if @model.open.get(item) is some(order) {
    @model.open[item] = @model.with_choice(order, modifier)
    expect @kitchen.choose(item, modifier) == @kitchen.variation_of(item)
  } else {
    expect @kitchen.choose(item, modifier) fails NotOpen { .. }
  }

  @check()
}

fn Trial.remove(edit self, item: Item, modifier: Modifier) {
  if edit @model.open.get(item) is some(order) {
    order.modifiers.retain(held => held != modifier)
    expect @kitchen.remove(item, modifier) == @kitchen.variation_of(item)
  } else {
    expect @kitchen.remove(item, modifier) fails NotOpen { .. }
  }

  @check()
}

fn Trial.close(edit self, item: Item) {
  if @model.open.swap_remove(item) is not none {
    @kitchen.close(item)
  } else {
    expect @kitchen.close(item) fails NotOpen { .. }
  }

  @check()
}

fn Trial.serve(edit self, variation: Variation, count: Size) {
  queue = @queue_for(variation)
  if count <= queue.size {
    expect @kitchen.serve(variation, count) == queue[..count]
    for item in queue[..count] { _ = @model.open.swap_remove(item) }
  } else {
    expect @kitchen.serve(variation, count) fails TooFew { asked: count, waiting: queue.size }
  }

  @check()
}

// A swap can empty many lines, so the spares are followed from one item to the next.
fn Trial.swap(edit self, gone: Modifier, stand_in: Modifier) {
  changed = @items.filter(item => {
    gone != stand_in and @model.open.get(item) is some(order) and order.modifiers.has(gone)
  })

  answer = @kitchen.swap(gone, stand_in)
  expect answer.map(swapped => swapped.item) == changed
  for n, item in changed {
    was = @model.open[item]
    now = @model.with_swap(was, gone, stand_in)
    expect answer[n].has_stand_in == now.modifiers.has(stand_in)
    @model.open[item] = now
    @spares.retain(spare => @meanings[spare] != now)
    if @model.open.all((_, order) => order != was) {
      @spares.push(@last_seen[item].1)
      @trim_spares()
    }
  }

  @check()
}

fn Trial.check(edit self) {
  // An item that didn't change keeps its variation's number.
  for item, (order, variation) in @last_seen {
    if @model.open.get(item) == order { expect @kitchen.variation_of(item) == variation }
  }

  @check_items()
  @check_totals()
  @check_old_numbers()
  @check_lists()
  @check_screen()
  @check_spares(@last_seen.map((_, seen) => seen.1))
  @last_seen = Map.of_pairs(@model.open.map((item, order) => {
    (item, (order, @kitchen.variation_of(item) else panic("the item is open")))
  }))
}

// Items share a number exactly when they're the same, and no number has ever meant anything else.
fn Trial.check_items(edit self) {
  expect @items.all(item => @kitchen.is_open(item) == @model.open.has(item))
  expect @items.all(item => (@kitchen.variation_of(item) is not none) == @model.open.has(item))
  for item, order in @model.open {
    variation = @kitchen.variation_of(item) else panic("the item is open")
    expect @kitchen.total(variation) is not none
    expect @meanings.get_or_insert(variation, order) == order
    for other, other_order in @model.open {
      expect (@kitchen.variation_of(other) == variation) == (other_order == order)
    }
  }
}

// Each open item is on exactly one line, and no line asks for two things that clash.
fn Trial.check_totals(self) {
  totals = @kitchen.totals()
  expect totals.sum(total => Int(total.waiting)) == @model.open.size
  expect Set.of(totals.map(total => total.variation)).size == totals.size
  for total in totals {
    expect total.waiting > 0 and @kitchen.total(total.variation) == total
    expect total.modifiers.all(a => total.modifiers.all(b => not @model.clash(a, b)))
  }
}

// A number that's still known means what it always did, and counts the open items that match. Of
// those that have none, no more are kept than there's room for.
fn Trial.check_old_numbers(self) {
  var known = 0
  for variation, order in @meanings {
    waiting = @model.open.count((_, other) => other == order)
    total = @kitchen.total(variation) else continue
    known += 1
    expect total.dish == order.dish and total.modifiers == order.modifiers.keys().sorted()
    expect total.waiting == waiting
  }

  stats = @kitchen.stats()
  spare = known - @kitchen.totals().size
  expect stats.variations == known and stats.open_items == @model.open.size
  expect spare <= @options.spare_variations
  if @meanings.size <= @options.spare_variations { expect known == @meanings.size }
}

fn Trial.check_lists(self) {
  for variation, _ in @meanings {
    queue = @queue_for(variation)
    expect @kitchen.items_of(variation) == queue
    expect @kitchen.items_of(variation, 2) == queue.first_items(2)
  }
}

// Going through the open items from the oldest, each order starts a line when it's first seen.
fn Trial.check_screen(self) {
  var seen = List<Order>(), oldest = List<Item>()
  for item in @items {
    if @model.open.get(item) is some(order) and not seen.has(order) {
      seen.push(order)
      oldest.push(item)
    }
  }

  lines = @kitchen.screen()
  expect lines.map(line => line.oldest) == oldest
  expect @kitchen.screen(2) == lines.first_items(2)
  for line in lines {
    expect @kitchen.variation_of(line.oldest) == line.total.variation
    expect @kitchen.total(line.total.variation) == line.total
  }
}

// A variation becomes a spare when its last item leaves it. Spares are only reclaimed for want of
// room, and then the one that has been unused for longest goes.
fn Trial.check_spares(edit self, waiting_before: [Variation]) {
  waiting = @kitchen.totals().map(total => total.variation)
  for variation in waiting_before { @spares.push_unique(variation) }
  @spares.retain(spare => not waiting.has(spare) and not @reclaimed.has(spare))
  @trim_spares()
  expect @spares.all(spare => @kitchen.total(spare) is not none)
  expect @kitchen.stats().variations == waiting.size + @spares.size
}

fn Trial.trim_spares(edit self) {
  if @spares.size <= @options.spare_variations { return }
  oldest = @spares.remove(0)
  expect @kitchen.total(oldest) is none
  @reclaimed.add(oldest)
}

// With so few numbers, steps often meet at the same variation.
type Few = u32 where it < 5

// A generated call. Its u8 picks an item, or for serving, a variation.
type Step =
  | open(Bool, List<Few>)
  | choose(u8, Few)
  | remove(u8, Few)
  | close(u8)
  | serve(u8, Few)
  | swap(Few, Few)

fn modifiers(numbers: [Few]) -> List<Modifier> { numbers.map(n => Modifier(n)) }

test "the table agrees with the model" (
  groups: List<List<Few>>,
  steps: List<Step>,
  room: (Few, Few),
) {
  options = Options { transitions: Int(room.0) + 1, spare_variations: room.1 }
  var trial = Trial(groups.map(modifiers), options)
  for step in steps {
    match step {
      :open(is_steak, choices) => trial.open(Dish(Int(is_steak)), modifiers(choices))
      :choose(n, modifier) => trial.choose(trial.pick(n), Modifier(modifier))
      :remove(n, modifier) => trial.remove(trial.pick(n), Modifier(modifier))
      :close(n) => trial.close(trial.pick(n))
      :serve(n, count) => trial.serve(trial.pick_variation(n), count)
      :swap(gone, stand_in) => trial.swap(Modifier(gone), Modifier(stand_in))
    }
  }
}

// Generated lists are short, and often stop before an item has been edited twice.
test "the table agrees with the model through a long service" {
  options = Options { transitions: each(1, 1000), spare_variations: each(0, 3, 1000) }
  var trial = Trial([[0, 1], [1, 2, 3]], options), rng = random.new(each(0..4))
  for _ in 0..400 {
    item = trial.pick(u8(rng.below(6)))
    modifier = Modifier(rng.below(5))
    match rng.below(8) {
      0 => {
        dish = Dish(Int(rng.chance(0.5)))
        trial.open(dish, List.filled_by(rng.below(4), _ => Modifier(rng.below(5))))
      }
      1..=3 => trial.choose(item, modifier)
      4 | 5 => trial.remove(item, modifier)
      else => trial.close(item)
    }
  }
}

// With four variations, lines are long, and an edit seldom puts its item at the back of one.
test "the table agrees with the model when guests change their minds in long lines" {
  var trial = Trial([[0, 1]], Options { spare_variations: each(0, 9) })
  var rng = random.new(each(0..3))
  for _ in 0..25 { trial.open(0, []) }
  for _ in 0..200 {
    n = u8(rng.below(40))
    modifier = Modifier(rng.between(1, 2))
    match rng.below(10) {
      0..=2 => trial.open(0, [modifier])
      3..=5 => trial.choose(trial.pick(n), modifier)
      6 | 7 => trial.remove(trial.pick(n), modifier)
      8 => trial.close(trial.pick(n))
      else => trial.serve(trial.pick_variation(n), rng.below(5))
    }
  }
}

// Each swap finds several lines, and many of their items have a rival of the stand-in. With
// padding, items are on both sides of the most that fit in a row.
test "the table agrees with the model when modifiers keep running out" {
  var trial = Trial([[0, 1], [1, 2, 3]], Options { spare_variations: each(0, 3, 1000) })
  var rng = random.new(each(0..3))
  padding = List.filled_by(each(0, 5), n => Modifier(0xffff_ffff - n))
  for _ in 0..120 {
    item = trial.pick(u8(rng.below(20)))
    dish = Dish(rng.below(2))
    choices = List.filled_by(3, _ => Modifier(rng.below(5)))
    match rng.below(8) {
      0..=2 => trial.open(dish, padding + choices)
      3 => trial.choose(item, choices[0])
      4 | 5 => trial.swap(choices[0], choices[1])
      else => trial.close(item)
    }
  }
}

// Items grow past ten modifiers and shrink again. The numbers include both ends of their range.
test "the table agrees with the model on long items" {
  options = Options { transitions: 50, spare_variations: each(0, 5) }
  var trial = Trial([[0, 1], [1, 2, 3]], options), rng = random.new(each(0..3))
  numbers = List.filled_by(14, n => Modifier(u32.wrap(n - 7)))
  for _ in 0..300 {
    item = trial.pick(u8(rng.below(3)))
    modifier = numbers[rng.below(numbers.size)]
    choices = List.filled_by(rng.below(16), _ => numbers[rng.below(numbers.size)])
    match rng.below(8) {
      0 => trial.open(0xffff_ffff, choices)
      1..=3 => trial.choose(item, modifier)
      4..=6 => trial.remove(item, modifier)
      else => trial.close(item)
    }
  }
}

// The proofs are about calls that return, so this is mostly here to find one that panics. It has
// more groups than the filter has bits, and items that hover around the most that fit in a row.
test "the table agrees with the model on a large menu" (seed: u16, room: (Few, Few)) {
  var rng = random.new(seed)
  numbers = List.filled_by(60, _ => Modifier(rng.below(1 << 32)))
  groups = List.filled_by(40, _ => rng.sample(numbers, rng.between(2, 3)))
  var trial = Trial(groups, Options { transitions: Int(room.0) + 1, spare_variations: room.1 })
  for _ in 0..60 {
    item = trial.pick(u8(rng.below(3)))
    choices = rng.sample(numbers, rng.between(5, 9))
    held = trial.model.open.get(item)?.modifiers.keys().first() else choices[0]
    match rng.below(7) {
      0 => trial.open(0, choices)
      1 | 2 => trial.choose(item, choices[0])
      3 | 4 => trial.remove(item, held)
      5 => trial.swap(held, choices[0])
      else => trial.close(item)
    }
  }
}
