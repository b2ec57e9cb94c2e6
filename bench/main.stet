// Times the table beside a plain Map of sorted lists, on the same orders, and panics if their
// totals differ. Each order replaces the oldest open item, and is then edited three times.

import random
import variations { Dish, Item, Menu, Modifier, Table }

data Load { name: Text, open_items: Int, dishes: Int, modifiers: Int }
data Order { dish: Dish, first: Modifier, second: Modifier, removed: Modifier }

const order_count = 3_000_000
const calls_per_order = 5

const loads: List<Load> = [
  Load { name: "usual orders", open_items: 300, dishes: 20, modifiers: 8 },
  Load { name: "varied orders", open_items: 300, dishes: 80, modifiers: 40 },
  Load { name: "one-off orders", open_items: 300, dishes: 1000, modifiers: 10_000 },
  Load { name: "a million waiting", open_items: 1_000_000, dishes: 1000, modifiers: 10_000 },
]

// Low numbers are the popular ones.
fn skewed(edit rng: random.Rng, count: Int) -> Int { rng.below(rng.below(count) + 1) }

fn orders_for(load: Load) -> List<Order> {
  var rng = random.new(1)
  List.filled_by(order_count, _ => Order {
    dish: Dish(skewed(edit rng, load.dishes)),
    first: Modifier(skewed(edit rng, load.modifiers)),
    second: Modifier(skewed(edit rng, load.modifiers)),
    removed: Modifier(rng.below(load.modifiers)),
  })
}

// Modifiers clash in pairs: 0 with 1, 2 with 3, and so on.
fn rival_of(modifier: Modifier) -> Modifier { modifier ^ 1 }

fn run_table(load: Load, orders: [Order]) -> Table {
  var menu = Menu.new()
  for n in 0..load.modifiers {
    menu.declare_incompatible([Modifier(n), rival_of(Modifier(n))])
  }

  var kitchen = Table.new(menu), open = Deque<Item>()
  for order in orders {
    if open.size == load.open_items and open.pop_front() is some(oldest) { kitchen.close(oldest) }
    item = kitchen.open(order.dish)
    kitchen.choose(item, order.first)
    kitchen.choose(item, order.second)
    kitchen.remove(item, order.removed)
    open.push_back(item)
  }

  kitchen
}

type Line = (Dish, List<Modifier>)
type Plain { waiting: Map<Line, Int> = Map() }

fn Plain.add(edit self, line: Line, count: Int) {
  edit waiting = @waiting.get_or_insert(line, 0)
  waiting += count
  if waiting == 0 { _ = @waiting.swap_remove(line) }
}

fn Plain.choose(edit self, edit line: Line, modifier: Modifier) {
  @add(line, -1)
  line.1.retain(held => held != modifier and held != rival_of(modifier))
  line.1.push(modifier)
  line.1.sort()
  @add(line, 1)
}

fn Plain.remove(edit self, edit line: Line, modifier: Modifier) {
  @add(line, -1)
  line.1.retain(held => held != modifier)
  @add(line, 1)
}

fn run_plain(load: Load, orders: [Order]) -> Plain {
  var plain = Plain {}, open = Deque<Line>()
  for order in orders {
    if open.size == load.open_items and open.pop_front() is some(oldest) { plain.add(oldest, -1) }
    var line: Line = (order.dish, [])
    plain.add(line, 1)
    plain.choose(edit line, order.first)
    plain.choose(edit line, order.second)
    plain.remove(edit line, order.removed)
    open.push_back(line)
  }

  plain
}

fn per_call(time: Duration) -> Text {
  "{(time.float_seconds() * 1e9 / F64(order_count * calls_per_order)).to_fixed(1)} ns"
}

fn main() {
  for load in loads {
    orders = orders_for(load)
    start = Clock.monotonic()
    kitchen = run_table(load, orders)
    table_done = Clock.monotonic()
    totals = kitchen.totals()
    totals_done = Clock.monotonic()
    plain = run_plain(load, orders)
    plain_done = Clock.monotonic()

    lines = Map.of(totals, total => ((total.dish, total.modifiers.list()), Int(total.waiting)))
    if lines != plain.waiting or lines.size != totals.size { panic("the totals differ") }

    stats = kitchen.stats()
    Console.print("{load.name}:")
    Console.print("  a call takes {per_call(table_done - start)}")
    Console.print("  a plain Map takes {per_call(plain_done - totals_done)}")
    Console.print("  {100 - stats.misses * 100 / (order_count * 3)}% of edits were remembered")
    Console.print("  {totals.size} lines were listed in {totals_done - table_done}")
  }
}
