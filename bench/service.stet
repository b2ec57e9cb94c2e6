// Times a busy kitchen's service, in which a screen reads all the totals after every 50 items. With
// an argument, it times an odd variant instead: `long`, `clashing`, `sparse`, `cramped` or `tiny`.
//
// Standard output only has a checksum of what the screen read, so two builds should agree on it.

import variations { Item, Options, Table }
import ./shift { Order, Shift }

const shift_size = 100_000
const items_per_screen = 50

fn enter(edit kitchen: Table, shift: Shift, order: Order) -> Item {
  (start, end) = (Int(order.start), Int(order.start) + order.size)
  if order.is_whole { return kitchen.open(order.dish, shift.modifiers[start..end]) }

  item = kitchen.open(order.dish)
  for at in start..end {
    if shift.is_removal[at] {
      kitchen.remove(item, shift.modifiers[at])
    } else {
      kitchen.choose(item, shift.modifiers[at])
    }
  }

  item
}

// The checksum doesn't depend on the order of the lines, or on the variations' numbers.
fn read_screen(kitchen: Table) -> u64 {
  var checksum: u64 = 0
  for total in kitchen.totals() {
    var line = u64(total.dish) +% (u64(total.waiting) <<% 32)
    for modifier in total.modifiers { line = line *% 31 +% u64(modifier) }
    checksum +%= line *% line +% u64(total.variation != 0)
  }

  checksum
}

fn serve(shift: Shift, repeats: Int, options: Options = Options {}) {
  start = Clock.monotonic()
  var kitchen = Table.new(shift.menu(), options), open = Deque<Item>()
  var checksum: u64 = 0, until_screen = items_per_screen
  for _ in 0..repeats {
    for order in shift.orders {
      open.push_back(enter(edit kitchen, shift, order))
      for _ in 0..order.served {
        oldest = open.pop_front() else panic("the shift only serves what's open")
        kitchen.close(replace(edit open[order.skipped], oldest))
      }

      until_screen -= 1
      if until_screen == 0 {
        checksum +%= read_screen(kitchen)
        until_screen = items_per_screen
      }
    }

    while open.pop_front() is some(item) { kitchen.close(item) }
  }

  report(checksum, Clock.monotonic() - start, repeats * shift.orders.size)
  edits = shift.orders.sum(order => if order.is_whole { 0 } else { Int(order.size) }) * repeats
  Log.line("{100 - kitchen.stats().misses * 100 / edits}% of edits were remembered")
}

// Each table takes just ten items, so this mostly times making one.
fn serve_tiny(shift: Shift, repeats: Int) {
  start = Clock.monotonic()
  menu = shift.menu()
  var checksum: u64 = 0
  for _ in 0..repeats {
    var kitchen = Table.new(menu)
    for order in shift.orders { _ = enter(edit kitchen, shift, order) }
    checksum +%= read_screen(kitchen)
  }

  report(checksum, Clock.monotonic() - start, repeats * shift.orders.size)
}

fn report(checksum: u64, time: Duration, items: Int) {
  Console.print("checksum {checksum}")
  Log.line("{time}, or {(time.float_seconds() * 1e9 / F64(items)).to_fixed(1)} ns an item")
}

fn main() {
  match Env.args() {
    [] => serve(Shift(shift_size), 300)
    ["long"] => serve(Shift(shift_size, extra: 8), 10)
    ["clashing"] => serve(Shift(shift_size, clashing: true), 100)
    ["sparse"] => serve(Shift(shift_size, spacing: 1 << 23), 100)
    ["cramped"] => serve(Shift(shift_size), 100, Options { transitions: 1, spare_variations: 0 })
    ["tiny"] => serve_tiny(Shift(10), 20_000)
    else => panic("the loads are long, clashing, sparse, cramped and tiny")
  }
}
