#!/bin/sh
# A program can be released whichever of the package's calls it makes. Which ones it makes changes
# how the package's proofs go, so this tries README.md's examples, every call together, and each call
# alone. Run it from the package's folder after a change to a proof. It takes 5 to 10 minutes.
set -u
. test/helpers/caller.sh

failed=
try() {
  (set -e; release_and_run "$2") >"$scratch/log" 2>&1
  if [ $? = 0 ]; then
    echo "released: $1"
  else
    echo "FAILED: $1"
    cat "$scratch/log"
    failed=yes
  fi
}

for n in $(readme_examples); do
  readme_block stet "$n" >"$scratch/example"
  try "README.md's example $n" "$(readme_block text "$n")" <"$scratch/example"
done

readme_block stet 1 | sed '/^  orders.close(second)/i\
  Console.print("{orders.swap(extra_cheese, 4).size}")' >"$scratch/swapping"
try "README.md's first example with a swap" "$(readme_block text 1)
1" <"$scratch/swapping"

try 'every call' 'true true true
[2] 1 1 true
true true
true 0' <<'END'
import json
import kitchen/variations { Item, Menu, Options, Table, Variation }

fn main() {
  var menu = Menu.new()
  menu.declare_incompatible([1, 2])
  var orders = Table.new(menu, Options { spare_variations: 1 })
  first = orders.open(1, [1, 3])
  second = orders.open(1, [4])
  orders.choose(first, 2)
  variation = orders.remove(first, 3)
  Console.print(
    "{orders.swap(4, 2).size == 1} {orders.variation_of(second) == variation} "
      + "{orders.find(1, [2]) == variation}",
  )

  Console.print(
    "{orders.totals().map(total => total.waiting)} {orders.screen().size} "
      + "{orders.items_of(variation, 1).size} {orders.total(variation) is not none}",
  )

  Console.print(
    "{json.decode<Item>(json.encode(first)) == first} "
      + "{json.decode<Variation>(json.encode(variation)) == variation}",
  )

  is_first_served = orders.serve(variation, 1) == [first]
  orders.close(second)
  Console.print("{is_first_served and not orders.is_open(second)} {orders.stats().open_items}")
}
END

# Each of these is true of an empty table.
while read -r check; do
  try "$check" true <<END
import kitchen/variations { Menu, Table }

fn check(edit orders: Table) -> Bool { $check }

fn main() {
  var orders = Table.new(Menu.new())
  Console.print("{check(edit orders)}")
}
END
done <<'END'
orders.open(1) != 0
orders.choose(1, 2) catch _ { return true }; false
orders.remove(1, 2) catch _ { return true }; false
orders.swap(1, 2).is_empty()
orders.close(1) catch _ { return true }; false
orders.serve(1, 0).is_empty()
orders.items_of(1).is_empty()
orders.screen().is_empty()
not orders.is_open(1)
orders.variation_of(1) is none
orders.find(1) is none
orders.total(1) is none
orders.totals().is_empty()
orders.stats().open_items == 0
END

[ -z "$failed" ]
