#!/bin/sh
# A caller's release proves the package again, without proofs/found/, so it can fail where the
# package's own `stet prove` passes.
set -eu
. test/helpers/caller.sh

release_and_run '[Swapped { item: 4294967296, has_stand_in: true }]' <<'END'
import kitchen/variations { Menu, Table }

fn main() {
  var orders = Table.new(Menu.new())
  _ = orders.open(1, [4])
  Console.print("{orders.swap(4, 5)}")
}
END
