part of interner

// Whether a record has the same recipe in a new overflow array, unless it was a reclaimed one.
spec fn is_repacked(was: Record, overflow: [Modifier], now: Record, packed: [Modifier]) -> Bool {
  now.tally == was.tally
    and if now.entry.is_filed() {
      now.entry == was.entry
        and now.groups == was.groups
        and now.position == was.position
        and size_of(now.row) == size_of(was.row)
        and is_stored(now.row, packed)
        and order_of(now.row, packed) == order_of(was.row, overflow)
    } else {
      not now.tally.is_kept()
    }
}

proof fn recipes_stay_valid(before: Interner, after: Interner) {
  require before.has_each_recipe_once()
  require every n in 0..after.records.size {
    if after.is_filed(n) {
      before.is_filed(n)
        and after.order_at(n) == before.order_at(n)
        and is_stored(after.records[n].row, after.overflow)
        and after.records[n].entry.hash == before.records[n].entry.hash
    }
  }

  claim after.has_each_recipe_once()
}

proof fn rows_outlast_growth(overflow: [Modifier], more: [Modifier]) {
  claim every row: Row {
    if is_stored(row, overflow) {
      is_stored(row, overflow + more) and order_of(row, overflow + more) == order_of(row, overflow)
    }
  }
}

proof fn repacking_outlasts_growth(
  was: Record,
  overflow: [Modifier],
  now: Record,
  packed: [Modifier],
  more: [Modifier],
) {
  require is_repacked(was, overflow, now, packed)
  claim is_repacked(was, overflow, now, packed + more)
}

proof fn overflow_may_grow(before: Interner, after: Interner, more: [Modifier]) {
  require before.has_each_recipe_once(), after.records == before.records
  require after.overflow == before.overflow + more
  claim after.has_each_recipe_once() and after.has_no_new_recipe(before)

  rows_outlast_growth(before.overflow, more)
}

// Comparing a short row with a stored one is the same as comparing their recipes.
proof fn short_row_is_its_order(interner: Interner, row: Row) {
  require interner.has_each_recipe_once(), is_short(row)
  claim is_stored(row, interner.overflow) and order_of(row, interner.overflow) == order_in(row)
  claim every n, record in interner.records {
    if interner.is_filed(n) {
      (record.row == row) == (interner.order_at(n) == order_in(row))
    }
  }
}
