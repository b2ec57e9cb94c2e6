import ./counts { wear_out }
import ./index { bucket_count }
import ./menu { Dish }

// Adds reclaimed slots whose next variation is their last. The interner has to keep no spares.
pub fn add_worn_out_slots(edit interner: Interner, count: Size) {
  held = List.filled_by(count, n => {
    slot = interner.intern_short(Short.plain(Dish(1000 + n)))
    interner.hold(slot)
    slot
  })

  for slot in held {
    interner.release(slot)
    interner.trim()
    wear_out(edit interner.records[slot].tally)
  }
}

pub fn index_size(interner: Interner) -> Size { bucket_count(interner.index) }
pub fn overflow_size(interner: Interner) -> Size { interner.overflow.size }
