// Ages a slot that has been reclaimed, so that its next variation is its last.
pub fn wear_out(edit tally: Tally) { tally.generation = last_generation - 2 }
