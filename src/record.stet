// All that the table keeps for one variation. It's one cache line, so a call that has found a
// recipe already has its count. The records are one array, which the other modules share.

import ./counts { Tally }
import ./index { Entry }
import ./menu { Groups }
import ./row { Row }
import ./slots { Slot }

pub data Record {
  row: Row = [0; 8],
  groups: Groups = 0,
  position: u32 = 0,  // Where it is on its shelf, if it's on one.
  entry: Entry,
  tally: Tally,
}

// Returns the record of a slot that has never been used.
pub fn Record.new(slot: Slot) -> Record { Record { entry: Entry.new(), tally: Tally.new(slot) } }
