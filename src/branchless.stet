// For conditions that the processor can't predict, where a branch would cost more than both sides.

// Chooses between two values without a branch. The compiler would make one for an `if` whose side
// is read from memory. The mask is all ones if the condition holds, and otherwise 0.
pub inline fn pick(condition: Bool, yes: u32, no: u32) -> u32 {
  claim result == if condition { yes } else { no }

  no ^ ((yes ^ no) & (0 -% u32(condition)))
}
