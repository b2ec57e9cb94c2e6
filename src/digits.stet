// How an item's or a variation's number is written for another program to read.

// A browser rounds a bare number past 2^53, perhaps to another guest's. So FromText has JSON write
// this as a string, and refuse anything else. StandIn keeps it a number in the bytes format.
pub type Digits = distinct u64

pub Digits is Shown, FromText, StandIn {
  misfit = "must be the digits of a 64-bit number"

  fn text(self) -> Text { "{u64(self)}" }
  fn read(text: Str) -> Digits? { Digits(try text.to_u64()) }
  fn stand_in(self) -> u64 { u64(self) }
  fn from_stand_in(take number: u64) -> Digits? { Digits(number) }
}
