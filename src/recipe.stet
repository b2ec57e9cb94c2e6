// A dish and its modifiers in the one form that the table compares: sorted, without repeats, and
// with a hash that doesn't depend on the order of the edits.

import ./menu { Dish, Menu, Modifier }
import ./order { Order, same_set_same_list, swaps_to, terms }

pub type Edit = choose(Modifier) | remove(Modifier)

// The hash is a wrapping sum of one term for the dish and one for each modifier, so an edit only
// has to add or subtract the terms that it changes.
pub data Recipe { dish: Dish = 0, modifiers: List<Modifier> = [], hash: u32 = 0 }

// Starts again from the plain dish, keeping the list's memory, and makes each choice in turn.
pub fn Recipe.enter(edit self, menu: Menu, dish: Dish, choices: [Modifier]) {
  claim @is_valid() and @order().comes_from(dish, choices, menu)

  @dish = dish
  @modifiers.clear()
  @hash = dish_term(dish)
  for modifier in choices { @choose(modifier, menu.rivals_of(modifier)) }
}

// Adds a modifier in place of any of its rivals, which have to be sorted.
pub fn Recipe.choose(edit self, modifier: Modifier, rivals: [Modifier]) {
  claim if is_ascending(old @modifiers) and is_ascending(rivals) {
    is_ascending(@modifiers) and every other: Modifier {
      @modifiers.has(other)
        == (other == modifier or ((old @modifiers).has(other) and not rivals.has(other)))
    }
  }

  claim @dish == old @dish
  claim if (old self).is_valid() and is_ascending(rivals) { @hash == @order().hash() }

  if not rivals.is_empty() { @remove_all(rivals) }
  at = position_for(@modifiers, modifier)
  if @modifiers.get(at) == modifier { return }
  @modifiers.insert(at, modifier)
  @hash +%= modifier_term(modifier)
}

inline fn Recipe.remove_all(edit self, rivals: [Modifier]) {
  claim if is_ascending(old @modifiers) and is_ascending(rivals) {
    is_ascending(@modifiers) and every other: Modifier {
      @modifiers.has(other) == ((old @modifiers).has(other) and not rivals.has(other))
    }
  }

  claim @dish == old @dish
  claim if (old self).is_valid() and is_ascending(rivals) { @hash == @order().hash() }

  spec var seen = 0
  spec before = self
  @modifiers.retain(held => {
    invariant 0 <= seen <= before.modifiers.size
    invariant @hash
      == (
        before.hash
          - terms(before.modifiers[..seen])
          + terms(before.modifiers[..seen].filter(other => not is_among(rivals, other)))
      ).floor_mod(1 << 32)

    prove held == before.modifiers[seen]
    spec seen += 1
    is_rival = is_among(rivals, held)
    if is_rival { @hash -%= modifier_term(held) }
    not is_rival
  })

  prove seen == before.modifiers.size
  spec kept = before.modifiers.filter(other => not is_among(rivals, other))
  prove before.modifiers[..seen] == before.modifiers
  prove @hash == (before.hash - terms(before.modifiers) + terms(kept)).floor_mod(1 << 32)
  prove if before.is_valid() and is_ascending(rivals) { @modifiers == kept } by {
    same_set_same_list(@modifiers, kept)
  }
}

pub fn Recipe.remove(edit self, modifier: Modifier) {
  claim if is_ascending(old @modifiers) {
    is_ascending(@modifiers) and every other: Modifier {
      @modifiers.has(other) == (other != modifier and (old @modifiers).has(other))
    }
  }

  claim @dish == old @dish
  claim if (old self).is_valid() { @hash == @order().hash() }

  at = position_for(@modifiers, modifier)
  if @modifiers.get(at) != modifier { return }
  @modifiers.remove(at)
  @hash -%= modifier_term(modifier)
}

// Takes one modifier off, and adds its stand-in unless that clashes with any that are left. Returns
// whether it then has the stand-in.
pub fn Recipe.swap(edit self, menu: Menu, gone: Modifier, stand_in: Modifier) -> Bool {
  proved require @is_valid()

  claim @is_valid() and swaps_to((old self).order(), gone, stand_in, @order(), menu)
  claim if (old self).order().has_no_clash(menu) { result == @modifiers.has(stand_in) }

  @remove(gone)
  rivals = menu.rivals_of(stand_in)
  if @modifiers.any(held => is_among(rivals, held)) { return false }
  @choose(stand_in, [])
  true
}

pub spec fn Recipe.order(self) -> Order { Order { dish: @dish, modifiers: @modifiers } }

pub spec fn Recipe.is_valid(self) -> Bool { is_ascending(@modifiers) and @hash == @order().hash() }

pub spec fn is_ascending(modifiers: [Modifier]) -> Bool {
  every i in 0..modifiers.size {
    every j in 0..i { modifiers[j] < modifiers[i] }
  }
}

fn position_for(sorted: [Modifier], modifier: Modifier) -> Int {
  claim 0 <= result <= sorted.size
  claim if is_ascending(sorted) {
    every i, other in sorted { (i < result) == (other < modifier) }
  }

  sorted.partition_point(other => other < modifier)
}

pub fn is_among(sorted: [Modifier], modifier: Modifier) -> Bool {
  claim if is_ascending(sorted) { result == sorted.has(modifier) }

  sorted.get(position_for(sorted, modifier)) == modifier
}

// A dish and a modifier may have the same number, so their terms come from different ranges.
pub fn dish_term(dish: Dish) -> u32 { scramble(~u64(dish)) }
pub fn modifier_term(modifier: Modifier) -> u32 { scramble(u64(modifier) + 1) }

// Terms are added up, so they mustn't follow a simple formula of n. With a multiple of n, 1 and 4
// would add up to about the same as 2 and 3, and with a square, so would 1 and 8, and 4 and 7. So
// this multiplies by a copy with some bits flipped, and folds the product's halves together.
fn scramble(n: u64) -> u32 {
  mixed = n *% 0x9e37_79b9_7f4a_7c15
  flipped = mixed ^ 0xbf58_476d_1ce4_e5b9
  u32.wrap(mixed.mul_high(flipped) ^ (mixed *% flipped))
}
