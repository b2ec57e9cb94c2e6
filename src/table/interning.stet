// Works out what a new item's choices or an edit come to, and returns that recipe's slot. It's
// stored if it's new, and the caller then has to hold it.
//
// Each of the two jobs is tried first on a Short, which is fast. If the recipe doesn't fit in a
// row, even for a moment, the job is done again in the table's scratch Recipe, which takes any
// length.

part of variations

import ../interner { recipe_is_sound }
import ../menu { joined_groups_include_both }
import ../order { choices_make_no_clash, edits_make_no_clash, leads_to, same_set_same_list }
import ../recipe { Edit }
import ../row { Short, lanes_are_its_order, row_capacity, size_of }
import ../slots { Slot }

inline fn Table.intern_choices(edit self, dish: Dish, choices: [Modifier]) -> Slot {
  claim @variations.has_only_stored(old @variations, result)
  claim @variations.order_at(result).comes_from(dish, choices, @menu)

  var short = Short.plain(dish)
  for done, modifier in choices {
    invariant short.is_right(@menu) and short.order().comes_from(dish, choices[..done], @menu)

    groups = @filter.groups_of(modifier)
    if not short.choose(modifier, groups, @menu) {
      return @intern_choices_of_any_length(dish, choices)
    }
  }

  proof choices_make_no_clash(short.order(), dish, choices, @menu)
  @variations.intern_short(short)
}

fn Table.intern_choices_of_any_length(edit self, dish: Dish, choices: [Modifier]) -> Slot {
  claim @variations.has_only_stored(old @variations, result)
  claim @variations.order_at(result).comes_from(dish, choices, @menu)

  @scratch.enter(@menu, dish, choices)
  proof choices_make_no_clash(@scratch.order(), dish, choices, @menu)
  @intern_scratch()
}

// The edit is made on a copy of the source's recipe.
inline fn Table.intern_edit(edit self, source: Slot, change: Edit) -> Slot {
  proved require @variations.is_filed(source)

  claim @variations.has_only_stored(old @variations, result)
  claim leads_to((old @variations).order_at(source), change, @variations.order_at(result), @menu)

  record = @variations.records[source]
  if size_of(record.row) > row_capacity { return @intern_edit_of_any_length(source, change) }

  var short = Short.from_row(record.row, record.entry.hash, record.groups)
  proof {
    recipe_is_sound(@variations, source)
    lanes_are_its_order(short)
  }

  spec before = short.order()
  prove before == @variations.order_at(source) and short.is_right(@menu)
  match change {
    :choose(modifier) => {
      groups = @filter.groups_of(modifier)
      if not short.choose(modifier, groups, @menu) {
        return @intern_edit_of_any_length(source, change)
      }
    }
    :remove(modifier) => short.remove(modifier)
  }

  proof edits_make_no_clash(before, change, short.order(), @menu)
  @variations.intern_short(short)
}

fn Table.intern_edit_of_any_length(edit self, source: Slot, change: Edit) -> Slot {
  proved require @variations.is_filed(source)

  claim @variations.has_only_stored(old @variations, result)
  claim leads_to((old @variations).order_at(source), change, @variations.order_at(result), @menu)

  @variations.load(source, edit @scratch)
  match change {
    :choose(modifier) => @scratch.choose(modifier, @menu.rivals_of(modifier))
    :remove(modifier) => @scratch.remove(modifier)
  }

  proof edits_make_no_clash(@variations.order_at(source), change, @scratch.order(), @menu)
  @intern_scratch()
}

// A recipe that ends up fitting in a row is stored as one, so that it has just one stored form.
fn Table.intern_scratch(edit self) -> Slot {
  proved require @scratch.is_valid() and @scratch.order().has_no_clash(@menu)

  claim @variations.has_only_stored(old @variations, result)
  claim @variations.order_at(result) == (old @scratch).order()

  if @scratch.modifiers.size > row_capacity { return @variations.intern_long(@scratch) }
  var short = Short.plain(@scratch.dish)
  for done, modifier in @scratch.modifiers {
    invariant short.is_right(@menu) and short.size == done and short.order().dish == @scratch.dish
    invariant every other: Modifier { short.holds(other) == @scratch.modifiers[..done].has(other) }

    proof joined_groups_include_both(short.groups, @filter.groups_of(modifier))
    short.add(modifier, @filter.groups_of(modifier))
  }

  proof {
    lanes_are_its_order(short)
    same_set_same_list(short.order().modifiers, @scratch.modifiers)
  }

  @variations.intern_short(short)
}
