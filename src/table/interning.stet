// These return the slot of a recipe, and store it if it's new. The caller then has to hold it.

part of variations

inline fn Table.intern_choices(edit self, dish: Dish, choices: [Modifier]) -> Slot {
  claim @variations.has_only_stored(old @variations, result)
  claim @variations.order_at(result).comes_from(dish, choices, @menu)

  var short = Short.plain(dish)
  for done, modifier in choices {
    invariant short.is_right(@menu) and short.order().comes_from(dish, choices[..done], @menu)

    groups = @filter.groups_of(modifier)
    if not short.choose(modifier, groups, @menu) { return @intern_any_choices(dish, choices) }
  }

  proof choices_make_no_clash(short.order(), dish, choices, @menu)
  @intern_short(short)
}

fn Table.intern_any_choices(edit self, dish: Dish, choices: [Modifier]) -> Slot {
  claim @variations.has_only_stored(old @variations, result)
  claim @variations.order_at(result).comes_from(dish, choices, @menu)

  @scratch.enter(@menu, dish, choices)
  proof choices_make_no_clash(@scratch.order(), dish, choices, @menu)
  @intern_scratch()
}

// Finds where an edit leads by making it on a copy of the recipe.
inline fn Table.work_out(edit self, source: Slot, change: Edit) -> Slot {
  proved require @variations.is_filed(source)

  claim @variations.has_only_stored(old @variations, result)
  claim leads_to((old @variations).order_at(source), change, @variations.order_at(result), @menu)

  record = @variations.records[source]
  if size_of(record.row) > row_capacity { return @work_out_any(source, change) }

  var short = Short.from_row(record.row, record.entry.hash, record.groups)
  proof {
    recipe_is_sound(@variations, source)
    lanes_are_its_order(short)
  }

  spec before = short.order()
  prove before == @variations.order_at(source) and short.is_right(@menu)
  match change {
    :choose(modifier) => {
      groups = @filter.groups_of(modifier)
      if not short.choose(modifier, groups, @menu) { return @work_out_any(source, change) }
    }
    :remove(modifier) => short.remove(modifier)
  }

  proof edits_make_no_clash(before, change, short.order(), @menu)
  @intern_short(short)
}

fn Table.work_out_any(edit self, source: Slot, change: Edit) -> Slot {
  proved require @variations.is_filed(source)

  claim @variations.has_only_stored(old @variations, result)
  claim leads_to((old @variations).order_at(source), change, @variations.order_at(result), @menu)

  @variations.load(source, edit @scratch)
  match change {
    :choose(modifier) => @scratch.choose(modifier, @menu.rivals_of(modifier))
    :remove(modifier) => @scratch.remove(modifier)
  }

  proof edits_make_no_clash(@variations.order_at(source), change, @scratch.order(), @menu)
  @intern_scratch()
}

fn Table.intern_scratch(edit self) -> Slot {
  proved require @scratch.is_valid() and @scratch.order().has_no_clash(@menu)

  claim @variations.has_only_stored(old @variations, result)
  claim @variations.order_at(result) == (old @scratch).order()

  if @scratch.modifiers.size > row_capacity { return @variations.intern_long(@scratch) }
  var short = Short.plain(@scratch.dish)
  for done, modifier in @scratch.modifiers {
    invariant short.is_right(@menu) and short.size == done and short.order().dish == @scratch.dish
    invariant every other: Modifier { short.holds(other) == @scratch.modifiers[..done].has(other) }

    proof joined_groups_include_both(short.groups, @filter.groups_of(modifier))
    short.add(modifier, @filter.groups_of(modifier))
  }

  proof {
    lanes_are_its_order(short)
    same_set_same_list(short.order().modifiers, @scratch.modifiers)
  }

  @intern_short(short)
}

inline fn Table.intern_short(edit self, short: Short) -> Slot {
  proved require short.is_right(@menu) and short.order().has_no_clash(@menu)

  claim @variations.has_only_stored(old @variations, result)
  claim @variations.order_at(result) == short.order()

  @variations.intern_short(short)
}
