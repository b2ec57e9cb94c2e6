import ./menu { Menu }
import ./recipe { Recipe }

// These are few enough to meet, and include both ends of the range.
type Few = u8 where it < 9

fn numbered(n: Few) -> Modifier { Modifier(u32(n) -% 4) }

test "its edits agree with a Recipe's" (dish: Dish, edits: List<(Bool, Few)>) {
  var short = Short.plain(dish), recipe = Recipe {}
  recipe.enter(Menu.new(), dish, [])
  for (is_removal, n) in edits {
    modifier = numbered(n)
    can_add = recipe.modifiers.size < row_capacity and not recipe.modifiers.has(modifier)
    expect short.can_add(modifier, 0) == can_add
    if is_removal {
      short.remove(modifier)
      recipe.remove(modifier)
    } else if can_add {
      short.add(modifier, 0)
      recipe.choose(modifier, [])
    }

    row = short.row()
    expect row[..size_of(row)] == recipe.modifiers and dish_of(row) == dish
    expect row[size_of(row)..row_capacity].all(lane => lane == padding)
    expect short.hash == recipe.hash and Short.from_row(row, short.hash, 0) == short
  }
}

test "rows that differ in any one lane aren't the same" (row: Row) {
  var other = row
  expect same_rows(row, other)
  other[each(0..8)] ^= 0x8000_0000
  expect not same_rows(row, other)
}

test "a modifier that shares a group with any other is left to Recipe" {
  var short = Short.plain(1)
  short.add(1, 0b001)
  short.add(2, 0b010)
  expect [0b001, 0b110, 0b100].map(groups => short.can_add(3, u32(groups))) == [false, false, true]
}
