// Gives each dish and set of modifications one number, and counts the open items of each, so that a
// kitchen screen can total identical items however they were entered.

pub module

import ./src/menu

pub type Dish = menu.Dish
pub type Modifier = menu.Modifier
pub type Menu = menu.Menu
