// What the player is looking at.
import ./game
import ./rules/storm { Storm }
import ./rules/world { Seed }
import ./sight

pub type Selection = island(index: Size) | house(id: Size) | bad_year(rank: Size)

pub table Screen | title: Str {
  map            | "Map"
  households     | "Households"
  ledger         | "Ledger"
}

pub var screen = Screen.map

// A choice is only good on the chain where it was made, since another tab may start a new game.
var latest: (Seed, Selection)? = none

pub live chosen: Selection? = if @latest is some((seed, selection)) and seed == game.office.seed {
  selection
} else {
  none
}

pub live chosen_rank: Size? = if @chosen is some(:bad_year(rank)) { rank } else { none }

pub live past_hurricanes: List<Storm> = match @chosen {
  some(:island(index)) => game.world.past_hurricanes_at(game.world.islands[index].center)
  some(:house(id)) => game.world.past_hurricanes_at(game.world.households[id].house.place)
  else => []
}

// Goes to the map, from any screen, and opens this thing's card.
pub fn choose(selection: Selection) {
  @latest = (game.office.seed, selection)
  @screen = :map
  if selection is :island(_) | :house(_) { sight.scroll_to_card() }
}

pub fn close_card() { @latest = none }

// Goes to the map, from any screen, with no card open.
pub fn return_to_map() {
  close_card()
  @screen = :map
}

pub fn show(wanted: Screen) { @screen = wanted }
