// What the player is looking at.
import ./game
import ./rules/storm { Storm }
import ./rules/world { Seed }
import ./sight

pub type Selection = island(index: Size) | house(id: Size) | bad_year(rank: Size)

pub table Screen | title: Str {
  map            | "Map"
  households     | "Households"
  ledger         | "Ledger"
}

pub var screen = Screen.map

// A choice is only good on the chain where it was made, since another tab may start a new game.
var latest: (Seed, Selection)? = none

pub live chosen: Selection? = if @latest is some((seed, selection)) and seed == game.office.seed {
  selection
} else {
  none
}

pub live chosen_rank: Size? = if @chosen is some(:bad_year(rank)) { rank } else { none }

pub live past_hurricanes: List<Storm> = match @chosen {
  some(:island(index)) => game.world.past_hurricanes_at(game.world.islands[index].center)
  some(:house(id)) => game.world.past_hurricanes_at(game.world.households[id].house.place)
  else => []
}

pub fn choose(selection: Selection?) {
  @latest = selection.map(it => (game.office.seed, it))
  @screen = :map
  if selection is some(:island(_) | :house(_)) { sight.show_card() }
}

pub fn show(wanted: Screen) { @screen = wanted }
