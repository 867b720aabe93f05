// What the player is looking at.
import ./game
import ./rules/storm { Storm }

pub type Selection = island(index: Size) | house(id: Size) | bad_year(rank: Size)

pub var chosen: Selection? = none

pub live chosen_rank: Size? = if @chosen is some(:bad_year(rank)) { rank } else { none }

pub live past_hurricanes: List<Storm> = match @chosen {
  some(:island(index)) => game.world.past_hurricanes_at(game.world.islands[index].center)
  some(:house(id)) => game.world.past_hurricanes_at(game.world.households[id].house.place)
  else => []
}

pub fn choose(selection: Selection?) { @chosen = selection }
