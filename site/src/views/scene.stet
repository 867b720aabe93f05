// What's painted on the map at this moment of the game, from the sea up.
import ../game
import ../paint/houses
import ../paint/hurricane { paint_hurricane }
import ../paint/pen { Pen, stroke_circle }
import ../paint/terrain
import ../paint/tracks
import ../playback
import ../selection { Selection }

pub fn paint_scene(pen: Pen, hovered: Selection?) {
  terrain.paint_sea(pen)
  for island in game.world.islands { terrain.paint_shallows(pen, island) }
  if game.outcome is none { paint_history(pen) }
  for island in game.world.islands { terrain.paint_land(pen, island) }
  if selection.chosen_rank is some(rank) { paint_sample_year(pen, game.outlook.years[rank].index) }
  paint_aftermath(pen)
  for door in game.doors { houses.paint_house(pen, door) }
  if game.office.is_selling {
    for door in game.doors { houses.paint_sales_mark(pen, door) }
  }

  paint_halo(pen, hovered, "#ffffff80")
  paint_halo(pen, selection.chosen, "#ffffff")
  paint_weather(pen)
}

fn paint_aftermath(pen: Pen) {
  for index, storm in playback.arrived_storms {
    progress = if playback.position is some(here) and here.storm == index {
      here.progress
    } else {
      1.0
    }

    if progress >= 0.0 { tracks.paint_swath(pen, storm, progress) }
  }

  for filed in playback.claims {
    houses.paint_wreckage(pen, game.doors[filed.loss.house].house, filed.loss.amount)
  }
}

fn paint_weather(pen: Pen) {
  here = playback.position else return
  storm = playback.arrived_storms.last() else return
  paint_hurricane(pen, storm, here.progress, playback.showing_of(here.storm).opacity(here.progress))
}

// With a place chosen, only the storms that struck it are shown.
fn paint_history(pen: Pen) {
  if selection.chosen is not none {
    tracks.paint_past_tracks(pen, selection.past_hurricanes, is_bold: true)
  } else if game.office.is_finished() {
    for season in game.world.seasons[..game.office.season() + 1] {
      tracks.paint_past_tracks(pen, season.storms, is_bold: true)
    }
  } else {
    for storms in game.world.past_century() { tracks.paint_past_tracks(pen, storms) }
  }
}

fn paint_sample_year(pen: Pen, index: Size) {
  for storm in game.world.sample_years[index] { tracks.paint_swath(pen, storm, 1.0) }
  for door in game.doors {
    if not door.is_customer() { continue }
    risk = game.world.households[door.house.id].risk(door.has_shutters)
    houses.paint_wreckage(pen, door.house, risk.claims_by_year[index])
  }
}

fn paint_halo(pen: Pen, around: Selection?, color: Str) {
  some(:house(id)) = around else return
  door = game.doors.get(id) else return
  stroke_circle(pen, door.house.place, 19.0, color, 2.5)
}
