// The title, and how the office stands.
import icons { Icon }
import widgets/tabs
import ../game
import ../playback
import ../rules/money { dollars }
import ../rules/world { first_year, season_count }
import ../selection { Screen }
import ./new_game { NewGameDialog }
import ./parts { Figure }

pub view TopBar(on.undo, on.help) {
  var is_starting_over = false
  live season = game.office.season()

  <header id="top-bar" class="top-bar">
    <h1><Icon name={icons.tornado}/>"Under the Eye"</h1>
    <tabs.Tabs
      id="screens"
      aria-label="Screens"
      items={Screen.all}
      selected={selection.screen}
      on.select={selection.show(value)}
    >
      view label(screen) { {screen.title} }
    </tabs.Tabs>
    <dl class="standing">
      <Figure label="Season {@season + 1} of {season_count}" value="{first_year + @season}"/>
      <Figure label="Cash" value={dollars(playback.cash)}/>
      <Figure label="Roofs" value="{game.doors.count(door => door.is_customer())}"/>
      <Figure label="Grade" value={game.office.grade.letter}/>
    </dl>
    <div class="tools">
      <button
        class="ghost icon"
        aria-label="Undo"
        data-tip="Undo"
        disabled={not game.can_undo}
        on.click={on.undo()}
      >
        <Icon name={icons.undo_2}/>
      </button>
      <button
        class="ghost icon"
        aria-label="How to play"
        data-tip="How to play"
        on.click={on.help()}
      >
        <Icon name={icons.circle_question_mark}/>
      </button>
      <button class="ghost" on.click={@is_starting_over = true}>"New game"</button>
    </div>
  </header>
  if @is_starting_over { <NewGameDialog on.close={@is_starting_over = false}/> }
}
