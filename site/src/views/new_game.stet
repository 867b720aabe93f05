// Starting over, on these islands or others.
import widgets/dialog
import ../game
import ../playback
import ../rules/world { Seed }
import ../selection

pub fn random_seed() -> Seed { 1 + Random.below(9999) }

pub fn begin(seed: Seed) {
  playback.skip()
  selection.return_to_map()
  game.start_over(seed)
}

pub view NewGameDialog(on.close) {
  var seed: Seed? = random_seed()

  fn submit() {
    begin(@seed else return)
    on.close()
  }

  <dialog.Dialog aria-label="Start a new game" on.close={on.close()}>
    <form on.submit={submit()}>
      <h2>"Start a new game"</h2>
      <p>"This closes your present office, which is on chain {game.office.seed}."</p>
      <label>
        "Chain number"
        <input inputmode="numeric" value={edit @seed}/>
        <small>
          "From 1 to 999,999. Each always brings the same islands and storms, so a friend can try yours."
        </small>
      </label>
      <footer>
        <button type="button" on.click={on.close()}>"Keep playing"</button>
        <button class="primary" disabled={@seed is none}>"Start"</button>
      </footer>
    </form>
  </dialog.Dialog>
}
