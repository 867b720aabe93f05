// The desk while the storms cross the map, and after they've gone.
import ../game
import ../paint/colors
import ../playback
import ../rules/money { dollars, signed_dollars }
import ../rules/outcome { Claim, total_of }
import ../rules/storm { Storm, category }
import ../rules/world { first_year, season_count }
import ../selection
import ./claims_table { ClaimsTable }
import ./parts { Figure, SplitFigures }

pub view Report() {
  live year = first_year + game.office.season()
  live result = game.outlook.premiums - game.outlook.backup_paid - playback.paid.office

  <section aria-label="Storms">
    <h2>"The storms of {@year}"</h2>
    <ul class="storms">
      for index, storm in playback.arrived_storms key index {
        <StormLine index={index} storm={storm}/>
      }
    </ul>
  </section>
  <section aria-label="Claims">
    <h2>{playback.claims.size.with_noun("claim", "claims")}</h2>
    <SplitFigures stages={game.outlook.funds.stages(playback.paid.total())}/>
    <div role="status">
      if claim_that_ended_cover() is some(last) {
        <p class="used-up warning">
          "The claim at {game.doors[last.loss.house].house.address()} used up your backer's limit of {dollars(playback.paid.backer)}."
        </p>
      }
    </div>
  </section>
  <section aria-label="Result">
    <dl class="figures result">
      <Figure label="Premiums" value={signed_dollars(game.outlook.premiums)}/>
      <Figure label="Backer's fee" value={dollars(-game.outlook.backup_paid)}/>
      <Figure label="Your part of the claims" value={dollars(-playback.paid.office)}/>
      <Figure class="total" label="Change in cash" value={signed_dollars(@result)}/>
    </dl>
  </section>
  if not playback.claims.is_empty() {
    <section aria-label="Each claim"><ClaimsTable claims={playback.claims}/></section>
  }
  <footer>
    if playback.position is none {
      <p class="verdict" role="status">{verdict(@result)}</p>
      <button
        class="main-button primary"
        autofocus
        on.click={
          selection.return_to_map()
          game.close_books()
        }
      >
        if playback.paid.unpaid > 0 or game.office.season() + 1 == season_count {
          "Close the books"
        } else {
          "On to {@year + 1}"
        }
      </button>
    } else {
      <button class="main-button" autofocus on.click={playback.skip()}>"Skip to the end"</button>
    }
  </footer>
}

// The claim that used up the backer's limit, once it has struck.
fn claim_that_ended_cover() -> Claim? {
  if game.outlook.funds.backing?.limit != playback.paid.backer { return none }
  playback.claims.last_where(it => it.split.backer > 0)
}

fn verdict(change_in_cash: Int) -> Str {
  paid = playback.paid
  if paid.unpaid > 0 {
    return "The safe is empty, and people are still waiting. You're bankrupt."
  }

  if paid.total() > game.office.cash + game.outlook.premiums {
    return "Without your backer, that would have been the end."
  }

  if paid.total() == 0 { return "Not one claim. It won't always be so." }
  if change_in_cash < 0 {
    "A hard season, but every claim was paid."
  } else {
    "Every claim was paid, and you lost nothing."
  }
}

view StormLine(index: Int, storm: Storm) {
  live claims = playback.claims.filter(it => it.loss.storm == index)

  <li style.border-color={colors.of_category(category(storm.peak_wind))}>
    <b>{storm.name}</b>
    <b>{dollars(total_of(@claims).total())}</b>
    <small>"{storm.strength()}, {storm.peak_wind} mph"</small>
    <small>{@claims.size.with_noun("claim", "claims")}</small>
  </li>
}
