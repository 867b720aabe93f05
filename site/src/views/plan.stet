// The desk while policies are on sale: the backup cover, and what the season should bring.
import ../game
import ../rules/backer { largest_limit, limit_step }
import ../rules/money { Dollars, dollars, signed_dollars }
import ../rules/outlook { least_backup_fee }
import ../rules/world { sample_year_count, season_count }
import ./bad_years { BadYears }
import ./parts { Figure, GameSlider }
import ./season_start { StartButton }

// The amounts that the slider stops at. They spread out, to suit an office of any size.
const thresholds: List<Dollars> = [
  0, 10, 25, 50, 75, 100, 125, 150, 175, 200, 250, 300, 350, 400, 500, 600, 700, 800, 1000, 1250,
  1500, 2000, 2500, 3000,
].map(thousands => Dollars(thousands * 1000))

const first_threshold = 100_000

pub view Plan() {
  <BadYears/>
  <Backup/>
  <Forecast/>
  <footer class="season-start">
    <StartButton/>
    <Odds/>
  </footer>
}

view Backup() {
  live most = largest_limit(game.office.grade)

  <section aria-label="Backup">
    <header>
      <h2><label for="backup">"Backup cover"</label></h2>
      <input
        id="backup"
        type="checkbox"
        role="switch"
        checked={game.office.backup_threshold is not none}
        on.change={game.give([:set_backup(if checked { first_threshold } else { none })])}
      />
    </header>
    if game.office.backup_threshold is some(threshold) and game.office.limit() is some(limit) {
      <p>
        "Your backer pays the season's claims above " <b class="threshold">{dollars(threshold)}</b>
      </p>
      <GameSlider
        aria-label="Where the backer takes over"
        aria-valuetext={dollars(threshold)}
        min="0"
        max={thresholds.size - 1}
        value={thresholds.count(stop => stop < threshold)}
        on.input={game.give([:set_backup(thresholds[value])], slider: :threshold)}
      />
      <p>"It pays no more than a limit of " <b class="limit">{dollars(limit)}</b></p>
      <GameSlider
        aria-label="The most that the backer pays"
        aria-valuetext={dollars(limit)}
        min="1"
        max={@most / limit_step}
        value={limit / limit_step}
        on.input={game.give([:set_limit(value * limit_step)], slider: :limit)}
      />
    } else {
      <p class="hint">
        "For a fee, a backer takes over the season's claims above an amount that you choose, up to a limit."
      </p>
    }
    <dl class="figures terms">
      <Figure label="Most that grade {game.office.grade.letter} allows" value={dollars(@most)}/>
      <Figure label="Backer's rate" value="{game.office.rate()}%"/>
    </dl>
  </section>
}

view Forecast() {
  <section aria-label="Forecast">
    <dl class="figures forecast">
      <Figure label="Premiums" value={signed_dollars(game.outlook.premiums)}/>
      <Figure label="Backer's fee" value={dollars(-game.outlook.backup_paid)}/>
      <Figure
        label="Your part of an average year's claims"
        value={dollars(-game.outlook.average_owed())}
      />
      <Figure
        class="total"
        label="Profit in an average year"
        value={signed_dollars(game.outlook.average_profit())}
      />
    </dl>
  </section>
}

view Odds() {
  live grade = game.outlook.next_grade()

  if game.outlook.odds() is :bankrupt_in(ruinous) {
    <p class="odds" role="status">
      <b class={if ruinous == 0 { "success" } else if @grade == :a { "warning" } else { "danger" }}>
        "You'd go bankrupt in {ruinous} of {sample_year_count} sample years."
      </b>
      if game.office.season() + 1 < season_count {
        <span class="hint">"Running that risk earns grade {@grade.letter} for next season."</span>
      }
    </p>
  } else {
    <p class="danger" role="alert">
      "You can't afford the backer's fee of {dollars(game.outlook.backup_quote)}. "
      if game.outlook.funds.cash >= least_backup_fee {
        if game.office.limit() == limit_step {
          "Have it take over later, or go without."
        } else {
          "Lower its limit, have it take over later, or go without."
        }
      } else {
        "It never charges less than {dollars(least_backup_fee)}, so go without."
      }
    </p>
  }
}
