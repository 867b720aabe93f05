// The card that says what has changed since last season, and what might be worth doing next.
import ../game

pub view Briefing() {
  live season = game.office.season()
  live offered = game.doors.filter(door => door.asking_price() is not none)
  live refusals = @offered.count(door => door.has_refused())
  live underpriced =
    @offered.count(door => door.is_customer() and door.top_price() != door.premium())
  live bargains =
    game.doors.count(door => door.has_branch and door.is_bargain() and door.asking_price() is none)

  <section class="map-card briefing" aria-label="Briefing">
    <h2>"Open for business"</h2>
    <p class="hint">
      "This season's storms are already fixed. All you can choose is what stands in their way."
    </p>
    <ul>
      if @season > 0 { <li>{price_news(@season)}</li> }
      if @offered.is_empty() { <li>"Choose a house on your island, and name a price."</li> }
      if @refusals > 0 {
        <li class="danger">
          "{@refusals.with_noun("household has", "households have")} turned you down."
        </li>
      }
      if @underpriced > 0 {
        <li>"{@underpriced.with_noun("customer", "customers")} would pay more."</li>
      }
      if @bargains > 0 {
        <li>"{@bargains.with_noun("bargain is", "bargains are")} marked in green."</li>
      }
      if game.office.branches.size == 1 and not @offered.is_empty() {
        <li>
          "One storm could hit all your roofs. A branch on a distant island would spread them out."
        </li>
      }
    </ul>
    if @refusals + @underpriced > 0 {
      <button
        class="primary"
        data-tip="Asks each top price, and drops any house that would pay less than it claims"
        on.click={game.give(@offered.map(door => door.shrewd_order()))}
      >
        "Reprice every offer"
      </button>
    }
  </section>
}

fn price_news(season: Int) -> Text {
  (before, now) =
    (game.world.seasons[season - 1].price_level, game.world.seasons[season].price_level)
  percent = (100.0 * F64(now - before) / F64(before)).abs().to_fixed(0)
  if now > before {
    return "Last season's damage has put rivals' prices up by {percent}%."
  }

  if now < before {
    "Rivals have cut their prices by {percent}%."
  } else {
    "Rivals are holding their prices."
  }
}
