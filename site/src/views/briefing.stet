// The card that says what has changed since last season, and what might be worth doing next.
import ../game
import ../rules/backer { largest_limit, lowest_rate }
import ../rules/money { dollars }
import ../rules/office { Office }

pub view Briefing() {
  live season = game.office.season()
  live offered = game.doors.filter(door => door.asking_price() is not none)
  live refusals = @offered.count(door => door.has_refused())
  live underpriced =
    @offered.count(door => door.is_customer() and door.top_price() != door.premium())
  live bargains =
    game.doors.count(door => door.has_branch and door.is_bargain() and door.asking_price() is none)

  <section class="map-card briefing" aria-label="Briefing">
    <h2>"Open for business"</h2>
    <p class="hint">
      "This season's storms are already fixed. All you can choose is what stands in their way."
    </p>
    <ul>
      if @season > 0 { <li>{price_news(@season)}</li> }
      for news in backer_news(game.office) { <li class="backer-news">{news}</li> }
      if @offered.is_empty() { <li>"Choose a house on your island, and name a price."</li> }
      if @refusals > 0 {
        <li class="danger">
          "{@refusals.with_noun("household has", "households have")} turned you down."
        </li>
      }
      if @underpriced > 0 {
        <li>"{@underpriced.with_noun("customer", "customers")} would pay more."</li>
      }
      if @bargains > 0 {
        <li>"{@bargains.with_noun("bargain is", "bargains are")} marked in green."</li>
      }
      if game.office.branches.size == 1 and not @offered.is_empty() {
        <li>
          "One storm could hit all your roofs. A branch on a distant island would spread them out."
        </li>
      }
    </ul>
    if @refusals + @underpriced > 0 {
      <button
        class="primary"
        data-tip="Asks each top price, and drops any house that would pay less than it claims"
        on.click={game.give(@offered.map(door => door.shrewd_order()))}
      >
        "Reprice every offer"
      </button>
    }
  </section>
}

fn backer_news(office: Office) -> List<Text> {
  var news = List<Text>()

  // An old save has no record of its last terms, and its seasons were all at the lowest rate.
  (before, now) = (office.last_terms?.rate else lowest_rate, office.rate())
  if now != before {
    news.push(
      "The backer's rate is {if now > before { "up" } else { "down" }} from {before}% to {now}%."
    )
  }

  last = office.last_terms else return news
  (grade, most) = (office.grade.letter, largest_limit(office.grade))
  if last.limit is some(limit) and limit > most {
    news.push("At grade {grade}, your limit was cut to {dollars(most)}.")
  }

  if most > largest_limit(last.grade) {
    news.push("Grade {grade} now allows a limit of {dollars(most)}.")
  }

  news
}

fn price_news(season: Int) -> Text {
  (before, now) =
    (game.world.seasons[season - 1].price_level, game.world.seasons[season].price_level)
  percent = (100.0 * F64(now - before) / F64(before)).abs().to_fixed(0)
  if now > before {
    return "Last season's damage has put rivals' prices up by {percent}%."
  }

  if now < before {
    "Rivals have cut their prices by {percent}%."
  } else {
    "Rivals are holding their prices."
  }
}
