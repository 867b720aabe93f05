// The chart of bad years, and the card that tells of one of them.
import browser
import ../game
import ../paint/bad_years { bar_count, paint_bad_years, rank_at }
import ../paint/chart { chart_pen, chart_width }
import ../paint/colors
import ../rules/money { dollars, short_dollars }
import ../rules/world { sample_year_count, sample_year_name }
import ../selection
import ../sight
import ./map { zoom_all_the_way_out }
import ./parts { Card, Figure, Key, SplitFigures }

fn map_year(rank: Size) {
  selection.choose(:bad_year(rank))
  zoom_all_the_way_out()
  sight.scroll_to_map_if_hidden()
}

pub view BadYears() {
  task repaint {
    restart on game.office, selection.chosen_rank

    await next_draw()
    pen = chart_pen(document.element("canvas#bad-years")) else return
    paint_bad_years(pen, game.outlook, selection.chosen_rank)
  }

  <section aria-label="Bad years">
    <header>
      <h2>"Your {bar_count} worst years in {sample_year_count}"</h2>
      if game.outlook.policies > 0 {
        <button class="link" on.click={map_year(0)}>"Map the worst"</button>
      }
    </header>
    <div class="chart">
      <canvas
        id="bad-years"
        class="chart-canvas"
        role="img"
        aria-label="A chart of sample years. The worst brings {dollars(game.outlook.years[0].claimed)} of claims."
        // A finger's pointerup would be too soon, since a typed price isn't saved until after it.
        on.mouseup={map_year(rank_at(event.x * chart_width / event.width))}
      ></canvas>
      if game.outlook.policies == 0 {
        <p class="hint">"Cover a roof, and see here what a bad year would cost you."</p>
      }
    </div>
    <p class="legend">
      <Key color={colors.office} label="You pay"/>
      <Key color={colors.backer} label="Backer pays"/>
      <Key color={colors.unpaid} label="Unpaid"/>
      <Key class="line" color="white" label="Your funds"/>
      <Key class="dot" color="white" label="The same roofs, if no storm could hit two of them"/>
    </p>
    <Clustering/>
  </section>
}

view Clustering() {
  live year = game.outlook.hundred_year()

  <dl class="tiles">
    <Figure label="1-in-100 year" value={short_dollars(@year.claimed)}/>
    <Figure label="Roofs it hits" value="{@year.roofs} of {game.outlook.policies}"/>
    <Figure
      label="Clustering"
      value={if game.outlook.clustering() is some(times) { "{times.to_fixed(1)}×" } else { "–" }}
      tabindex="0"
      data-tip="How many times worse a 1-in-100 year is because your customers share their storms"
    />
  </dl>
}

pub view BadYearCard(rank: Size) {
  live year = game.outlook.years[rank]

  <Card
    title={sample_year_name(@year.index)}
    subtitle="Number {rank + 1} of your {bar_count} worst years"
  >
    <p>
      "These storms would bring claims on {@year.roofs} of your {game.outlook.policies.with_noun("roof", "roofs")}."
    </p>
    <SplitFigures stages={game.outlook.funds.stages(@year.claimed)}/>
    <div class="row">
      <button class="small" disabled={rank == 0} on.click={selection.choose(:bad_year(rank - 1))}>
        "A worse year"
      </button>
      <button
        class="small"
        disabled={rank == bar_count - 1}
        on.click={selection.choose(:bad_year(rank + 1))}
      >
        "A milder year"
      </button>
    </div>
  </Card>
}
