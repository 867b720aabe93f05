// The map, with the card and the legend that lie over it.
import ../game
import ../paint/colors
import ../rules/money { dollars }
import ../rules/office { starting_cash }
import ../rules/world { season_count }
import ../selection
import ./bad_years { BadYearCard }
import ./briefing { Briefing }
import ./house_card { HouseCard }
import ./island_card { IslandCard }
import ./map { IslandMap }
import ./parts { Key }

pub view Stage() {
  <div class="stage" tabindex="-1">
    <IslandMap/>
    <Legend/>
    match selection.chosen {
      some(:island(index)) => <IslandCard index={index}/>
      some(:house(id)) => <HouseCard key={id} door={game.doors[id]}/>
      some(:bad_year(rank)) => <BadYearCard rank={rank}/>
      none if game.office.branches.is_empty() => <Welcome/>
      none => if game.office.is_selling { <Briefing/> }
    }
  </div>
}

view Welcome() {
  <section class="map-card welcome">
    <h2>"One storm can take a whole street."</h2>
    if game.is_save_unreadable {
      <p class="danger" role="alert">"Your saved game couldn't be read, so this is a new one."</p>
    } else {
      <p>
        "You have {dollars(starting_cash)} and {season_count} hurricane seasons to grow an insurance office. Leave one dollar of a claim unpaid, and it closes for good."
      </p>
    }
    <p>
      "Each line on the sea is a storm from the past century. Where they crowd together, people pay more, and claim more."
    </p>
    <p class="prompt">"Choose an island for your first office."</p>
  </section>
}

view Legend() {
  <p class="legend map-legend">
    <Key color={colors.office} label="Your roof"/>
    <Key color={colors.rival_roof} label="A rival's"/>
    <Key color={colors.uninsured_roof} label="Uninsured"/>
    <Key
      class="dot"
      color={colors.bargain}
      label="Bargain"
      tabindex="0"
      data-tip="Would pay at least twice its average claims"
    />
    <Key class="dot" color={colors.unpaid} label="Turned you down"/>
    <Key class="line" color={colors.of_category(0)} label="Tropical storm"/>
    <Key class="line" color={colors.of_category(1)} label="Category 1–2"/>
    <Key class="line" color={colors.of_category(3)} label="3"/>
    <Key class="line" color={colors.of_category(4)} label="4–5"/>
  </p>
}
