// The rules, as the player needs them. The children are the list of keys.
import widgets/dialog
import ../rules/backer { highest_rate, largest_limit, lowest_rate, rate_fall, rate_rise }
import ../rules/house { shutter_mph }
import ../rules/money { dollars }
import ../rules/outlook { least_backup_fee }
import ../rules/world { sample_year_count, season_count }

pub view Help(on.close, children: view()) {
  <dialog.Dialog class="help" aria-label="The rules" on.close={on.close()}>
    <h2 tabindex="-1" autofocus>
      "Retire rich after {season_count} seasons, with every claim paid"
    </h2>
    <div class="topics">
      <Topic title="Selling">
        "Each household takes the cheapest offer that it can afford and that meets its needs. A tie goes to your rival. Your offers stand from year to year, but rivals' prices move."
      </Topic>
      <Topic title="Storms">
        "They're fixed before you sell anything. The eye is calm, but the only way into it is through the ring. Strong walls and sheltered streets help, and shutters take {shutter_mph} mph off the wind for good."
      </Topic>
      <Topic title="Bad years">
        "The chart tries your customers against {sample_year_count} years: the century on record, and more from the same climate. It's a guide, and a real season can be worse than all of them."
      </Topic>
      <Topic title="Backup">
        "A backer pays a season's claims above the amount that you choose, until it has paid its limit. The rest are yours again. It charges at least {dollars(least_backup_fee)} a season, and more for customers who'd be hit together, so it pays to spread out."
      </Topic>
      <Topic title="The limit">
        "You can buy up to {dollars(largest_limit(:a))} at grade A, {dollars(largest_limit(:b))} at B and {dollars(largest_limit(:c))} at C. Your limit stands from year to year. A lower grade cuts it to fit, and it never rises by itself."
      </Topic>
      <Topic title="The backer's rate">
        "Its price is multiplied by a rate that begins at {lowest_rate}%. After a season in which it paid more than its fee, that rises by {rate_rise} points, to at most {highest_rate}%. After any other, with or without cover, it falls by {rate_fall}, to at least {lowest_rate}%."
      </Topic>
      <Topic title="Choosing roofs">
        "A house's card says what it adds to your 1-in-100 year: that year's claims with it, less those without. Cover and Drop say how many bankrupt years they'd leave."
      </Topic>
      <Topic title="Claims">
        "You pay your part in the order that claims come in. Your funds are your cash and premiums, less the backer's fee. If they fall short, you're bankrupt, though the backer still pays its part."
      </Topic>
      <Topic title="Your grade">
        "Some households insist on a safe insurer. Risk bankruptcy in at most 1% of the sample years to be grade A next season, or in at most 4% to be grade B."
      </Topic>
      <Topic title="Undo">
        "Each press takes back one more step: a price, a branch, shutters, the backup, going on to the next year, closing the books or starting a new game. It can't take back “Let the storms come”, or anything before that. A reload or another tab's move makes it forget too."
      </Topic>
    </div>
    children()
    <p class="hint">"On the map, + and − zoom, the arrows move, and 0 shows it all."</p>
    <footer><button class="primary" on.click={on.close()}>"Back to work"</button></footer>
  </dialog.Dialog>
}

view Topic(title: Str, children: view()) {
  <div><h3>{title}</h3><p>children()</p></div>
}
