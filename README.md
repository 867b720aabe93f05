# Under the Eye

A game about insuring the roofs of a chain of islands, where one hurricane can bring a whole street's claims at once. You have $200,000 and 15 seasons. Leave a dollar unpaid, and the office closes.

It's a web page written in Stet, and drawn on 2D canvases. Stet's pages are experimental, and this one has only been tried in Chromium.

    stet run --watch    # serves the game, and needs Node 22.15 or later
    stet test           # the page tests need Chromium
    stet prove

## How to play

1. Choose an island, by the century of storm tracks on the sea.
2. Choose a house and name a price, or cover a street at its top prices. Shutters lessen a house's claims for good.
3. Watch the chart of your worst sample years, where red is bankruptcy. Press a bar to see its storms on the map. Buy backup cover, or spread out to other islands.
4. Let the storms come.

The game is saved in the browser. A chain's number, under New game, always brings the same islands and storms. Press `?` for the rules.

## The rules that it keeps

**A season's storms are fixed before any policy is sold.** A `World` makes all 15 seasons from the seed alone, and the compiler lets no other file change one.
- Proved: a season's outcome has exactly the world's storms for that season, whatever was sold. Once selling has stopped, the office refuses every order.
- Only tested: that the page asks for the right season, and that a reload, Undo or a second tab can't take back a storm.

**Each household takes the cheapest offer that it can afford and that meets its needs.** Its needs are a largest deductible and a lowest grade of insurer.
- Proved: at every door, the offer taken is the cheapest of those that fit the budget and both needs. A household goes without only if none fits.
- Only tested: which offers reach a door, and that a tie goes to the rival.

**Every claim divides into whole dollars paid by you, paid by your backer or left unpaid.**
- Proved: the three parts are never negative, and add up to the claim. Given a season's claims and the office's funds, the backer pays exactly what's above the threshold, the office never pays more than it has, and nobody goes unpaid while it has a dollar left. Those funds are its cash and premiums, less the backer's fee, and its cash always agrees with its ledger.
- Only tested: finding who claims and for how much, the order of the claims, and copying their totals into the ledger.

It's also proved that the wind is calm in the eye and at its peak in the ring, that calm wind does no damage, that one storm's claim is never more than the house is worth, and that shutters never add damage. The proofs cover calls that return, and don't rule out a panic.

Everything else is only tested: the islands, a house's distance from a track, the sample years, the backer's fee, grades, and all that the page shows. The page tests read back figures, tables and pixels of the canvases.

## Choices where the brief is silent

- The threshold is on a season's total, and the backer has no upper limit. It pays its part even if you go bankrupt.
- Claims are paid in the order that the wind struck, so it's the latest that go unpaid.
- A house is mended between storms, and its deductible applies to each one. Your offer always has the largest deductible that the household accepts.
- The 500 sample years are the century on record and 400 more from the same climate. None is a season that you'll play.
- The backer charges 110% of its average payout over those years, plus 14% of that payout's standard deviation.
- Rivals never fail, and don't notice shutters. Their prices rise after damage, and sink after calm seasons.

## The code

In site/src, rules/ has the rules, with no vars or views. game.stet, playback.stet and selection.stet hold the state, paint/ draws on the canvases, and views/ has the markup. A save holds only the office and its seed, so a change to how worlds are made would change the islands under a saved game.

The page uses Stet's look, data_table, dialog, tabs, tooltips, shortcuts, icons, undo and gestures. It leaves these parts:
- zoomable's frame, because the map is painted afresh at each scale to stay sharp. It does use zoomable's rules and buttons.
- panes, because the desk has a width that suits its chart, and goes below the map on a phone.
- toasts, because each action's result stays in view, on a card or on the desk.
