# Under the Eye

A game about insuring the roofs of a chain of islands, where one hurricane can bring a whole street's claims at once. You have $200,000 and 15 seasons. Leave a dollar unpaid, and the office closes.

It's a web page written in Stet, and drawn on 2D canvases. Stet's pages are experimental, and this one has only been tried in Chromium.

    stet run --watch    # serves the game, and needs Node 22.15 or later
    stet test           # the page tests need Chromium
    stet prove

## How to play

1. Choose an island, by the century of storm tracks on the sea.
2. Choose a house and name a price, or cover a street at its top prices. Shutters lessen a house's claims for good.
3. Watch the chart of your worst sample years, where red is bankruptcy. Press a bar to see its storms on the map. Buy backup cover, or spread out to other islands. Each card says what a roof or a street would add to the risk.
4. Let the storms come. That's the one press that Undo can't take back.

The game is saved in the browser. A chain's number, under New game, always brings the same islands and storms. Press `?` for the rules and the keys.

## The rules that it keeps

Each rule says which part of it is proved. Two gaps apply to them all:
- The proofs don't rule out a panic, or a call that never ends.
- An *order* is one decision, such as a house's price, a branch or the backer's limit. What the office does with one order is proved. That a button gives it the right orders, and all of them, is only tested. So is everything that the page shows.

A *handler* is the code that runs for a press, a key or any other event.

**A season's storms are fixed before any policy is sold.** A `World` makes all 15 seasons from the seed alone, and the compiler lets no other file change one.
- Proved: a season's outcome has exactly the world's storms for the first season that the ledger lacks, whatever was sold. There's no outcome until selling stops, and from then on the office refuses every order.
- Proved: no handler saves without first asking whether another tab has moved the game on.
- Only tested: that it gets the right answer, that the page uses its office's own world, and that a reload, Undo or a second tab can't take back a storm while the browser can save. That a save outlasts a killed browser was only tried by hand.
- A limit: a browser that can't save says so and plays on. A reload or a second tab then has the last save, which may be from before a storm, and whichever tab next saves wins.

**Undo takes back the last press that changed the game, but never a storm.** Each press goes back one more step, newest first: a price, a branch, shutters, the backup, "On to" the next year, "Close the books", or a new game from any of its three buttons. Looking around is no step. "Let the storms come" can't be taken back, or the player could sell knowing the storms, so it makes Undo forget the earlier steps, as a reload or another tab's move does. There's no Redo.
- Proved: no handler stops the selling without first having Undo forget its steps, which leaves it none.
- Only tested: which presses are steps, their order, and that Undo has no step for as long as the storms are in sight. The last is checked after every event of every page test.
- A limit: it remembers the latest 1,000 steps.

**A slide is one step, or none if it leaves the game as it was.** It ends when the slider is let go. A run of key presses on one slider is one slide, until the focus leaves it or another step is taken or taken back.
- Proved: a move that changes nothing adds no step, and nor does a slide that comes back to its start. A press or a new slide that changes the game leaves a step to take back.
- Only tested: what counts as the same game, when a slide ends, and that Undo brings back what it began with. Drawn runs of drags, swipes, taps and keys on each slider are compared with a plain stack.
- A limit: a swipe that begins on a slider may move it, even if it was meant to scroll the page. Undo takes that back.

**Undo's key takes back one step in the price field too,** and the field then shows the offer. If the field holds text that hasn't been entered, or is mistyped, the key only puts back the standing price. Other text fields keep the key for their own typing. This is only tested, with drawn typing beside a plain stack.

**After Undo, every figure is what it was before the press that was taken back.** The game is saved as after any other move. A report comes back whole, with its storms on the map, and they don't play again.
- Only tested: two random games compare the saved office and the page's figures with those from before each step. They use no slider and type no price, so after those it's mostly the settings that are compared. A report's text and some of its map's pixels are compared with a reload's.

**A season that's reopened and closed again is in the ledger once, with the same figures.**
- Proved: closing a season adds one entry, whose figures follow from the world and the office alone.
- Only tested: that Undo brings back the office as it was before the closing, without that entry.

**Pressing again where "On to" the next year was changes nothing,** however long after. The desk's odds take that place, and "Let the storms come" is just above them.
- Only tested: by mouse, finger and keys, in nine windows from 1280 × 800 down to 360 × 640, held either way.

**No season starts while the price field shows something that the office can't take as a price.** A price is a whole number of dollars, which may begin with one dollar sign and have commas as the page writes them, in any browser's language. An empty field withdraws the offer. Anything else changes no price, and the card says so for as long as it's there. Asking for the storms then brings the field into view, with the focus. Setting or withdrawing that house's price in another way replaces the text, and leaving the card drops it.
- Proved: no handler stops the selling without first finding that the field in its own tab isn't mistyped.
- Only tested: which text is a price and which is mistyped, that a season starts at the price that was typed, and what the card shows.

**Each household takes the cheapest offer that it can afford and that meets its needs.** Its needs are a largest deductible and a lowest grade of insurer.
- Proved: at every door, the offer taken is the cheapest of those that fit the budget and both needs. A household goes without only if none fits, and a tie goes to the rival.
- Proved: those offers are the rivals' quotes at this season's price level, and the office's at the price that was asked. The top price wins the house, and a dollar more doesn't.
- Proved: while it's selling, the office carries out an order if it has the branch and the cash for it, and changes nothing else. It never buys the same branch or shutters twice.
- Proved: Cover's orders ask the top price of each house where that beats its average claims, and touch no other house.
- Only tested: the amounts of budgets, average claims, usual quotes and price levels, what branches and shutters cost, and the grade that the office earns.

**Every claim divides into whole dollars paid by you, paid by your backer or left unpaid.** Claims are paid in the order that the wind struck, and a bankruptcy's shortfall isn't shared. You owe the season's claims up to the threshold, the backer pays the next ones up to its limit, and you owe all the rest. One claim may cross both lines. The backer pays its part even if you go bankrupt, so it can pay a later household in full while an earlier one gets nothing.
- Proved: each customer claims once for each storm whose damage is above its deductible, for the difference. Nobody else claims.
- Proved: claims go storm by storm, then by the moment that the wind struck, and then by house id. The office pays nothing on a claim while an earlier one is short.
- Proved: the three parts are never negative, and add up to the claim. After each claim, the backer has paid exactly the season's claims above the threshold, or the limit that was bought, whichever is less. The office hasn't paid more than it has, and nobody has gone unpaid while it has a dollar left.
- Proved: the office's funds are its cash and its customers' premiums, less the backer's fee. If the player chose cover and the office can pay its whole fee, there's a backer at the chosen threshold and limit. Otherwise there's no backer and no fee.
- Proved: closing a season adds one entry to the ledger, with that season's premiums, fee and division of claims. The cash always agrees with the ledger. The office goes bankrupt just when a claim is left short. No other method of the office that a handler may call writes in the ledger, though a handler can replace the whole office, as Undo and New game do.
- Only tested: the wind that a house feels, the moment that it strikes, and how much damage it does. The proofs above take those as they're given.

**No season starts with a larger limit than the office's grade allows.** The limit is the most that the backer pays in a season. It goes in steps of $50,000, from $50,000 up to $400,000 at grade A, $250,000 at B and $100,000 at C. Switching the cover on starts at the most allowed. The limit then stands from season to season, is cut to fit a lower grade, and never rises by itself.
- Proved: when selling stops, any cover has a limit, which is the one that it had on sale and is no more than the grade allows. The backer never pays more than the grade allows, except in an old save's season, as below.
- Proved: the player can set a limit just when the office is selling, the cover is on and the grade allows that much. Switching on starts at the most allowed, and moving the threshold leaves the limit alone. The next season's limit is the same, or the most that its grade allows if that's less.
- Only tested: the three grades' amounts, the slider, Undo, and what the desk, the briefing and the report say. So is the order of a bar's parts.

**The backer's rate follows from the ledger alone.** It begins at 100%. After a season in which the backer paid more than that season's fee, it rises by 25 points, to at most 175%. After any other, with or without cover, it falls by 10, to at least 100%. The fee is the price of the risk times the rate, rounded up, or the least fee if that's more.
- Proved: the rate is what that rule gives over the whole ledger, and the fee follows from it in that way. The one exception is an old save's season, as below.
- Only tested: the price of the risk.

**A save from before there were limits keeps its islands, storms, cash and ledger.** If its storms are in sight, that season is settled as it was sold: with no limit, at 100%. Once it's on sale, any cover starts at the most that its grade allows, and its rate is what its whole ledger has earned.
- Proved: a season whose cover has no limit is charged at 100%, and any cover on a season that starts now has a limit.
- Only tested: that an old save is read that way, on one that the last version wrote.

**What Cover or Drop foretells is what the desk shows once it's pressed.** That's the number of bankrupt years, or that the fee couldn't be afforded. A button that would change nothing shows nothing.
- Proved: a forecast is worked out on the office that its orders would leave, by the same code as the desk's odds. There's no forecast just when the orders would change nothing, as when selling has stopped.
- Only tested: that each button foretells the orders that it gives, and that the odds are right. That includes the count of bankrupt years, and the warning that the fee couldn't be afforded.
- A limit: in a tab that has missed another's move, a press only catches up with that move.

**What a roof adds to a 1-in-100 year** is all the claims of that year with the household as a customer, less those of the 1-in-100 year without it. The two may be different years. It's only tested, against plain sums for every house of four offices.

**The backer never pays a dollar in a season for which it was paid less than $1,000.** That's its least fee, for each season that the cover is on, even with no customers. A save from before there was a least fee keeps its ledger as it was, and a season that it hasn't closed is settled at today's fee, or with no backer if the office can't pay that.
- Proved: that holds of each season's outcome, and of each entry that's added to the ledger.
- Only tested: that the page won't start a season whose fee can't be afforded.

**Every storm is on show before its first claim strikes, and until its last has,** unless the player skips ahead, looks elsewhere, reloads or has asked for less motion. Once the storms start, the whole map is in view and clear of the desk's button, in any window down to 360 × 640, held either way. It comes back into view if the phone is turned, or the player returns from another screen.
- Proved: the stretch of track that's chosen for showing begins before each claim and ends after it, with room for the storm to fade and for a slow frame.
- Only tested: that the page chooses it by that storm's claims, and then shows the storm all along it. So is the map's place in the window, in nine sizes.

**What the player chooses comes into view.** In those same windows, choosing a house or an island shows its card's heading, and "Map the worst" or a bar shows the whole map. Nothing scrolls if that's in view already. This is only tested.
- A limit: while the storms are crossing, the map comes first. In a window with no room for both, the card stays below it.

**A storm has a calm eye and a destructive ring.** The eye spares no house, since the ring passes over it first.
- Proved: the wind is calm in the eye and at its peak in the ring. Calm wind does no damage, one storm's claim is never more than the house is worth, and shutters never add damage.
- Only tested: that a house under the eye feels the ring's wind.

A save is checked as it's read, and refused if its cash doesn't agree with its ledger, or its limit is one that its grade couldn't buy. The player is told, and gets a new game. Nothing checks that a save was reached by fair play.

Everything else is only tested, including the islands, the sample years and their chart. The page tests read back figures, tables and pixels of the canvases. rules/model.tests plays generated games beside a plain model, in a small world where no two seasons are alike.

## Choices where the brief is silent

- The threshold and the limit are on a season's total.
- Switching the backup off forgets both, so switching it on again starts at $100,000 and the largest limit.
- The briefing tells of a changed rate and a newly allowed limit even with the cover off. It doesn't call an old save's first limit a cut.
- Cover and Drop foretell whenever they'd change an offer, even if the bankrupt years would stay the same.
- When Undo brings back a report, an ending or another chain, it shows the map and closes any card. Otherwise it leaves the player looking at the same thing.
- A card whose heading was out of view comes in as far as it fits. "Map the worst" and a bar also zoom the map out, while "A worse year" and "A milder year" neither scroll nor zoom.
- A price slider with no offer rests at $0, so a drag that ends there offers a free policy, which is a step.
- Starting a new game isn't a step if the game in hand is an untouched one on that chain.
- The chart's dashed line is the amount of your funds. A bar's red begins higher, by what the backer has paid below it.
- A house is mended between storms, and its deductible applies to each one. Your offer always has the largest deductible that the household accepts.
- The 500 sample years are the century on record and 400 more from the same climate. None is a season that you'll play.
- The price of the risk is 110% of the backer's average payout over those years, within its limit, plus 14% of that payout's standard deviation.
- Rivals never fail, and don't notice shutters. Their prices rise after damage, and sink after calm seasons.

## The code

In site/src, rules/ has the rules, with no vars or views. game.stet, playback.stet and selection.stet hold the state, sight.stet scrolls to what's chosen, paint/ draws on the canvases, and views/ has the markup. A save holds only the office and its seed, so a change to how worlds are made would change the islands under a saved game.

The page uses Stet's look, data_table, dialog, tabs, tooltips, shortcuts, icons, undo and gestures. It leaves these parts:
- zoomable's frame, because the map is painted afresh at each scale to stay sharp. It does use zoomable's rules and buttons.
- panes, because the desk has a width that suits its chart, and goes below the map in a narrow or short window.
- toasts, because each action's result stays in view, on a card or on the desk.
