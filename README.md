# Under the Eye

Under the Eye is a game for one player who likes a calculated risk. You insure the roofs of a chain of islands, where one hurricane can bring a whole street's claims at once. You have $200,000 and 15 seasons to grow your office, and if you leave a dollar unpaid, it closes.

It's a web page, written in Stet and drawn on 2D canvases. Stet's pages are experimental, and this one has only been tried in Chromium.

## Play a first season

You need Stet, and Node 22.15 or later. Run this in the project's folder, and open the address that it prints.

    stet run --watch

Your first game is on chain 2. A chain's number always brings the same islands and storms, so if you've played before, press New game and enter 2.

1. Press **Conch Key** on the map, and then **Open your office here**. The lines on the sea are the past century's storms.
2. Press **Cover** under Nutmeg Lane. That asks each house's *top price*, the most that it would pay you, and skips any house that would pay less than it claims in an average year. You now have 5 roofs, and $19,356 of premiums.
3. Look at the *desk*, beside or below the map. Its chart has your worst years out of 500 samples, and red means unpaid claims. You'd go bankrupt in 9 of them.
4. Press **Let the storms come**. That's the one press that Undo can't take back. Conrad brings a claim of $13,725, and you end 2027 with $205,631.
5. Press **On to 2028**. That writes the season in your *ledger*, and your offers stand.

In later seasons, you can choose a house and name its price, or fit shutters, which lessen its claims for good. A branch on another island spreads your risk. Each card says what a roof or a street would add to that risk, and a bar of the chart shows its storms on the map.

You can also switch on **Backup cover**. For a fee, another insurer, the *backer*, then takes over a season's claims above an amount that you choose, which is the *threshold*. The most that it pays in a season is the *limit*. With a threshold of $100,000 and a limit of $250,000, claims of $400,000 cost the backer $250,000, and you owe the other $150,000.

Your office has a *grade* of A, B or C, which it earns by the risk that it ran last season. Some households insist on a good one.

The game is saved in the browser. Press `?` for its help and its keys.

## The rules, and what's proved of them

What's *proved* holds for every input, though the proofs don't rule out a panic or a call that never ends. **Whatever isn't called proved below is only tested,** on examples. That includes the islands, the sample years and everything that the page shows. The proofs cover what the office does with one *order*, such as a price or a branch, and not that a button gives the right orders, and all of them.

### The brief's three rules

**A season's storms are fixed before any policy is sold.** All 15 seasons are made from the chain's number alone, and the compiler lets no other code change them.
- It's proved that a season has exactly the world's storms for the first season that the ledger lacks, whatever was sold. They have no outcome until selling stops, and from then on the office refuses every order. It's also proved that the page never saves without first asking whether another tab has moved the game on.
- It's only tested that the page gets the right answer, that it uses its office's own world, and that a reload, Undo or a second tab can't take back a storm. That a save outlasts a killed browser was only tried by hand.
- A browser that can't save says so and plays on. A reload or a second tab then has the last save, which may be from before a storm, and whichever tab next saves wins.

**Each household takes the cheapest offer that it can afford and that meets its needs.** Its needs are a largest deductible and a lowest grade of insurer. Your offer always has that deductible.
- This is proved at every house. A household goes without only if no offer fits, and a tie goes to the rival. The offers are the rivals' quotes at this season's price level, and yours at the price that you asked. The top price wins the house, and a dollar more doesn't.
- It's proved that while the office is selling, it carries out an order if it has the branch and the cash, and changes nothing else. It never buys the same branch or shutters twice. Cover asks the top price wherever that beats the average claims, and touches no other house.
- The amounts are only tested: budgets, average claims, quotes, price levels, and what branches and shutters cost. So is the grade that you earn.

**Every claim divides into whole dollars paid by you, paid by your backer or left unpaid.** You owe the season's claims up to the threshold, the backer pays the next ones up to its limit, and you owe the rest. One claim may cross both lines. A bankruptcy's shortfall isn't shared, and the backer still pays its part, so a later household may be paid in full while an earlier one gets nothing.
- It's proved that each customer claims once for each storm whose damage is above its deductible, for the difference, and that nobody else claims. Claims go storm by storm, then by the moment that the wind struck, and then by house id. You pay nothing on a claim while an earlier one is short.
- It's proved that the three parts are never negative, and add up to the claim. After each claim, the backer has paid exactly what's above the threshold, or its limit if that's less. You haven't paid more than your funds, and nobody has gone unpaid while you have a dollar.
- It's proved that your funds are your cash and premiums, less the backer's fee. If you chose cover and can pay its whole fee, you have a backer on the terms that you chose. Otherwise there's no backer and no fee.
- It's proved that closing a season adds one entry to the ledger, with that season's premiums, fee and division of claims, which follow from the world and the office alone. The cash always agrees with the ledger, and you go bankrupt just when a claim is left short. Nothing else writes in the ledger, though Undo and New game replace the whole office.
- The wind that a house feels, the moment that it strikes and the damage that it does are only tested. The proofs take those as given.

### The backer

Old saves are the one exception to these rules, and are described under Saves.

**No season starts with a larger limit than your grade allows.** The limit is a multiple of $50,000, from $50,000 up to $400,000 at grade A, $250,000 at B and $100,000 at C. It stands from season to season, is cut to fit a lower grade, and never rises by itself. Switching the cover off forgets the threshold and the limit, and switching it on starts at a threshold of $100,000 and the largest limit allowed.
- It's proved that you can set a limit just when you're selling, the cover is on and your grade allows that much. It starts, stands and is cut as above, and moving the threshold leaves it alone. A season's cover has the limit that it had on sale, and the backer never pays more than your grade allows. The dollar amounts are only tested.

**The backer's fee is the price of the risk times its rate, rounded up, and at least $1,000,** even with no customers. The price of the risk is 110% of the backer's average payout over the sample years, within its limit, plus 14% of that payout's standard deviation. The rate begins at 100%. After a season in which the backer paid more than its fee, the rate rises by 25 points, to at most 175%. After any other, with or without cover, it falls by 10, to at least 100%.
- It's proved that the rate follows from the whole ledger in that way, and the fee from the rate, and that the backer never pays a dollar in a season for which it got less than $1,000. The price of the risk is only tested, and so is that the page won't start a season whose fee you can't afford.

### Storms and forecasts

**A storm has a calm eye and a destructive ring.** The eye spares no house, since the ring passes over it first. A house is mended between storms, and its deductible applies to each one.
- It's proved that the wind is calm in the eye and at its peak in the ring. Calm wind does no damage, one storm's claim is never more than the house is worth, and shutters never add damage. That a house under the eye feels the ring is only tested.

**Every storm is on show before its first claim strikes, and until its last has,** unless you skip ahead, look elsewhere, reload or have asked for less motion.
- It's proved that the stretch of track that's chosen for showing begins before each claim and ends after it, with room for the storm to fade and for a slow frame. That the page chooses the right stretch, and shows all of it, is only tested.

**What Cover or Drop foretells is what the desk shows once it's pressed.** That's the number of bankrupt years, or that you couldn't afford the fee. A button foretells whenever it would change an offer, even if those years would stay the same.
- It's proved that a forecast is worked out on the office that its orders would leave, by the same code as the desk's odds. There's none just when the orders would change nothing, as when selling has stopped. That a button foretells its own orders, and that the odds are right, is only tested.
- In a tab that has missed another's move, a press only catches up with that move.

**What a roof adds to a 1-in-100 year** is that year's claims with the household as a customer, less those of the 1-in-100 year without it. The two may be different years. This is only tested.

### The controls

**Undo takes back the last press that changed the game, but never a storm.** Each press goes back one more *step*: a price, a branch, shutters, the backup, "On to" the next year, "Close the books", or a new game from any of its three buttons. Looking around is no step, and nor is a new game in place of an untouched one on the same chain. Undo remembers the latest 1,000 steps, and there's no Redo. "Let the storms come" makes it forget them all, as a reload or another tab's move does.
- Afterward, every figure is what it was before that step, and the game is saved. A season that's reopened and closed again is in the ledger once, with the same figures.
- A report, an ending or another chain comes back on the map, with no card. A report is whole, and its storms don't play again. Otherwise you're left looking at the same thing.
- A slide is one step, or none if it leaves the game as it was. It ends when the slider is let go. A run of keys on one slider is one slide, until the focus leaves it or another step is taken or taken back. A swipe that was meant to scroll may move a slider, and Undo takes that back. A price slider with no offer rests at $0, so a drag that ends there offers a free policy, which is a step.
- Undo's key works in the price field too, which then shows the offer. If the field's text hasn't been entered, or is mistyped, the key only puts back the standing price. Other text fields keep the key for their own typing.
- It's proved that the page never stops the selling without first having Undo forget, which leaves it no step. A move that changes nothing adds no step, and nor does a slide that comes back to its start. A press or a new slide that changes the game leaves one.
- The rest is only tested, beside a plain stack. After slides and typing, those tests compare mostly the settings. Every page test also checks that Undo has no step while the storms are in sight.

**No season starts while the price field shows something that isn't a price.** A price is a whole number of dollars, which may begin with one dollar sign and have commas as the page writes them, in any browser's language. An empty field withdraws the offer. Anything else changes no price, and the card says so for as long as it's there. Asking for the storms then brings the field into view, with the focus. Setting or withdrawing that price in another way replaces the text, and leaving the card drops it.
- It's proved that the page never stops the selling without first finding that the field in its own tab isn't mistyped. Reading the text, and starting at that price, are only tested.

**Pressing again where "On to" the next year was changes nothing,** however long after. The desk's odds take that place, and "Let the storms come" is just above them. This is only tested.

**What you need to see comes into view,** in any window down to 360 × 640, held either way. This is only tested, in nine windows.
- Once the storms start, the whole map is in view and clear of the desk's button. It comes back if the phone is turned, or you return from another screen.
- Choosing a house or an island shows its card's heading, and as much of the card as fits. While the storms are crossing, the map comes first, so a window with no room for both leaves the card below it.
- "Map the worst" or a bar shows the whole map, zoomed out. "A worse year" and "A milder year" neither scroll nor zoom.
- A choice scrolls nothing if it's in view already.

### Saves

**A save is checked as it's read.** It's refused if its cash doesn't agree with its ledger, or its grade couldn't buy its limit. You're then told, and get a new game. Nothing checks that a save was reached by fair play.

**An old save keeps its islands, storms, cash and ledger.** It may be from before there were limits, or a least fee.
- If its storms are in sight, cover that was sold with no limit is settled with none, at a rate of 100%. Once it's on sale, any cover starts at the most that its grade allows, and its rate is what its whole ledger has earned. The briefing doesn't call that first limit a cut.
- Its ledger may have fees under $1,000. A season that it hasn't closed is settled with today's least fee, or with no backer if the office can't pay.
- It's proved that cover with no limit is charged at 100%, and that any cover on a season that starts now has a limit. That an old save is read this way is only tested, on one that the last version without limits wrote.

### Other choices where the brief is silent

- The 500 sample years are the century on record and 400 more from the same climate. None is a season that you'll play.
- The chart's dashed line is your funds. A bar's red begins higher, by what the backer has paid below it.
- Rivals never fail, and don't notice shutters. Their prices rise after damage, and sink after calm seasons.
- Each season's briefing tells of a changed rate and a newly allowed limit even with the cover off.

## The code

    stet test     # The page tests need Chromium, and take some minutes.
    stet prove

All of it is in site/src.

| Where | What it has |
|-|-|
| rules/ | The rules and their claims, with no vars or views. office_limit.stet tells how old saves are read. |
| game.stet | The office, its save and Undo's steps. |
| selection.stet | The screen and the card that the player has chosen. |
| playback.stet | The storms' progress across the map. |
| sight.stet | All that scrolls the page. |
| paint/ | What's drawn on the canvases. |
| views/ | The markup and its handlers. A season starts in season_start.stet. |
| app.stet | The page, its keys, and the claims that cover every handler. |

A save holds only the office and its chain's number, so a change to how worlds are made would change the islands under a saved game.

The tests of x.stet are beside it in x.tests, or at its foot if they're a few lines. The page tests read back figures, tables and pixels of the canvases. Four files go by their subject: views/undo_key.tests and views/undo_slides.tests go on from undo.tests, views/keyboard.tests plays without a mouse, and rules/model.tests plays generated games beside a plain model.

What the tests share is in helpers/. There, offices.tests and houses.tests have things to begin with, playing.tests presses and types, reading.tests reads the page and its save, and pixels.tests has places, colors and drags. The two small worlds are in rules/world.tests, since no other module may build a `World`.

The page uses Stet's look, data_table, dialog, tabs, tooltips, shortcuts, icons, undo and gestures.
- It leaves zoomable's frame, because the map is painted afresh at each scale to stay sharp. It does use zoomable's rules and buttons.
- It leaves panes, because the desk has a width that suits its chart, and goes below the map in a narrow or short window.
- It leaves toasts, because each action's result stays in view, on a card or on the desk.
