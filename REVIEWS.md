# Reviews

## 2027-01-08, of b5d9da2

Two bugs, both in what Undo counts as a step. I found none in the money, the storms or the save.

### Bugs

Each begins with a new game on chain 2, open on Conch Key. I saw them in Chromium.

**1. One press of Undo takes back several slides, and the setting between them is lost.**
- Input: Cover each street and switch the backup on. Drag the threshold to $200,000 and let go, which makes the fee $17,068. Look at the Ledger, and then the Map. Drag the threshold to $500,000 and let go. Press Undo.
- Right: $200,000, at a fee of $17,068. README.md says that a slide is one step, and that after Undo every figure is what it was before the press that was taken back.
- It gave: $100,000, at a fee of $24,719. No press brings $200,000 back.
- A price goes the same way. Slide 1 Nutmeg Lane to $2,605, close its card, come back and slide it to $6,512. Undo withdraws the offer, where it should give $2,605.
- So does the limit. Slide it from $250,000 to $200,000, let go, and slide it back. Undo leaves it at $250,000, where it should give $200,000.
- A single drag that ends where it began leaves an empty step, so the next Undo does nothing. It should take back the last press that changed the game.

**2. After a typed price, Undo's key doesn't take it back, and then neither does the next press of the button.**
- Input: at 1 Nutmeg Lane, type 900 and press Enter, and then type 4000 and press Enter. Press Ctrl+Z, with the focus still in the field. Then press the Undo button.
- Right: the key brings back the offer of $900, and the button then withdraws it. The ticket says that each press of Undo, or of its key, goes back one more step. Even if the key is meant to undo only typing there, the button should give $900.
- It gave: after the key, the field says 900, but the offer and the save are still at $4,000. More presses of the key take back no step. The button puts 4000 back in the field and leaves the offer at $4,000, so the player is where they began.

### For the owner to decide

- **One press too many can still cost the whole game.** Undo can't take back "Let the storms come", as README.md says, and that button appears just where "On to 2028" was. In the ticket's case 1, I pressed "On to 2028" twice, 0.7 seconds apart. The second press started 2028, which bankrupted the office, and Undo was disabled, with the report of 2027 gone. Should that button move, or ask first?
- **A game that was left for a new one is lost at a reload,** since Undo then forgets it. That's as the ticket says, but "Sail for new islands" still doesn't ask.
- **With the browser's storage full, Undo can't save the game that it brings back.** A new game's save is smaller, so it did replace the old one. Undo showed the old game, with the notice that it couldn't be saved, and a reload gave the new one.
- **Escape drops a valid price that's been typed without Enter, while Close keeps it.** Nothing says that it was dropped.

### What I tried

- Six games in Chromium, four of them to season 15, with random prices, streets, shutters, branches, backup, new games and Undo. A separate model checked each claim's division, the cash, the rate, the limit, the forecasts and Undo's steps. Every season was closed, reopened and closed again. It differed only at the empty step in bug 1, which ended that game.
- 600 chains played to their end through the rules alone, with no panic. An office with 84 roofs stayed quick.
- Prices from $0 to just beyond the largest whole number, odd text as a price or a chain's number, double presses, Undo in a dialog and in the middle of a drag, over 1,000 steps, and Households' selection across an Undo.
- Two tabs, Back to a page that had missed a season, full storage, a save cut short, a save from before there were limits, a killed browser and a phone's window.

## 2027-01-08, a second review, of e90b886

Three more bugs, all in small windows, and none in the figures or the save. The code hasn't changed since the review above, so its two bugs stand.

### Bugs

I saw them in Chromium. The phones are its emulation of one, with touch.

**1. On a phone that's held sideways, a storm wrecks the two southwestern islands out of sight.**
- Input: in a window of 844 × 390, start chain 3, open on Frigate Cay and Cover each street. Press "Let the storms come", and touch nothing.
- Right: the player sees the ring close in on Frigate Cay. README.md says that every storm is on show before its first claim strikes, and until its last has.
- It gave: the page scrolled to its top, where the map's bottom third is behind "Skip to the end" or below the window. Frigate Cay and Saint Orla are in that third. All 11 claims struck, and the cash fell from $265,813 to $0, with no eye or ring in view, but only wisps of cloud at the edge. The storms can't be played again in that game. A window of 667 × 375 hides more of the map.

**2. On a phone, a house that's chosen in Households opens out of sight.**
- Input: in a window of 390 × 800, on chain 2, open on Conch Key. Go to Households, scroll down to 1 Nutmeg Lane and tap it.
- Right: that house's card, with its address and its price field, as in a wide window. Showing it is all that the link is for.
- It gave: the list went, and the screen showed the desk's chart and the backup. The card was above the window, apart from its last line, "All of Conch Key". Nothing on the screen named the house. It's the same for 11 of the island's 16 rows.
- "Map the worst" and the chart's bars go the same way. README.md says "Press a bar to see its storms on the map", but the map stays above the window.

**3. On a small laptop, a press on the backup's switch is lost after the first price is typed.**
- Input: in a window of 1366 × 650, with scroll bars that take up room, open on chain 2's Conch Key. At 1 Nutmeg Lane, type 4000, and without pressing Enter, click the middle of the Backup cover switch.
- Right: the offer is $4,000 and the cover is on, which is what happens at 1400 × 900.
- It gave: the offer was made, but the switch moved 25 pixels down during the press, and the cover stayed off. A second click works. It happens at 1280 × 600 too, and may depend on the fonts.

### For the owner to decide

- **On a phone, a swipe to scroll the page changes the backup if it begins on a slider.** Both sliders span the screen. In the ticket's case 1, one swipe straight down, from near the right of the first slider, moved the threshold from $100,000 to $2,000,000. The season then bankrupted the office, with $157,652 unpaid. A plain slider does the same in Chromium, and the desk shows the new threshold. Should these sliders ignore a scroll?
- **On a phone that's held sideways, choosing an island seems to do nothing.** Its card opens below the window, as does the welcome. A swipe on the map doesn't scroll the page, so the player has to find that a swipe on the top bar does.
- **When the storms end, "On to 2028" takes the focus from an island's sign.** An Enter that was meant for the sign closes the report, though Undo brings it back. A text field keeps the focus.
- **Households' search doesn't go by what the table shows.** `$15,137` finds nothing where `15137` finds that top price, and `1 Goat Path` finds all six houses of the street.
- **In a narrow window, the buttons for Households' selected rows cover the row that Tab has reached,** for about half of the rows.

### What I tried

- The largest tables, on a laptop and on a phone held both ways: all 52 claims of one season, a ledger of 15 seasons, and Households with 87 rows, sorted by each column, searched and selected.
- The wind and the moment of 16,307 strikes on 60 chains, against moving each storm past the house in 8,000 steps. All agreed. Among 7,200 fees, neither a later threshold nor a lower limit ever cost more.
- Storage that's blocked outright, a site without HTTPS, Back with and without the browser's page cache, and a tab that was frozen in mid-storm while another played on.
- Fast presses of Undo and the backup's switch, a held Enter, Undo's key with Caps Lock and a Russian layout, a chain's number in four languages, drags that end on the map or the chart, and zoom across screens.
