# Reviews

## 2027-01-08, of b5d9da2

Two bugs, both in what Undo counts as a step. I found none in the money, the storms or the save.

### Bugs

Each begins with a new game on chain 2, open on Conch Key. I saw them in Chromium.

**1. One press of Undo takes back several slides, and the setting between them is lost.**
- Input: Cover each street and switch the backup on. Drag the threshold to $200,000 and let go, which makes the fee $17,068. Look at the Ledger, and then the Map. Drag the threshold to $500,000 and let go. Press Undo.
- Right: $200,000, at a fee of $17,068. README.md says that a slide is one step, and that after Undo every figure is what it was before the press that was taken back.
- It gave: $100,000, at a fee of $24,719. No press brings $200,000 back.
- A price goes the same way. Slide 1 Nutmeg Lane to $2,605, close its card, come back and slide it to $6,512. Undo withdraws the offer, where it should give $2,605.
- So does the limit. Slide it from $250,000 to $200,000, let go, and slide it back. Undo leaves it at $250,000, where it should give $200,000.
- A single drag that ends where it began leaves an empty step, so the next Undo does nothing. It should take back the last press that changed the game.

**2. After a typed price, Undo's key doesn't take it back, and then neither does the next press of the button.**
- Input: at 1 Nutmeg Lane, type 900 and press Enter, and then type 4000 and press Enter. Press Ctrl+Z, with the focus still in the field. Then press the Undo button.
- Right: the key brings back the offer of $900, and the button then withdraws it. The ticket says that each press of Undo, or of its key, goes back one more step. Even if the key is meant to undo only typing there, the button should give $900.
- It gave: after the key, the field says 900, but the offer and the save are still at $4,000. More presses of the key take back no step. The button puts 4000 back in the field and leaves the offer at $4,000, so the player is where they began.

### For the owner to decide

- **One press too many can still cost the whole game.** Undo can't take back "Let the storms come", as README.md says, and that button appears just where "On to 2028" was. In the ticket's case 1, I pressed "On to 2028" twice, 0.7 seconds apart. The second press started 2028, which bankrupted the office, and Undo was disabled, with the report of 2027 gone. Should that button move, or ask first?
- **A game that was left for a new one is lost at a reload,** since Undo then forgets it. That's as the ticket says, but "Sail for new islands" still doesn't ask.
- **With the browser's storage full, Undo can't save the game that it brings back.** A new game's save is smaller, so it did replace the old one. Undo showed the old game, with the notice that it couldn't be saved, and a reload gave the new one.
- **Escape drops a valid price that's been typed without Enter, while Close keeps it.** Nothing says that it was dropped.

### What I tried

- Six games in Chromium, four of them to season 15, with random prices, streets, shutters, branches, backup, new games and Undo. A separate model checked each claim's division, the cash, the rate, the limit, the forecasts and Undo's steps. Every season was closed, reopened and closed again. It differed only at the empty step in bug 1, which ended that game.
- 600 chains played to their end through the rules alone, with no panic. An office with 84 roofs stayed quick.
- Prices from $0 to just beyond the largest whole number, odd text as a price or a chain's number, double presses, Undo in a dialog and in the middle of a drag, over 1,000 steps, and Households' selection across an Undo.
- Two tabs, Back to a page that had missed a season, full storage, a save cut short, a save from before there were limits, a killed browser and a phone's window.
