# Reviews

## 2027-01-08, at ca85950: no bug found

### What I tried

- **The built page in Chromium,** by mouse, keys and touch, in windows from 360 to 1920 pixels wide. I double-clicked buttons, pressed Escape and Ctrl+Z in the dialogs, turned the ring in jumps and back and forth, and typed odd batch numbers.
- **Start afresh** with a second tab that was live, frozen, brought back by Back, or running the previous build, and with the marks changing while the question was open. No wiped mark came back.
- **About 1,500 random steps in two tabs,** on batches 2, 7, 8 and 817, with reloads and 18 fresh starts. The tabs agreed, and no mark or best score was lost. Every drawn doll's corners lay inside her holder's wall, and the notebook's number matched a separate count.
- **All 9999 batches,** through a native caller of the rules. None panics, and in each the hints lead from a random packing to the target. In about a thousand of them I turned every known pair, and each cleared.
- **Saves** that were cut short, or had no room, each of which gets a notice. With 9992 scores, or a save of 4.9 MB, a fresh start takes about a second.

### For the owner to decide

README.md names each of these gaps, and I saw each of them happen.

1. **A fresh start can lose a best score that another tab saves just then,** though the ticket says that it loses none. Agree to start batch 8 afresh, and a quarter of a second later send off batch 2 in another tab. The receipt shows, but the score isn't kept, and nothing says so. Half a second later, it's kept. I needed a script to be that quick.
2. **One damaged save loses every batch.** With its last nine characters cut off, all nests, marks and scores are gone, and the page can't bring them back. The notice says "every batch starts afresh", which could now be read as the button's fresh start, where best scores stay.
3. **A pair that fits can read No way found.** In batch 7, tap Yana and then Sonya, and press Hint, or drag the ring once round in jumps of 30 degrees. The pair is marked No way found, yet she clears at the 24th Turn right. A player who trusts the mark won't try again.
4. **The fewest found can be too high.** It's 4 in batch 817, and also in batch 4183, where Dunya clears Agata at the 24th Turn right and lowers it to 3. Every other cast batch's target is a third of its dolls. I didn't search those for a lower one.
5. **A fresh start leaves the player's finds for Hint to give away.** Find Yana in Sonya in batch 7, and start afresh. Hint on that bench now puts her in, though the first time it knew no way.

### Smaller things

- README.md warns that a tab on the previous build can bring wiped marks back. I couldn't make it. Once the new build had been opened, the old tab's saves were refused, and it said that its changes couldn't be saved.
- Choosing the batch that a tab is already on doesn't count as opening it. With one tab on batch 2, open batch 3 in another, choose batch 2 in the first, and reload. It shows batch 3.
- At 932 by 430, the last line of "Edda will come out if you close Hana up" is half cut off by the bottom of the window.
- Queenie's outline in batch 9245, and Katya's in 4358, touch or cross themselves at the waist, by under half a millimeter. That's too small to see.
