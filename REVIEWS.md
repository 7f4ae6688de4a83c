# Reviews

## 2027-01-08, at ca85950: no bug found

### What I tried

- **The built page in Chromium,** by mouse, keys and touch, in windows from 360 to 1920 pixels wide. I double-clicked buttons, pressed Escape and Ctrl+Z in the dialogs, turned the ring in jumps and back and forth, and typed odd batch numbers.
- **Start afresh** with a second tab that was live, frozen, brought back by Back, or running the previous build, and with the marks changing while the question was open. No wiped mark came back.
- **About 1,500 random steps in two tabs,** on batches 2, 7, 8 and 817, with reloads and 18 fresh starts. The tabs agreed, and no mark or best score was lost. Every drawn doll's corners lay inside her holder's wall, and the notebook's number matched a separate count.
- **All 9999 batches,** through a native caller of the rules. None panics, and in each the hints lead from a random packing to the target. In about a thousand of them I turned every known pair, and each cleared.
- **Saves** that were cut short, or had no room, each of which gets a notice. With 9992 scores, or a save of 4.9 MB, a fresh start takes about a second.

### For the owner to decide

README.md names each of these gaps, and I saw each of them happen.

1. **A fresh start can lose a best score that another tab saves just then,** though the ticket says that it loses none. Agree to start batch 8 afresh, and a quarter of a second later send off batch 2 in another tab. The receipt shows, but the score isn't kept, and nothing says so. Half a second later, it's kept. I needed a script to be that quick.
2. **One damaged save loses every batch.** With its last nine characters cut off, all nests, marks and scores are gone, and the page can't bring them back. The notice says "every batch starts afresh", which could now be read as the button's fresh start, where best scores stay.
3. **A pair that fits can read No way found.** In batch 7, tap Yana and then Sonya, and press Hint, or drag the ring once round in jumps of 30 degrees. The pair is marked No way found, yet she clears at the 24th Turn right. A player who trusts the mark won't try again.
4. **The fewest found can be too high.** It's 4 in batch 817, and also in batch 4183, where Dunya clears Agata at the 24th Turn right and lowers it to 3. Every other cast batch's target is a third of its dolls. I didn't search those for a lower one.
5. **A fresh start leaves the player's finds for Hint to give away.** Find Yana in Sonya in batch 7, and start afresh. Hint on that bench now puts her in, though the first time it knew no way.

### Smaller things

- README.md warns that a tab on the previous build can bring wiped marks back. I couldn't make it. Once the new build had been opened, the old tab's saves were refused, and it said that its changes couldn't be saved.
- Choosing the batch that a tab is already on doesn't count as opening it. With one tab on batch 2, open batch 3 in another, choose batch 2 in the first, and reload. It shows batch 3.
- At 932 by 430, the last line of "Edda will come out if you close Hana up" is half cut off by the bottom of the window.
- Queenie's outline in batch 9245, and Katya's in 4358, touch or cross themselves at the waist, by under half a millimeter. That's too small to see.

## 2027-01-08, at 73d03bb: two bugs found

I looked where the review above didn't. I used only Chromium, and its phones were emulated.

### Bugs, worst first

**1. Opening a cast batch wipes out whatever another tab saves meanwhile, even a fresh start or a best score.**

- **Input.** Open two windows. In the first, close Juno up in Ines in batch 2, and press Start afresh, so that the question is showing. In the second, open batch 10, from the order book or by Next batch. While it's being cast, agree in the first.
- **The right answer.** Batch 2 has 4 nests and no marks, and stays so. The ticket says that a wiped mark stays gone. README.md allows a lost change only between saves that are a few milliseconds apart, or while a fresh start is being worked out, and here the tab that does the harm is only opening another batch.
- **What it did.** It said "Batch 2 has been started afresh", and showed 4 nests. A moment later Ines held Juno again, and the mark was back in the save, with no notice. If the first window presses Send off instead, it shows the receipt, and the score isn't kept.
- **How quick you must be.** The danger lasts as long as the batch takes to open, which was about half a second here. I timed it by script. A score sent 0.4 seconds after Open was lost, and one at 0.7 was kept. With the second window slowed four times, to stand for a slower computer, a score sent 2 seconds later was lost.

**2. In a narrow window that's no more than 520 pixels high, the bench's words can't be read, including who will come out.** That's a small phone held upright, or half of a split screen.

- **Input.** At 360 by 512, by touch, close Juno up in Hana in batch 2. Press Katya in Hana in the notebook, and then Turn right.
- **The right answer.** "Katya clears Hana's wall all the way round! Juno will come out if you close Katya up." README.md says that the bench names her beforehand, and the notebook's ticket asks that it work on a phone. At 360 by 521 the advice and the warning are both in sight.
- **What it did.** The words run down the left edge in a column about one word wide, and the longer ones lose their first letter. Of the warning, only "Juno will" is on the screen, and none of it is before she clears. Scrolling shows the rest in pale gold on cream, partly under the slip's buttons. Close her up runs off the right edge, but can be pressed. It's much the same at 375 by 500 and 412 by 430, and at 320 by 454 most of every word is off the screen.

### For the owner to decide

The five above still stand, since no code has changed. README.md doesn't name this one.

- **A browser that's killed can undo a fresh start.** Send batch 2 with Juno in Ines, start afresh, and kill Chromium 20 seconds later. When it's opened again, Ines holds Juno. After 65 seconds the fresh start held. `stet doc PAGES.saving` says that any save from the last minute can go this way, though README.md says "saved at once".

### What else I tried, and found sound

- **A lower target in all 9999 batches,** through a native caller. I took each unknown pair that would lower the target by itself, and gave it a whole turn each way from upright. Only 817 and 4183 have one that clears, as the review above found. I didn't slide the dolls by hand, or try two new pairs together.
- **Saves made by three earlier builds** (5a58675, ac3ff2b and 3b49334). Batch 817's nest and find came back and could be started afresh, and the scores and the star stayed.
- **Twenty cast batches played to their targets by touch,** with hints, drags and the ring, at 390 by 664. Their targets and numbers of known pairs matched the native caller's.
- **The question before a fresh start,** with Enter held down, and with Escape after another tab had made it ask again. Its Yes never lay under Start afresh, where a double tap would hit it, in five batches at 31 sizes of window.
- **Site data blocked,** dark mode, forced colors, Ctrl+Z after the focused button has gone and on a Russian keyboard, and a drag let go outside the window.

### Smaller things

- With site data blocked, at 1280 by 800, the notice that changes couldn't be saved covers Close her up and the turning buttons until it's dismissed. The game then plays as usual.
