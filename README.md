# Dolls Inside Odd Dolls

This is a puzzle about nesting dolls whose molds have warped. You turn lopsided pears, beans and teardrops until they fit inside one another, and send each batch off in as few nests as you can.

It's a page of HTML and SVG, written in Stet. Stet's pages are experimental, and this one has only been tried in Chromium.

## Pack your first batch

You need Stet, and Node 22.15 or later. Run this in the project's folder, and open http://127.0.0.1:8080.

    stet run --watch

The page opens on batch 1. You have 3 nests, and the fewest found is 1.

1. Tap Bruna, and then Agata. Bruna comes to the bench, with red wherever she doesn't clear Agata's wall.
2. Press Turn right, the clockwise arrow, five times. The page says "Bruna clears Agata's wall all the way round!" Press **Close her up**.
3. Tap Cleo, and then Agata. Cleo is tried in Bruna, who is now the innermost doll, and is clear at once. Press **Close her up**.
4. Press **Send them off**. The receipt says "3 dolls sent in 1 nest".

**Next batch** takes you on. From there, mind who's left over, since a roomy doll may be someone else's only home.

## What's proved, and what's only tested

The proofs cover the game's rules: what may go inside what, that the target is the fewest nests that the known pairs allow, that the notebook's Fits are true, and how a save is loaded or joined with another. Below, each subject has a paragraph that begins **Proved**. Every rule outside those paragraphs is only tested.

The page around the rules is only tested too. That includes turning a tap, a drag or a key into the right move, giving the bench a pair's known placement, all that's drawn or said, writing and reading the save, and keeping tabs in step. Some tests play the largest batch in two tabs against plain lists of nests and marks, and two scripts keep real windows busy and kill Chromium. No test listens to the sounds.

The proofs say nothing about a call that panics. That matters for the target and the notebook's number, since the code that picks their placements isn't proved to pick the best. Its answer is checked on every call, and it panics sooner than give a wrong number. Tests run that check on every set of pairs among six dolls, and on random ones among twelve.

## The rules

A pair of dolls is *known* once the page's own search or the player has found a way to fit it. A *find* is a pair that the player found and the search missed. The *target* is the number that the page shows as Fewest found.

### Nests

A doll is a polygon with 96 corners, in whole tenths of a millimeter. She turns by whole degrees, can't be flipped over, and only goes in a doll of larger area.

Drag her onto a nest, or tap one and then the other, to try her in its innermost doll. If she fits as she's dropped, she goes straight in. The first finger on a doll keeps her until it's lifted. To take a doll out, press her name on the packing slip.

**Proved.** Each doll directly holds at most one other, and belongs to exactly one nest. The list of nests has each doll once, from the outside in, and the count matches it. Every packed doll has all of her corners inside the wall, and no edge touching it. A free doll can go in any empty, larger doll that she fits, and any doll can be taken out without moving another. Repacking, as Undo does, gives exactly the nests asked for, if they keep the rules.

Shaping the walls from a mold, measuring which doll is larger, and that Undo asks for the right nests are only tested.

### The bench

Turn her with the ring, the buttons, the wheel or the arrow keys. The wall nudges her inward, and you can slide her too.

One whole turn settles a pair. That means every angle of the circle in one visit, by any mix of those ways. Each move of the ring counts as the short way round, and tries only the angle that it lands on. So a fast drag can jump over a fit that the search missed.

**Proved.** The bench finds an edge to mark in red just when she doesn't fit, and turning keeps her size, apart from rounding. A known pair clears at its known angle, wherever she was slid. She ends up clear if a turn by button, key or wheel reaches that angle, or she's let go within four degrees of it or after a whole turn. A turn counts as whole just when it has covered all 360 degrees.

That she turns by the stated degrees is only tested.

### The target and hints

The search starts from 18 angles and can miss a tight fit, so the target may not be the true fewest. A search of every degree finds more pairs in 19 of the first 200 batches, though no lower target there. The targets of batches 817 and 4183 are one too high until a player finds the missing pair.

A find is saved as soon as the bench shows her clear, and leaves Undo alone. If it lowers the target, the page says so until the next press or drag.

**Show fewest** shows every placement behind the target. **Hint** suggests one move, or on the bench shows the way in, and following its hints meets the target. It's off while the nests match the target, on the bench too. Using help costs nothing.

**Proved.** The target is counted from placements that keep the rules about nests, and no packing of the known pairs has fewer nests, so neither does yours. Those pairs include all that the search finds, each saved find that really fits, and each pair that's packed or marked Fits. No move loses one. A find changes no nest, and never raises the target. A hint on the shelves is a move that the rules allow.

### The notebook

**Notebook** has an entry for each doll in each larger doll, which also shows if they're packed now. It counts each doll's homes, and says how few nests the pairs marked Fits would allow, but not which to use. Tab or the arrow keys move among the entries. An entry reads one of three things:

- It reads **Fits** once the bench has shown her clear, or she's been packed there by any means. From then on she comes to that bench clear, and goes straight in when she's dropped at any angle.
- It reads **No way found** after a whole turn in which she never cleared, or when Hint on the bench knows no way. She may still fit, and it becomes Fits if she clears.
- Otherwise it reads **Untried**, which isn't a mark. A saved No way found reads Untried too, if the pair is known to fit.

Show fewest and a hint on the shelves mark nothing. Marks are saved as they're made, leave Undo and the bench alone, and only a fresh start wipes them. While a doll is chosen or carried, each other nest shows her mark for its innermost doll.

Press an entry to try that pair, even if either doll is in a nest, unless it's packed now. Trying changes no nest, and Put back returns to the entry. The bench names whoever would come out of the hollow, and closing her up is one step for Undo.

**Proved.** Whatever was saved, Fits is always true, every packed pair reads Fits, and a known pair never reads No way found. The notebook's number is the fewest that your Fits allow, and is never below the target or above your own count. Packing, taking out and repacking lose no mark, and mark only the pairs that they're asked to pack. A doll who's closed up goes in just when she fits. She leaves her old hollow, whoever was in the new one comes out, and every other doll stays in the doll that she was in.

### Starting afresh

**Start afresh**, in the notebook, lets you play a batch again. It's disabled while every entry is Untried. It can't be undone, so it asks first, naming the batch and how many marks will go. Declining, or Escape, changes nothing. If another tab changes that number meanwhile, it asks again, or stops asking if there are none.

If you agree, that's saved at once, the notebook closes and Undo is cleared. A wiped mark stays gone until you make it again. Your finds stay in the target, and become like any pair that the search found: they're Untried, Show fewest and Hint know them, and they aren't news again.

**Proved.** The page starts afresh only after a yes. Straight afterward, the batch loads with every doll alone and every entry Untried, whatever was saved before. Its best score, its star and its known pairs stay, and no other batch's save changes.

### Batches and scores

There are eight chosen batches, and every later number up to 9999 casts a new one, which takes about a second. A number always gives the same dolls, which is tested corner by corner for thirty batches, among them the chosen eight. In batches 2 to 8, giving the largest hollow the largest doll that fits strands somebody. Only about a quarter of the later ones manage to lay that trap.

A batch can be sent at any time, and stays on the shelves to be improved. Its receipt shows it as it was sent, and Next batch goes from 9999 back to 1.

**Batches** opens the order book, which lists the chosen eight and then the others that have been sent, without casting those. A best score has a star while it matches the target. The book opens in about a fifth of a second with 500 batches sent, and can take over two seconds with all 9999.

**Proved.** Sending a batch keeps the better of its old and new scores. The order book's list of other batches has just those that were sent, once each and in order.

### Saving

Nests, marks, finds and best scores are kept in the browser. A reload opens the batch that was last opened in any tab. Choosing the batch that a tab is already on counts, and leaves its nests and Undo alone.

If the browser is killed, all that was saved two seconds or more before comes back a moment after the page opens, along with the batch that was last opened. It can still lose a save from those last two seconds, one that the storage had no room for, and a change to the sound from the last minute. Next batch waits for the score to reach the disk before it casts, but that's no guarantee, since Stet only lets it wait for a later write.

If the save can't be read, the packing, marks and best scores are gone, and a notice says so until the next save. That save first copies the old text to the key `odd-dolls.unread`, though the page has no way to bring it back. A tab that was already open shows no notice, and its next save puts its progress back.

**Proved.** Saved nests that keep the rules come back exactly, given the same dolls. So does each saved mark, unless it's an untrue Fits or a No way found for a known pair. Loading also marks the packed pairs, and the finds of a batch that was never started afresh, but nothing else. That's how a save from before the notebook gets its marks.

### Several tabs

Tabs on one batch share its nests, finds, marks and best score, and Fits wins over No way found. Another tab's new mark or find leaves Undo and the bench alone, but a change to the nests or a fresh start clears both. A tab that slept catches up at its next save, and drops the try on its bench if it missed a fresh start.

A tab that's busy can write over another's save. So each save is also written in a journal, and any tab that finds it missing makes it again. If both tabs moved the same doll or filled the same hollow, the busy tab's doll gives way and keeps her mark. A fresh start wipes only the marks that its tab knew of, and any nest that needs one.

The journal goes back one hour, so a tab that's stuck for longer can lose another's save. So can two saves within a few milliseconds of each other. A tab that's still running an older page does worse. One from before the journal has none of this protection, one from before Start afresh ignores a fresh start and can bring wiped marks back, and one from before the notebook drops the marks when it saves.

**Proved.** When a save is joined with one that its tab hadn't heard of, the better score and both tabs' finds and new marks are kept. So are both tabs' new nests, unless they want the same doll or hollow, or need a wiped mark. No mark that either tab wiped, and no nest that either took apart, comes back.

That the page joins them when it should and in the right order is only tested, with each pair of seven kinds of save. So is the star that results.

### Small windows

In any window of at least 320 by 430, or 568 by 320, the bench's words are in sight with the ring and its buttons. A low, wide window has them beside the ring. On a phone, bringing a doll to the bench or pressing Hint scrolls back up to them. The notebook's rows wrap there, and each entry has the larger doll's name and picture.

## Working on the code

    stet prove          # proves the claims
    stet test           # runs the tests, some of them in Chromium
    stet test --scripts # also runs the scripts in test/, which need Python
    stet release        # writes the site to site/dist

The code is in site/src.

- **The rules** and their claims are in geometry, doll, packing, target, notebook, game, fitting, visit and proofs/. The files search, depth_map, matching, hint and carry only propose, for the rules to decide.
- **The batches** come from mold, foundry, catalog and batch. The foundry sizes its dolls with the search, so a better search would spoil saved nests, unless the foundry keeps the old one.
- **Playing** starts in handling and keys, which turn gestures into moves, and hand holds what the player is in the middle of. Every move goes through `make` in workshop, which has the open batch. What a move does is in moves, and what another tab's save does is in other_tabs.
- **Saving** is done by saves and journal, under the keys in storage_keys. What's saved is in ledger, and change joins two tabs' saves.
- **The page** is drawn by app, stage, bench, slip, prompt, figures and crate, with help from artwork, shelves, pointer and vector, and sound plays its notes. The window's layouts are named in layouts, which says what must change together, and room fits the shelves to them.
- **The dialogs** are chart, afresh, picker, solution, receipt and help. They're drawn on paper, and sheets says which is open.
- **The tests** share a player's steps in player.tests, the save in stored.tests, and dolls and fits in samples.tests.

The page uses Stet's look, icons, dialog, list_keys, shortcuts and undo. It leaves out these parts:

- extra/gestures pans and zooms a whole picture, and has no turning.
- extra/data_table sorts and filters rows of columns. The order book is a grid of buttons in one fixed order, and the notebook is a triangle of dolls.
- Toasts would cover the dolls, and advice has to stay until it's acted on.
- storage.records would only show another tab's save after a wait, and asks before a tab is closed in mid-save.
- Tooltips can't be shown on a phone, and every button but the two turning arrows has its words on it or at the head of its row and column.
