# Dolls Inside Odd Dolls

The doll factory's molds have warped. Turn its pears, beans, teardrops, peanuts and dumplings until they fit inside one another, and send each batch off in as few nests as you can. There are eight chosen batches, and every number after those, up to 9999, casts a new one.

It's a page of HTML and SVG, written in Stet. Stet's pages are experimental, and this one has only been tried in Chromium.

    stet run --watch    # serves it at http://127.0.0.1:8080 (needs Node 22.15 or later)
    stet prove          # proves the claims
    stet test           # runs the tests, some of them in Chromium
    stet test --scripts # also runs test/, which keeps real windows busy and kills Chromium (needs Python)
    stet release        # writes the site to site/dist

## How to play

1. Drag a doll onto a larger one, or tap one and then the other. If she fits as she's dropped, she goes straight in.
2. Otherwise turn her with the ring, the wheel or the arrow keys, until none of her edge is red. The wall nudges her inward, and you can slide her too. Then close her up.
3. Mind who's left over. To take a doll out again, press her name on the packing slip.
4. Look in the notebook to see who fits whom, and to try any pair without breaking up a nest.
5. Send the batch off, to compare your nests with the fewest found.
6. To play a batch again, press Start afresh in the notebook.

**Hint** suggests one move, and **Show fewest** shows every placement behind the target. Nests and best scores are kept in the browser, and using help costs nothing. **Batches** opens the order book, which has the eight chosen batches and then every other that has been sent. A best score has a star while it matches the fewest found.

## The notebook

**Notebook** opens a chart with an entry for each doll in each larger doll. An entry is Untried, Fits or No way found, and shows if that pair is packed now. Each row counts a doll's homes. The notebook also says how few nests the pairs marked Fits would allow, but not which to use. Tab or the arrow keys move among the entries. On a phone each row wraps, and each entry has the larger doll's name and picture.

- **Fits.** A pair is marked once the bench shows her clear, or she's packed there by any means. Show fewest and a hint on the shelves mark nothing. From then on she comes to that bench clear, and goes straight in when she's dropped there at any angle. Fits only goes back when you start the batch afresh.
- **No way found.** One whole turn settles a pair: every angle of the circle in one visit to the bench, by any mix of buttons, keys, wheel and ring. If she's known to fit, she has been shown clear by the time you let go. If she never cleared, the pair is marked, as it is when Hint on the bench knows no way. You can still try it, and it becomes Fits if she clears.
- **On the shelves,** while a doll is chosen or carried, each other nest shows her mark for its innermost doll.
- **Press an entry** to try that pair, even if either doll is in a nest, unless it's packed now. Put back returns to that entry. Closing her up moves her there with all that she holds. Whoever was directly in that hollow goes to the shelves with all that she still holds, and the bench names her beforehand. It's one step for Undo.
- **Marks are saved** for each batch as they're made, and outlast Undo, Unpack all, sending and reloading. Two tabs share them, and Fits wins. A new mark leaves Undo and the bench alone. In a save from before the notebook, the packed pairs and the finds are Fits.
- **Start afresh** lets you play a batch again, or hand it to a friend. It's disabled while every entry is Untried. It asks first, naming the batch and how many marks will go, and can't be undone. Declining, or Escape, changes nothing. If you agree, the notebook closes, every doll stands alone, every entry is Untried and Undo is cleared. That's saved at once, and another tab on the batch starts afresh too, with its bench and Undo cleared. A wiped mark stays gone until you make it again. Your best score stays in the order book, and no other batch changes.

## The rules, and what's proved

A pair is *known* once the page's own search or the player has found a way to fit it. A *find* is a pair that the player found and the search missed. The *target* is the number that the page shows as Fewest found.

The proofs cover the game's rules, and not the page around them. So for every rule below, these are only tested:

- Turning a tap, a drag or a key into the right move, and giving the bench a pair's known placement.
- All that's drawn or said, including that a doll is drawn where she was tried, and that the words fit a small window.
- Saving and reading the save. That includes putting the right nests, marks, finds and best score in each save, and getting them back after the browser is killed.
- Keeping two tabs in step. That includes noticing that a busy tab has written over a save.

| Rule | Proved | Also only tested |
|-|-|-|
| Each doll directly holds at most one other, and belongs to exactly one nest. | All of it. The list of nests has each doll once, from the outside in, and the count of nests matches it. | |
| A doll goes in only when her whole outline clears the inner wall. | Every packed doll has all of her corners inside that wall, and no edge touching it. Turning keeps her size, apart from rounding. | Shaping the walls from a mold, and that she turns by the stated degrees. |
| A move that the rules allow is never refused. | A free doll can go in any empty, larger doll that she fits. Any doll can be taken out, and nobody else moves. Repacking, as Undo does, gives exactly the nests asked for, if they keep the rules. The bench finds an edge to mark in red just when she doesn't fit. | Measuring which doll is larger, and that Undo asks for the right nests. |
| Any known pair can be fitted by turning alone. | She clears at her known angle, wherever she was slid. A turn by button, key or wheel that reaches that angle ends with her clear. Letting go within four degrees of it clears her. | |
| The target always comes with placements that can be shown. | Its number is counted from a set of placements, which keep the first two rules. | |
| The target is the fewest nests that the known pairs allow. | No packing of those pairs has fewer nests, so neither does yours. They include all that the search finds, each saved find that really fits, and each pair that's packed or marked Fits. No move loses one. A find changes no nest, and never raises the target. | How much the search finds. It misses some fits, so fewer nests may be possible. |
| Fits is always true, and a known pair never reads No way found. | Both, whatever was saved, and that every packed pair reads Fits. A pair that reads No way found may still fit, in a way that nobody has found yet. | Counting each doll's homes. |
| The notebook's number of nests is the fewest that your Fits allow. | That, and that it's never below the target or above your own count. | |
| Marks are kept. | Packing, taking out and repacking lose no mark, and mark only the pairs that they're asked to pack. Loading brings back each saved mark, unless it breaks the rule about Fits and No way found. It also marks the packed pairs, and the finds of a batch that was never started afresh, but nothing else. | Marking a pair at the right moment, and that another tab's mark leaves Undo and the bench alone. |
| One whole turn settles a pair. | A turn counts as whole just when it has covered all 360 degrees. A known pair is then clear when she's let go. | Marking any other pair No way found, and bringing a Fits pair to the bench clear. |
| Closing her up from the notebook moves only her and whoever was in that hollow. | She goes in just when she fits. She leaves her old hollow, whoever was in the new one comes out, and every other doll stays in the doll that she was in. | That trying changes no nest, and that closing her up is one step for Undo. |
| Starting afresh asks first, and loses no best score and changes no other batch. | The page starts afresh only after a yes. The batch's best score, its star and its known pairs stay, and every other batch's save is as it was. | That the question names the right batch and number of marks. |
| A wiped mark stays gone until you make it again. | Straight after a fresh start, the batch loads with every doll alone and every entry Untried, whatever was saved before. | That no later save brings a mark back, even from a tab that slept, and clearing Undo and the bench. |
| Nests and best scores are kept. | Saved nests that keep the rules come back exactly, given the same dolls. Sending a batch keeps the better of its old and new scores. The order book's list of other batches has just those that were sent, once each and in order. | Which scores get a star, and saying when the save can't be read. |
| No tab loses another's best score, nests, marks or finds, or brings back what was wiped. | How one save is joined with another that its tab hadn't heard of. The better score, and both tabs' finds and new marks, are kept. So are both tabs' new nests, unless they want the same doll or hollow, or need a wiped mark. No mark that either tab wiped, and no nest that either took apart, comes back. | That the page joins them when it should, in the right order, that the busy tab's doll is the one who gives way, and the star. |
| A batch's number always gives the same dolls. | Nothing. | Thirty batches are checked corner by corner, among them the eight chosen ones. |
| A hint leads toward the target. | A hint on the shelves is a move that the rules allow. | That there is one until the target is met, that following them meets it, and Hint on the bench. |

The proofs say nothing about a call that panics. That matters for the target and the notebook's number. The code that picks their placements isn't proved to pick the best, so its answer is checked on every call, and it panics sooner than give a wrong number. Tests run that check on every set of pairs among six dolls, and on random ones among twelve.

Other tests play the largest batch in two tabs, and compare the page with plain lists of nests and marks. Each pair of seven kinds of save is tried in two tabs that haven't heard of each other. No test listens to the sounds.

## Choices that the brief left open

- A doll is a polygon with 96 corners, in whole tenths of a millimeter, and turns by whole degrees. Touching the wall doesn't clear it. She can't be flipped over.
- A doll only goes in one of larger area, and one who's dropped on a nest is tried in its innermost doll.
- The search starts from 18 angles and can miss a tight fit, so the target may not be the true fewest. A search of every degree finds more pairs in 19 of the first 200 batches, though no lower target there. Batch 817's is one too high until a player finds Rosa in Olga.
- A fit is found as soon as the bench shows her clear. It's saved, and the target is worked out again with it, which leaves the nests and Undo alone. If the target drops, the page says so until the next press or drag.
- Each move of the ring counts as the short way round. A fast drag tries only the angles that it lands on, so after a whole turn she drops into her known fit when she's let go. It can jump over a fit that the search missed too, and that pair reads No way found until she clears.
- Untried isn't a mark, so the shelves show nothing for it. A saved No way found for a pair that's known to fit reads Untried.
- Starting afresh keeps the player's finds in the target, so the fewest found and the order book's star stay as they were. Such a pair is Untried again, and is like any that the search found: Show fewest and Hint know it, and it isn't news a second time.
- If another tab changes the number of marks while Start afresh is asking, it asks again with the new number, or stops asking if there are none. A tab that slept through a fresh start catches up at its next save, and drops the try that was on its bench.
- Hint is off while the nests match the fewest found, on the bench too.
- In any window of at least 320 by 430, or 568 by 320, the advice and the warning are in sight with the ring and its buttons. A low, wide window has them beside the ring. On a phone, bringing a doll to the bench or pressing Hint scrolls back up to them.
- The first finger on a doll keeps her until it's lifted.
- A batch can be sent at any time, and stays on the shelves to be improved. Its receipt shows it as it was sent.
- The order book casts no batch to list it. It opens in about a fifth of a second with 500 batches sent, and in over two seconds with all 9999.
- In batches 2 to 8, giving the largest hollow the largest doll that fits strands somebody. Later batches try to lay that trap, but only about a quarter manage it, and take about a second to cast.
- Two tabs on one batch share its nests, finds, marks and best score, and a change to the nests in one clears the other's Undo. A reload opens the batch that was last opened in any tab. Choosing the batch that a tab is already on counts, and leaves its nests and Undo alone. A tab that's still running the page from before the notebook drops the marks when it saves. One from before Start afresh doesn't follow a fresh start, and when it saves it can bring wiped marks back. One from before the journal has none of the protection below.
- A busy tab keeps all that another saves meanwhile, and its own change too. Each save is also written in a journal, and any tab that finds it missing makes it again. The journal goes back an hour, so only a tab that was stuck for longer than that could lose one. If both tabs moved the same doll or filled the same hollow, the busy tab's doll gives way and keeps her mark. A fresh start wipes only the marks that its tab knew of, and any nest that needs one. Two saves within a few milliseconds of each other may still lose one, as when both move the same doll.
- If the browser is killed, all that was saved two seconds or more before comes back, a moment after the page opens, and the page goes to the batch that was last opened. What can still be lost is a save from those last two seconds, one that the storage had no room for, and a change to the sound from the last minute.
- If the save can't be read, the packing, marks and best scores are gone, and a notice says so until the next save. That save first copies the old text to the key `odd-dolls.unread` in the browser's storage. The page has no way to bring it back. A tab that was already open still has its progress, so it shows no notice, and its next save puts that back.

## The code

It's all in site/src.

| Part | Files |
|-|-|
| The rules, with their claims | geometry, doll, packing, target, notebook, game, visit, and proofs/ |
| Code that only proposes, for the rules to decide | search, depth_map, matching, hint, fitting, carry |
| The batches | mold, foundry, catalog, batch |
| State | workshop, hand, ledger, saves, change, room, sheets, keys, sound |
| Drawing | app, stage, bench, slip, prompt, figures, crate, and the dialogs chart, afresh, picker, solution, receipt and help. They use paper, artwork, shelves, pointer and vector |

The foundry sizes its dolls with the search. So a better search would cast other dolls for the same numbers, and spoil saved nests, unless the foundry keeps the old one.

It uses Stet's look, icons, dialog, list_keys, shortcuts and undo. It leaves out these parts:

- extra/gestures pans and zooms a whole picture, and has no turning.
- extra/data_table sorts and filters rows of columns, and the order book is a grid of buttons in one fixed order. So is the notebook, which is a triangle whose columns are the batch's dolls, and not a record's fields.
- Toasts would cover the dolls, and advice has to stay until it's acted on, so there's one status line.
- storage.records would only show another tab's save after a wait, and asks before a tab is closed in mid-save. So the ledger is a slot, and its journal is in Storage's area `:unsent`.
- Tooltips aren't needed, since every button but the two turning arrows has its words on it, or in the notebook at the head of its row and column. A phone couldn't show them there anyway.
