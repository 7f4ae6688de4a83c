# Dolls Inside Odd Dolls

The doll factory's molds have warped. Turn its pears, beans, teardrops, peanuts and dumplings until they fit inside one another, and send each batch off in as few nests as you can. There are eight chosen batches, and every number after those, up to 9999, casts a new one.

It's a page of HTML and SVG, written in Stet. Stet's pages are experimental, and this one has only been tried in Chromium.

    stet run --watch    # serves it at http://127.0.0.1:8080 (needs Node 22.15 or later)
    stet prove          # proves the claims
    stet test           # runs the tests, some of them in Chromium
    stet release        # writes the site to site/dist

## How to play

1. Drag a doll onto a larger one, or tap one and then the other. If she fits as she's dropped, she goes straight in.
2. Otherwise turn her with the ring, the wheel or the arrow keys, until none of her edge is red. The wall nudges her inward, and you can slide her too. Then close her up.
3. Mind who's left over. To take a doll out again, press her name on the packing slip.
4. Look in the notebook to see who fits whom, and to try any pair without breaking up a nest.
5. Send the batch off, to compare your nests with the fewest found.
6. To play a batch again, press Start afresh in the notebook.

**Hint** suggests one move, and **Show fewest** shows every placement behind the target. Nests and best scores are kept in the browser, and using help costs nothing. **Batches** opens the order book, which has the eight chosen batches and then every other that has been sent. A best score has a star while it matches the fewest found.

## The notebook

**Notebook** opens a chart with an entry for each doll in each larger doll. An entry is Untried, Fits or No way found, and shows if that pair is packed now. Each row counts a doll's homes. The notebook also says how few nests the pairs marked Fits would allow, but not which to use. Tab or the arrow keys move among the entries. On a phone each row wraps, and each entry has the larger doll's name and picture.

- **Fits.** A pair is marked once the bench shows her clear, or she's packed there by any means. Show fewest and a hint on the shelves mark nothing. From then on she comes to that bench clear, and goes straight in when she's dropped there at any angle. Fits only goes back when you start the batch afresh.
- **No way found.** One whole turn settles a pair: every angle of the circle in one visit to the bench, by any mix of buttons, keys, wheel and ring. If she's known to fit, she has been shown clear by the time you let go. If she never cleared, the pair is marked, as it is when Hint on the bench knows no way. You can still try it, and it becomes Fits if she clears.
- **On the shelves,** while a doll is chosen or carried, each other nest shows her mark for its innermost doll.
- **Press an entry** to try that pair, even if either doll is in a nest, unless it's packed now. Put back returns to that entry. Closing her up moves her there with all that she holds. Whoever was directly in that hollow goes to the shelves with all that she still holds, and the bench names her beforehand. It's one step for Undo.
- **Marks are saved** for each batch as they're made, and outlast Undo, Unpack all, sending and reloading. Two tabs share them, and Fits wins. A new mark leaves Undo and the bench alone. In a save from before the notebook, the packed pairs and the finds are Fits.
- **Start afresh** lets you play a batch again, or hand it to a friend. It's disabled while every entry is Untried. It asks first, naming the batch and how many marks will go, and can't be undone. Declining, or Escape, changes nothing. If you agree, the notebook closes, every doll stands alone, every entry is Untried and Undo is cleared. That's saved at once, and another tab on the batch starts afresh too, with its bench and Undo cleared. A wiped mark stays gone until you make it again. Your best score stays in the order book, and no other batch changes.

## The rules, and what's proved

| Rule | Proved | Only tested |
|-|-|-|
| Each doll directly holds at most one other, and belongs to exactly one nest. | No doll directly holds two or is held by two. Each is listed once, in exactly one nest, and each nest is listed from the outside in. The count of nests is the length of that list. | Drawing and naming the nests. |
| A doll goes in only when her whole outline clears the inner wall. | Every packed doll has passed the fit test. She passes just when, turned and moved, all of her corners are inside the other's inner wall and none of her edges has a point in common with it. From a point that's called inside, no route leads away without meeting the wall. Turning keeps her size to one part in 65,536, before each corner is rounded to a tenth of a millimeter. | Shaping the two walls from a mold, that an angle is that many degrees, and that she's drawn where she was tried. |
| A move that the rules allow is never refused. | The game lets a free doll into any empty hollow that she fits, if its doll comes earlier in the batch, which is in order of area. Any doll can be taken out, and nobody else moves. Repacking, which Undo uses, gives exactly the nests asked for if they keep the rules. The bench has an edge to mark in red just when she doesn't fit. | Measuring an area, and turning a tap, a drag or a key into the right move. |
| Any pair that the target counts can be fitted by turning alone. | The target has a pose that fits for each of its pairs. Given that pose, she clears at its angle wherever she was slid. A turn that reaches the angle ends with her clear, and one that leaves her stuck has gone its whole way, so a full circle can't miss. Letting go within four degrees of it clears her. | Handing the bench that pose, and turning the buttons, keys, wheel and ring into degrees. |
| The target always comes with placements that can be shown. | The target is stored as a set of placements, which keeps the first two rules. Each of them is a known fit, and every known fit has passed the fit test. | Drawing and describing them. |
| The target is the fewest nests under the fits that have been found. | No packing of the known pairs has fewer nests. Those pairs include all that the search finds, each saved find that really fits, each fit that the bench reports, and each pair that the player closes up, and no move loses one. So the player never has fewer nests than the target. A find changes no nest, and never raises the target. | The matching that picks the placements. Its answer is checked on every call, and it would panic sooner than give a wrong target. Tests run that check on every set of pairs among six dolls, and on random ones among twelve. How much the search finds is only tested too, and so are reporting each fit that the bench shows clear, and saving it. |
| The notebook never misleads, whatever was saved. | Every Fits has a placement that has passed the fit test, and every packed pair is Fits. No pair that's known to fit reads No way found. | Drawing the entries, the counts of homes and the marks on the shelves. |
| The notebook's number of nests is never below the fewest found, and never above your own. | Both, and that no packing of the pairs marked Fits has fewer. | Showing it. It comes from the same matching as the target, which is checked on every call. |
| Marks are kept. | Packing, taking out and repacking lose no mark, and mark only what they're asked to pack. Loading brings back each saved mark that's true, makes each real find Fits unless the batch has been started afresh, and marks nothing else but the packed pairs. | Marking a pair at the right moment, saving it, and sharing it between tabs without clearing Undo or the bench. |
| One whole turn settles a pair. | The turn is whole just when all 360 angles lie between the furthest that she has gone each way. Given a pose that fits, she's then clear when she's let go. | Counting each gesture, handing the bench that pose, marking No way found, and bringing a Fits pair to the bench clear. |
| Closing her up from the notebook moves only her and whoever was in that hollow. | She goes in just when she fits. She leaves her old hollow, whoever was in the new one comes out, and every other doll stays in the doll that she was in. | That trying changes no nest, naming who comes out, and that it's one step for Undo. |
| A wiped mark stays gone, and starting afresh loses no best score and changes no other batch. | Whatever was saved, the batch then loads with every doll alone and every entry Untried. Later loads mark only what has been saved as packed or marked since. Its best score and star stay, the target keeps every pair, and every other batch's save is as it was. The page only starts afresh after a question is answered yes. The pairs that the question counts are just those that aren't Untried. | The button and the question's words, writing the save, clearing Undo and the bench, and that another tab follows and saves no old mark, even if it was asleep. |
| Nests and best scores are kept. | Saved nests that keep the rules come back exactly, given the same dolls. Sending a batch again never makes its best score worse. The list for the order book has just the batches that were sent, once each and in order. | Writing to the browser's storage and reading it, saying when it can't be read, keeping two tabs in step, and showing the scores and stars on the receipt and in the order book. |
| A batch's number always gives the same dolls. | Nothing. | Thirty batches are pinned corner by corner, among them the eight chosen ones. The rest come from the same code. |
| A hint leads toward the target. | A hint is a move that the rules allow. | That there is one until the target is met, and that following them meets it. |

Apart from asking before a fresh start, the proofs stop at the files that have no vars or views. They say nothing about a call that panics. The handlers, the gestures and all that's drawn are only tested, in part by playing the largest batch in two tabs against plain lists. No test listens to the sounds.

## Choices that the brief left open

- A doll is a polygon with 96 corners, in whole tenths of a millimeter, and turns by whole degrees. Touching the wall doesn't clear it. She can't be flipped over.
- A doll only goes in one of larger area, and one who's dropped on a nest is tried in its innermost doll.
- The search starts from 18 angles and can miss a tight fit, so the target may not be the true fewest. A search of every degree finds more pairs in 19 of the first 200 batches, though no lower target there. Batch 817's is one too high until a player finds Rosa in Olga.
- A fit is found as soon as the bench shows her clear. It's saved, and the target is worked out again with it, which leaves the nests and Undo alone. If the target drops, the page says so until the next press or drag.
- Each move of the ring counts as the short way round. A fast drag tries only the angles that it lands on, so after a whole turn she drops into her known fit when she's let go. It can jump over a fit that the search missed too, and that pair reads No way found until she clears.
- Untried isn't a mark, so the shelves show nothing for it. A saved No way found for a pair that's known to fit reads Untried.
- Starting afresh keeps the player's finds in the target, so the fewest found and the order book's star stay as they were. Such a pair is Untried again, and is like any that the search found: Show fewest and Hint know it, and it isn't news a second time.
- If another tab changes the number of marks while Start afresh is asking, it asks again with the new number, or stops asking if there are none. A tab that slept through a fresh start catches up at its next save, and drops the try that was on its bench.
- Hint is off while the nests match the fewest found, on the bench too.
- The first finger on a doll keeps her until it's lifted.
- A batch can be sent at any time, and stays on the shelves to be improved. Its receipt shows it as it was sent.
- The order book casts no batch to list it. It opens in about a fifth of a second with 500 batches sent, and in over two seconds with all 9999.
- In batches 2 to 8, giving the largest hollow the largest doll that fits strands somebody. Later batches try to lay that trap, but only about a quarter manage it, and take about a second to cast.
- Two tabs on one batch share its nests, finds, marks and best score, and a change to the nests in one clears the other's Undo. If two tabs save within a few milliseconds, even on different batches, one change may be lost. For a fresh start that's a few tenths of a second, since it searches the batch first. A reload opens the batch that was last opened in any tab. A tab that's still running the page from before the notebook drops the marks when it saves. One from before Start afresh doesn't follow a fresh start, and when it saves it can bring wiped marks back.
- If the save can't be read, every batch starts from nothing, and a notice says so until the next save. That save first copies the old text to the key `odd-dolls.unread` in the browser's storage. The page has no way to bring it back.

## The code

It's all in site/src.

| Part | Files |
|-|-|
| The rules, with their claims | geometry, doll, packing, target, notebook, game, visit, and proofs/ |
| Code that only proposes, for the rules to decide | search, depth_map, matching, hint, fitting, carry |
| The batches | mold, foundry, catalog, batch |
| State | workshop, hand, ledger, room, sheets, keys, sound |
| Drawing | app, stage, bench, slip, prompt, figures, crate, and the dialogs chart, afresh, picker, solution, receipt and help. They use paper, artwork, shelves, pointer and vector |

The foundry sizes its dolls with the search. So a better search would cast other dolls for the same numbers, and spoil saved nests, unless the foundry keeps the old one.

It uses Stet's look, icons, dialog, list_keys, shortcuts and undo. It leaves out these parts:

- extra/gestures pans and zooms a whole picture, and has no turning.
- extra/data_table sorts and filters rows of columns, and the order book is a grid of buttons in one fixed order. So is the notebook, which is a triangle whose columns are the batch's dolls, and not a record's fields.
- Toasts would cover the dolls, and advice has to stay until it's acted on, so there's one status line.
- Tooltips aren't needed, since every button but the two turning arrows has its words on it, or in the notebook at the head of its row and column. A phone couldn't show them there anyway.
