# Dolls Inside Odd Dolls

The doll factory's molds have warped. Turn its pears, beans, teardrops, peanuts and dumplings until they fit inside one another, and send each batch off in as few nests as you can. There are eight chosen batches, and every number after those, up to 9999, casts a new one.

It's a page of HTML and SVG, written in Stet. Stet's pages are experimental, and this one has only been tried in Chromium.

    stet run --watch    # serves it at http://127.0.0.1:8080 (needs Node 22.15 or later)
    stet prove          # proves the claims
    stet test           # runs the tests, some of them in Chromium
    stet release        # writes the site to site/dist

## Open questions for the owner

1. **Should a fit count as found as soon as she's clear on the bench?** Today it counts once she's closed up. In batch 817 the bench says that Rosa clears Olga, but if she's put back, the fewest found stays at 4 though 3 is possible.
2. **Should the target come from a finer search?** A search of every degree found pairs that this one misses in 19 of the first 200 batches, though no lower target there. Batch 817's is one too high until a player finds the pair. A finer search would make batches slower to open.
3. **Where should a cast batch's best score show?** It's saved, but the order book only lists batches 1 to 8.
4. **Should the page say when its save can't be read?** Today every batch starts afresh without a word. The old text is kept in the browser, but the page has no way to bring it back.
5. **Should each tab remember its own batch?** Today a reload opens the batch that was last opened in any tab.

## How to play

1. Drag a doll onto a larger one, or tap one and then the other. If she fits as she's dropped, she goes straight in.
2. Otherwise turn her with the ring, the wheel or the arrow keys, until none of her edge is red. The wall nudges her inward, and you can slide her too. Then close her up.
3. Mind who's left over. To take a doll out again, press her name on the packing slip.
4. Send the batch off, to compare your nests with the fewest found.

**Hint** suggests one move, and **Show fewest** shows every placement behind the target. Nests and best scores are kept in the browser, and using help costs nothing.

## The rules, and what's proved

| Rule | Proved | Only tested |
|-|-|-|
| Each doll directly holds at most one other, and belongs to exactly one nest. | No doll directly holds two or is held by two. Each is listed once, in exactly one nest, and each nest is listed from the outside in. The count of nests is the length of that list. | Drawing and naming the nests. |
| A doll goes in only when her whole outline clears the inner wall. | Every packed doll has passed the fit test. She passes just when, turned and moved, all of her corners are inside the other's inner wall and none of her edges has a point in common with it. From a point that's called inside, no route leads away without meeting the wall. Turning keeps her size to one part in 65,536, before each corner is rounded to a tenth of a millimeter. | Shaping the two walls from a mold, that an angle is that many degrees, and that she's drawn where she was tried. |
| A move that the rules allow is never refused. | The game lets a free doll into any empty hollow that she fits, if its doll comes earlier in the batch, which is in order of area. Any doll can be taken out, and nobody else moves. Repacking, which Undo uses, gives exactly the nests asked for if they keep the rules. The bench has an edge to mark in red just when she doesn't fit. | Measuring an area, and turning a tap, a drag or a key into the right move. |
| The target always comes with placements that can be shown. | The target is stored as a set of placements, which keeps the first two rules. Each of them is a known fit, and every known fit has passed the fit test. | Drawing and describing them. |
| The target is the fewest nests under the fits that have been found. | No packing of the known pairs has fewer nests. Those pairs include all that the search finds, each saved find that really fits, and each pair that the player closes up, and no move loses one. So the player never has fewer nests than the target. | The matching that picks the placements. Its answer is checked on every call, and it would panic sooner than give a wrong target. Tests run that check on every set of pairs among six dolls, and on random ones among twelve. How much the search finds is only tested too, and so is saving a find. |
| Nests and best scores are kept. | Saved nests that keep the rules come back exactly, given the same dolls. Sending a batch again never makes its best score worse. | Writing to the browser's storage and reading it, keeping two tabs in step, and showing the scores on the receipt and in the order book. |
| A batch's number always gives the same dolls. | Nothing. | Thirty batches are pinned corner by corner, among them the eight chosen ones. The rest come from the same code. |
| A hint leads toward the target. | A hint is a move that the rules allow. | That there is one until the target is met, and that following them meets it. |

The proofs stop at the files that have no vars or views, and say nothing about a call that panics. The handlers, the gestures and all that's drawn are only tested, in part by playing the largest batch in two tabs against plain lists. No test listens to the sounds.

## Choices that the brief left open

- A doll is a polygon with 96 corners, in whole tenths of a millimeter, and turns by whole degrees. Touching the wall doesn't clear it. She can't be flipped over.
- A doll only goes in one of larger area, and one who's dropped on a nest is tried in its innermost doll.
- The search can miss a tight fit, so the target may not be the true fewest. If the player closes up such a pair, it's remembered, and the target is worked out again with it.
- A batch can be sent at any time, and stays on the shelves to be improved. Its receipt shows it as it was sent.
- In batches 2 to 8, giving the largest hollow the largest doll that fits strands somebody. Later batches try to lay that trap, but only about a quarter manage it, and take about a second to cast.
- Two tabs on one batch share its nests, finds and best score, and a change to the nests or finds in one clears the other's Undo. If two tabs save within a few milliseconds, even on different batches, one change may be lost.

## The code

It's all in site/src.

| Part | Files |
|-|-|
| The rules, with their claims | geometry, doll, packing, target, game, and proofs/ |
| Code that only proposes, for the rules to decide | search, depth_map, matching, hint, fitting, carry |
| The batches | mold, foundry, catalog, batch |
| State | workshop, hand, ledger, room, sheets, keys, sound |
| Drawing | app, stage, bench, slip, prompt, figures, crate, and the dialogs picker, solution, receipt and help. They use artwork, shelves, pointer and vector |

The foundry sizes its dolls with the search. So a better search would cast other dolls for the same numbers, and spoil saved nests, unless the foundry keeps the old one.

It uses Stet's look, icons, dialog, shortcuts and undo. It leaves out these parts:

- extra/gestures pans and zooms a whole picture, and has no turning.
- Toasts would cover the dolls, and advice has to stay until it's acted on, so there's one status line.
- Tooltips aren't needed, since every button but the two turning arrows has its words on it.
