# Reviews

## 2027-01-08, at 5fd7c19

**No bug found.** Routes are written as n, e, s and w.

### What was tried

The built site was played in Chromium, beside a model of the rules that was written for this review.

- Every dancer in front, on all twelve plates and 2,997 streets. The model agrees on who can lead, and on each file's earliest finish.
- 2,550 random moves shared between two tabs, on 17 plates and streets drawn at random, with 117 changes of leader. After each, the beat, the file, Undo, refusals, Hint, the count and the saved finish agreed with the model.
- Undo, Start over and changes of leader in the middle of a glide or a parade. A route of 1,604 steps.
- Choosing a leader by keyboard, double click and double tap.
- A tab that was frozen, or came back by Back. Storage that's denied. Saves with no leader, an unknown one or one who can't lead. Odd addresses.
- 224 window sizes on four streets, before and after the last ticket. Every one that fitted still does. Close can be pressed however far the list is scrolled, in five sizes.

### For the owner to decide

These are gaps that a player could meet. None was counted as a bug.

1. **Most dancers can't lead.** This is the question in README.md, and its figures are right. Plates I and II have no such button, so a newcomer who reads about it in "How to play" first finds one on Plate III.
2. **The count can point down a road with no way through.** Grand 1 opens with "Reach it in 3 or 13 steps.", and the arch can't be reached after either. After sse, Hint says "There's no way through from here." On the plates and the first 60 streets of each grade, behind every leader, that's so for 52 of the 635 distances named on beat 1. The rule allows it, but the words read as advice.
3. **On a short phone, the commentary is below the screen.** At 375 by 553, on Plate I, eeeeenn is refused, and the reason can't be read without scrolling. Hint's words go in the same place. At 360 by 600, the commentary's end is cut off, as it was before the last ticket. At 390 by 664 it fits.
4. **Another leader can make the wires cost nothing.** Gentle 34's note says "But for the wires, they'd be home on beat 12", and behind Marisol they're home on beat 12 anyway. README.md promises the delay only for the usual file.
5. **A rollback to the page before the last ticket forgets the leaders.** On Plate V, let Marisol lead, and step neeeennneess. The older page opens that on beat 4, behind Odile. Once it has saved anything, so does today's page. A tab that's merely left open on the older page does no harm: it says that it can't save.
6. **Two tabs that save at the same instant can lose one of the moves,** since they share a single slot, which the last ticket accepts. Finishing Gentle 1 and Gentle 2 together lost one finish in 15 tries. With 20 ms between them, none was lost.

And a trifle: README.md says that a change of leader in any tab ends the offer of Undo after Start over. The offer survives if this tab is away on another page while the leader is changed and changed back, and then returns by Back.
