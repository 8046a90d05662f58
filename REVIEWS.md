# Reviews

## 2027-01-08, at 5fd7c19

**No bug found.** Routes are written as n, e, s and w.

### What was tried

The built site was played in Chromium, beside a model of the rules that was written for this review.

- Every dancer in front, on all twelve plates and 2,997 streets. The model agrees on who can lead, and on each file's earliest finish.
- 2,550 random moves shared between two tabs, on 17 plates and streets drawn at random, with 117 changes of leader. After each, the beat, the file, Undo, refusals, Hint, the count and the saved finish agreed with the model.
- Undo, Start over and changes of leader in the middle of a glide or a parade. A route of 1,604 steps.
- Choosing a leader by keyboard, double click and double tap.
- A tab that was frozen, or came back by Back. Storage that's denied. Saves with no leader, an unknown one or one who can't lead. Odd addresses.
- 224 window sizes on four streets, before and after the last ticket. Every one that fitted still does. Close can be pressed however far the list is scrolled, in five sizes.

### For the owner to decide

These are gaps that a player could meet. None was counted as a bug.

1. **Most dancers can't lead.** This is the question in README.md, and its figures are right. Plates I and II have no such button, so a newcomer who reads about it in "How to play" first finds one on Plate III.
2. **The count can point down a road with no way through.** Grand 1 opens with "Reach it in 3 or 13 steps.", and the arch can't be reached after either. After sse, Hint says "There's no way through from here." On the plates and the first 60 streets of each grade, behind every leader, that's so for 52 of the 635 distances named on beat 1. The rule allows it, but the words read as advice.
3. **On a short phone, the commentary is below the screen.** At 375 by 553, on Plate I, eeeeenn is refused, and the reason can't be read without scrolling. Hint's words go in the same place. At 360 by 600, the commentary's end is cut off, as it was before the last ticket. At 390 by 664 it fits.
4. **Another leader can make the wires cost nothing.** Gentle 34's note says "But for the wires, they'd be home on beat 12", and behind Marisol they're home on beat 12 anyway. README.md promises the delay only for the usual file.
5. **A rollback to the page before the last ticket forgets the leaders.** On Plate V, let Marisol lead, and step neeeennneess. The older page opens that on beat 4, behind Odile. Once it has saved anything, so does today's page. A tab that's merely left open on the older page does no harm: it says that it can't save.
6. **Two tabs that save at the same instant can lose one of the moves,** since they share a single slot, which the last ticket accepts. Finishing Gentle 1 and Gentle 2 together lost one finish in 15 tries. With 20 ms between them, none was lost.

And a trifle: README.md says that a change of leader in any tab ends the offer of Undo after Start over. The offer survives if this tab is away on another page while the leader is changed and changed back, and then returns by Back.

## 2027-01-08, a second look, at 282a119

**Two bugs found, both small.** Neither loses anything that's saved, or breaks a rule of the game.

### Bugs

1. **On a touch screen, a quick tap on a road arrow is ignored at a turn.**
   - *Input:* At 390 by 800, open Plate I. Tap the arrows on the road for eeeeeeen, one every 0.4 s. That's a little slower than the dancers walk.
   - *Right answer:* Beat 9, with Odile a square to the north. SPEC.md allows a step exactly when everyone clears the wires, and README.md offers the arrows on the road as a way to take it.
   - *What it did:* The seven taps east were taken, and the tap north did nothing. It stayed on beat 8, with "The procession dances on." and no refusal. The same tap worked a second later.
   - At that pace, all three turns of eeeeeeennnwwn were lost, whether the tap was on the arrow or in the middle of its square. So they were at 600 by 360, and on a tablet one or two were. None was lost at 0.6 s a tap, with a mouse, or on the compass at any pace. The touches were Chromium's emulated ones, and no real phone was tried.

2. **Following a link to a street is sometimes taken for a reload, and a reload for a link.**
   - *Input:* In one tab, open `?street=lively-40`. In a second, turn to Plate II. In the first, go to another site, and follow a link from there to `?street=lively-40`. Then open the plain address in a new tab.
   - *Right answer:* Lively 40. README.md says "Opening a street's address is turning to it, but reloading isn't", and that the plain address opens whichever was last turned to, in any tab.
   - *What it did:* It opened Plate II, even after a step on Lively 40.
   - *The other way round:* In one tab, open `?street=gentle-5`, then `?street=grand-7`, and go Back. In a second, turn to Plate II. Reload the first. The plain address should open Plate II, and it opened Gentle 5.

### What was tried

The built site was played in Chromium, mostly where the first review hadn't been.

- 3,039 moves by touch and mouse on the road's own arrows, on 85 openings of plates and streets, in three window sizes, with the steel pan on. With a pause before each turn, the drawn positions, printed heights, highlighted poses, the count's chart and who's blamed all agreed with a new model.
- Real key presses after the focused button was disabled or removed, in both dialogs, held down, and with Caps Lock, Shift and Ctrl. A double click on each plate, each grade's offer and Close in the list, in five sizes.
- Storage that fills up just before a finish, and then has room again. The page warns, and later saves everything. Saves that are cut short, mistyped or cleared in play. A save with every plate and street finished.
- Hint after up to 300 steps with no way through, on the streets that have the most room to wander in. It was right each time.
- Pictures of 27 new streets. Dark mode and high contrast. Whether the controls move under a refusal, in twelve sizes.

### For the owner to decide

1. **In a dark high-contrast theme, the margin loses its place.** With forced colors, on Plate II after eeee, every pose of a cycle is underlined alike, so nothing shows which one a dancer is on. The chart's names and most of its numbers are dark brown on black, as are the wire and the heights in "How to play".
2. **A damaged save is dropped without a word.** If the saved text is cut short, or one finish isn't a number, the page opens Plate I as for a newcomer, and the first step starts a new save. The old text stays in the browser, but the page doesn't offer it. This was only seen with saves that were damaged by hand.
3. **A long way back is a press for each step.** On Lively 760 there's no way through after se, but the file can dance on for ever. Sixty steps later, Hint says "Undo 61 steps." It took 0.3 s to say so, and 1.5 s after 300 steps.

And a trifle: at 1024 by 690, on Plate X after nnnnneeses, the refusal of s shrinks the street by a fifth, and lifts the compass by a whole button.
