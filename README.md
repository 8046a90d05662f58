# Low Wires, Tall Dancers

In this quiet puzzle, you lead a file of Carnival stilt dancers to a flowered arch, one square to a beat. Power lines sag over the road, and the dancers never change their steps for a wire. So you look for a route on which each one's own bow happens to fall beneath every low wire. There are twelve levels called *plates*, and 2,997 *new streets* that the program lays out itself.

To start the page, run `stet run --watch` in this folder, and open the address that it prints. That needs Stet, and Node 22.15 or later. Stet's pages are experimental, and this one has been tried only in Chromium.

## How to play

Step with the arrow keys, the compass or the arrows on the road. Z undoes, R starts over and H gives a hint. The file can't wait, so you change its timing by going around something. The margin shows each dancer's steps, and *the count*, which says how long a road to a low wire has to be for everyone to pass. The speaker button turns on a steel pan.

Here is a game on Plate I, where Odile leads Kwesi and Marisol. She bows on every third beat. The words are those of the *commentary*, next to the street.

| Press | Beat | The commentary says |
|-|-|-|
| → → | 3 | Odile passes under the wire, bowing. |
| → → → ↑ | 7 | The procession dances on. |
| ↑ | 7 | Odile would be standing tall at 4.0 m, where the wire hangs at 3.4 m. Undo, and come to it on another beat. |
| Z | 6 | The procession dances on. |
| → → ↑ ↑ | 10 | Odile passes under the wire, standing tall. |
| ↑ ← ← ↑ | 14 | Everyone is through in 14 beats, and nobody changed a step. There’s no quicker way. |

The second step north was refused, since Odile doesn't bow on beat 8. After the Undo, the file went on to meet the same wire beside its pole, where it hangs high.

## Rules that must always hold

- A step along the street is allowed exactly when every dancer would be lower than every wire over their new square.
- Undo restores the beat along with the positions.
- The program has solved every plate and street before it's offered, and has solved it with a leader before it offers that leader.
- Every number of every grade gives a street that fits the table under *New streets*, is a real puzzle and is fair.
- A grade and number always give the same street, on any device and in later versions too. No two have the same roads.
- Choosing a leader changes only the order of the file. Everyone keeps their own cycle, and the roads and wires stay as they are.
- Playing one plate or street never changes what's saved for another.
- Only a finish with the usual leader counts in *All plates*, so dancing with another never changes the earliest finish there.

## The other rules

### Stepping

- A dance opens on beat 1. Each dancer repeats a cycle of poses, which are tall (4.0 m), bow (3.2 m) and sweep (2.4 m). Heights count on the beat, at the middle of a square.
- Waiting and turning straight back aren't steps, so they aren't offered.
- A refused step names and sketches whoever wouldn't clear, above the street and facing the way that they'd go. A height that the file would hide is moved aside meanwhile.
- Every step that's asked for is answered, by key, mouse or touch, and however quickly. The second half of a double tap that closes a dialog or turns the plate doesn't ask for one.
- After Start over, Undo brings back the whole route, and the commentary says that it will. Further undos go a step at a time. The offer outlasts a hint, a step that isn't taken and a second Start over. It ends when any tab takes a step or changes the leader there, or when this tab turns elsewhere or reloads.
- A dance ends when the leader reaches the arch, which gives its number of beats. The troupe then parades along the whole route and out through the arch, while the beat stops at that number. At rest, a finished street is empty.

### The count and Hint

- The count names a distance only if exactly that many allowed steps can put the leader on a square with that mark, with every dancer in time to pass under it. It names the first two, however far off, or the only one, or says that no road reaches one in time. Once the leader has arrived, it names none.
- A distance is a timing, and not advice. Whenever the count names any, it ends by saying once, "Being in time for one wire doesn't promise a way home." Only Hint says outright that there's no way through.
- The count's chart shows the timing alone, whatever the roads.

### Another leader

- On beat 1, and only then, a button such as "Let Teo lead" puts that dancer in front, with the others in their usual order. It takes no beat, and the commentary says "Teo leads." until the next move or hint. Start over and Undo keep the leader.
- The leader's study in the margin says "Leading", or "Leading, as usual". A dancer whose file would have no way home isn't offered, and theirs says "Can't lead here". Plates I, II, VIII, IX and X, and 1,877 of the new streets, have only their usual leader.
- The picture, the margin, refusals, Hint and the parade go by the file as it stands, and a finish is compared with the earliest for that file.

### New streets

They're played as plates are, and come in three grades, each numbered from 1 to 999. The beats here are for the usual leader.

| Grade | Dancers | Earliest finish |
|-|-|-|
| Gentle | two | beat 14 to 22 |
| Lively | three | beat 23 to 32 |
| Grand | three or four | beat 33 to 60 |

- *A real puzzle* finishes at least four beats later than it would with no wires. Every route to its arch, whether or not the file could time it, passes a square that needs a bow or a sweep. In Grand, it does so under two different wires.
- *Fair* means that nobody has a low wire ahead when the leader arrives, there's none beyond the arch, and no printed height reads the same as a pose's, or lower than a sweep.
- A street is no larger than Plate XII, and nobody is in its file twice. It has something to turn around, poles off the road, a name, and a note that's true of it.
- The first 30 of each grade have all six dancers, wires running both ways and a street that takes a sweep. Grand's have a file of four.

### Turning and addresses

- Everything is open from the start. *All plates* says how many of each grade are finished, offers the lowest that isn't, and takes a typed number. Spaces around it and zeros before it are ignored, and anything else but digits from 1 to 999 gets "Choose a number from 1 to 999."
- Previous and Next stay within the grade, or within the plates. A finish offers the next one, or the list after Plate XII or number 999.
- A new street's address ends in, say, `?street=lively-40`, and names no route or leader. A plate has the plain address, which opens whichever plate or street was last turned to, in any tab.
- Loading a street's address, even by a reload, is turning to it. Back or Forward to a page that the browser has kept isn't. Turning adds nothing to the browser's history.
- An address that names no such street opens what the plain one would, and says "There's no such street." until the next move or hint.

### Saving

The browser keeps the route, leader and earliest finish of each plate and street, and tabs that show the same one follow each other. A save that names no leader, or one who can't lead there, opens with the usual one.

### Screens and keyboards

- In an upright window from 360 by 553 up, the street, the controls and three lines of commentary are in sight together. The heights can be read, and Undo and Start over stay put. A short phone has smaller lettering and buttons for that.
- The list's Close button stays in view however far it's scrolled, and a line of text never breaks inside a height.
- With reduced motion, dancers don't glide, and the parade plays only when it's asked for.
- In high-contrast colors, dark or light, the margin boxes each dancer's present pose, and outlines whoever wouldn't clear. The chart and the drawing in *How to play* are plain to read. The street and the costumes keep their own colors.
- On a keyboard with no Latin letters, the keys in the places of Z, R and H do their jobs.

## Limits that a player can meet

- A damaged save is dropped without a word, and the game starts afresh. The old text stays in the browser, but the page doesn't offer it.
- If two tabs save at the same instant, one of the moves can be lost, even a finish.
- A tab that's away on another page, and returns by Back, keeps its offer of Undo if the leader was changed and changed back meanwhile.
- If the site is rolled back to a version from before leaders could change, its first save forgets the leaders.
- Another leader can make the wires cost nothing, as Marisol does on Gentle 34.
- *How to play* tells of other leaders, but Plates I and II offer none.
- A file can dance on with no way home, as on Lively 760. Going back then takes a press for each step, and after some 300 steps Hint takes over a second.
- A long refusal can need a scroll on a short phone. In a window such as 1024 by 690, it shrinks the street and lifts the compass.

## What's proved

The proofs cover the game's rules, for any street and troupe. They don't cover the page, or a call that panics, as one would if a number overflowed.

- A file lines up on beat 1 exactly when its starting squares are in single file, in the street and clear of the wires.
- Until the arch, just the street squares beside the leader are offered, except the one straight back. Such a step is taken exactly when every dancer would clear every wire. A refused one changes nothing, and blames just those who wouldn't clear.
- Until the leader reaches the arch, nobody touches a wire on any beat, leaves the street or shares a square, and the file has no gaps. No step is taken past the arch.
- A step takes one beat. Undo exactly reverses a step, or a Start over that dropped a route. A second Start over, or a step that isn't taken, changes nothing, and a step that's taken ends the offer of Undo.
- Following a file's route from the start gives the same file again. Any other route is followed up to its first step that isn't allowed, and no further.
- Every distance that the count's search gives can be danced, with everyone in time. It gives at most two, in order, and leaves one out only for two nearer ones.
- All six dancers keep their cycles on every beat.
- A wire is at full height at its poles, never rises toward its middle, and is lower by its whole sag over a middle square. A square's height is its lowest wire's, and it calls for the tallest pose that passes.
- Choosing a leader puts that dancer in front and the others in their usual order, and changes nothing else about the level. A fair street stays fair, and no way around its wires opens up. The usual leader is always offered.
- A dancer who's offered can take the lead exactly when it's beat 1 and they aren't leading. It's then still beat 1, with nothing to undo. A step, Undo and Start over never change the leader.
- One save of a move records who is leading, and changes nothing that's saved under another name. It never removes a finish or replaces it with a slower one, and behind another leader it changes no finish at all.

## What's checked on every call

The solver isn't proved. Whenever a puzzle is made, its answer is checked to be a route of allowed steps from the start to the arch. A plate with no answer stops the build.

Nor is the laying out of streets proved. Whenever one is opened, plans are tried until one passes its grade's check. That check is proved to pass only a street that's fair, has the table's number of dancers with nobody twice, and has a solution within the table's beats. It's also proved that every route there has to dip, and in Grand under two wires. The check asks for the four beats' delay too, but that rests on the solver.

## What's only tested

- The solver's route is the quickest, Hint leads home, and every dancer who has a way through is offered as leader.
- Each of the 2,997 numbers gives a street, which keeps the rules above and has never changed. A separate model measures them all, behind every leader.
- Maps are read correctly, wires cross the right squares at the right heights, and no plate has a low wire ahead of a follower at the finish.
- The count's search ends, and the right route and finish are saved, each under a name of its own.
- The picture agrees with the rules, on the beat and between beats, in refusals and in the parade. That leaves out the width of the lines, and a wire that passes in front of a dancer or behind them.
- A street opens within a second, and a step or a change of leader takes under a fifth of one.
- The page asks the rules the right questions, and shows their answers. That covers its controls, words, chart, notes of music, addresses and tabs, and the game above.
- The rules for screens and keyboards hold in a sample of windows and keyboards, in one typeface. Touch and high contrast are Chromium's emulations, and no real phone has been tried.

The rest of the artwork was checked by eye, and nobody has listened to the steel pan.

## The code

`stet test` runs the tests, `stet prove` proves the claims, and `stet release` writes the site to site/dist. The program is in site/src, where a file's tests and styles sit beside it.

- rules/ has the game, the solver and the grades, with their claims.
- plates.stet has the plates, town/ lays out the new streets, and folio.stet says which is which.
- game.stet has the moves, turning.stet has what's open, and motion.stet animates the dance.
- notebook.stet saves it, other_tabs.stet follows other tabs, and double_tap.stet guards the arrows.
- app.stet is the page, words.stet has its commentary, and art/ has its drawings.
- playing.tests has the helpers that the page tests share.

The layouts for different windows are all in site/layout.css. The scripts in test/ drive the built site in Chromium, under `stet test --scripts`. The one in slow/ times every street, which takes about fifteen minutes.

**Nothing may change what town/ lays out,** since players have routes saved on those streets. Even one more throw of its dice would move them, and so could a change to the rules that it calls. If town/editions.tests fails, mend the change and not the test.

Never merge a spec function or a plain model with the code that it checks, since each has to be able to disagree with the program. That goes for rules/promises.stet, town/survey.tests, `distances_by_every_road`, the model in parade.tests, and the figures in `spot` and `lean`.

The page uses Stet's look, icons, dialog and shortcuts. It leaves out extra/undo, since a procession's trail is already its history, and extra/zoomable, since a route is planned on the whole street. There's nothing for extra/data_table to sort or for a combobox to search. Plates are chosen from pictures, and not tabs, and the commentary has to stay longer than a toast or a tooltip would.
