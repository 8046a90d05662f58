# Low Wires, Tall Dancers

A quiet puzzle in twelve field guide plates, and 2,997 streets that it lays out itself. Lead a file of Carnival stilt dancers to the flowered arch, by a route on which each one's own bow falls beneath every low wire. It's written in Stet, whose pages are experimental, and has been tried only in Chromium.

    stet run --watch    # serves it locally, and needs Node 22.15 or later
    stet test           # runs the tests, and `stet prove` proves the claims
    stet release        # writes the site to site/dist

Step with the arrow keys, the compass or the arrows on the road. Z undoes, R starts over and H gives a hint. On a layout with no Latin letters, so do the keys in their places. *The count*, in the margin, says how long a road to a low wire has to be for everyone to pass. On beat 1, you can let another dancer lead. Solve a plate, and the troupe dances your whole route through. The speaker button turns on a steel pan.

## The rules

- The file moves one square a beat, along the streets. It can't wait, or turn straight back. Those aren't steps, so they aren't offered.
- Each dancer repeats a cycle of poses: tall (4.0 m), bow (3.2 m) or sweep (2.4 m). Every plate opens on beat 1.
- A step is allowed exactly when every dancer would be lower than every wire over their new square. Heights count on the beat, at the middle of a square. A refused step sketches and names whoever wouldn't clear, above the street and facing the way that they'd go. A height that the file would hide is moved aside meanwhile.
- A step that every dancer would clear is taken, whether it's asked for by key, mouse or touch, and however quickly. The second half of a double tap that closes a dialog or turns the plate doesn't ask for one.
- Undo restores the beat along with the positions.
- After Start over, Undo brings back the whole route with its beat, and the commentary says that it will. Further undos go a step at a time. The offer outlasts a hint, a step that isn't taken and a second Start over. It ends when a step is taken or the leader is changed on that plate in any tab, or this tab turns to another plate or reloads.
- The count names a distance only if exactly that many allowed steps can put the leader on a square with that mark, with every dancer in time to pass under it. It names the first two, however far off, or the only one, or says that no road reaches one in time. Its chart shows the timing alone, whatever the roads. Once the leader has arrived, it names no distance.
- A distance is a timing, and not advice: "Needs a bow. The timing is right in 3 or 13 steps." Whenever the count names one, it ends with "Being in time for one wire doesn't promise a way home.", once, whether or not there's a way.
- Only Hint says outright that there's no way through.
- A plate ends when the leader reaches the arch, which gives its number of beats. In the parade, each dancer then dances through in turn and leaves the street, while the page's beat stays at that number. At rest, a finished plate's street is empty.
- The program has solved every plate before it's offered.

All plates are open from the start. The browser keeps each plate's route and earliest finish. Tabs that show the same plate follow each other's moves. With reduced motion, dancers don't glide, and the parade plays only when it's asked for. A line never breaks inside a height.

In an upright window from 360 by 553 up, the street, the controls and the first three lines of the commentary are in sight together, the heights can be read, and Undo and Start over stay put. On a short phone, the title, the note and the buttons are smaller for that.

With the system's high-contrast colors, dark or light, the margin boxes the pose that each dancer is on, and outlines whoever wouldn't clear. The chart's names and numbers are plain to read, as are the wire and the heights in *How to play*. The street and the costumes keep their own colors.

## New streets

The program lays out streets of its own, in three grades, each numbered from 1 to 999. They're played just as plates are, and each keeps its own route and earliest finish.

| Grade | Dancers | Earliest finish |
|-|-|-|
| Gentle | two | beat 14 to 22 |
| Lively | three | beat 23 to 32 |
| Grand | three or four | beat 33 to 60 |

These must always hold:

- Every number of every grade gives a street that fits the table, is a real puzzle and is fair, and the program has solved it before it's shown.
- A grade and number always give the same street, on any device and in later versions too. No two have the same roads.
- Playing one street or plate never changes what's saved for another.

*A real puzzle* finishes at least four beats later than it would with no wires. Every route to its arch passes a square that needs a bow or a sweep, and in Grand does so under two different wires. That goes for every route along the roads, whether or not the file could time it.

*Fair* means that nobody has a low wire ahead when the leader arrives, there's none beyond the arch, and no printed height reads the same as a pose's, or lower than a sweep.

- Nobody is in a file twice. The first 30 of each grade have all six dancers, wires running both ways and a street that takes a sweep, and Grand's have a file of four.
- A street is no larger than Plate XII. It has something to turn around, poles off the road, a name, and a note that's true of it.
- *All plates* says how many of each grade are finished, offers the lowest that isn't, and takes a typed number. Spaces around it and zeros before it are ignored. Anything but the digits of a number from 1 to 999 gets "Choose a number from 1 to 999."
- The list's Close button stays in view, however far the list is scrolled.
- Previous and Next stay within the grade, or within the twelve plates. A finished street offers the next number, and a finished Plate XII or number 999 offers the list.
- A street's address ends in, say, `?street=lively-40`, and a reload stays on it. A plate has the plain address, which opens whichever plate or street was last turned to, in any tab. Whenever the page loads at a street's address, by a link, by typing or by a reload, that's turning to it. Back or Forward to a page that the browser has kept doesn't load it, and so doesn't count. Turning adds nothing to the browser's history.
- An address that names no such street opens what the plain one would, and says "There's no such street." until the next move or hint.

## Another leader

These must always hold:

- Choosing a leader changes only the order of the file. Everyone keeps their own cycle, and the roads and wires stay as they are.
- Dancing with another leader never changes the earliest finish with the usual one.
- The program has solved a street with a leader before it offers that leader.

On beat 1, a dancer's study has a button such as "Let Teo lead". That dancer takes the front square, and the others follow in the street's usual order. It's still beat 1, and the commentary says "Teo leads." until the next move or hint.

- The leader's study says "Leading", or "Leading, as usual".
- A dancer who has no way home as leader isn't offered, and their study says "Can't lead here". No other order of the file is tried for them, and no street is changed. That leaves Plates I, II, VIII, IX and X, and 1,877 of the 2,997 streets, with only their usual leader.
- Once a step is taken, the buttons are disabled until it's beat 1 again. Start over and Undo keep the leader. A change of leader, in any tab, ends the offer of Undo after Start over.
- The picture, the margin, the count, refusals, Hint and the parade go by the file as it stands, and a finish is compared with the earliest for that file. A grade's beats, and the four beats' delay, hold only for the usual file.
- Each plate and street keeps its leader with its route, and tabs on it follow each other. The address names only the street. A save that names no leader, or one who can't lead there, opens with the usual one.
- Only a finish with the usual leader counts in *All plates*.

## What's proved

These hold for any street and troupe. The proofs cover the game's rules, and not the page. It's only tested that the page asks the rules the right questions, shows their answers and keeps them in the browser. Nor does a proof cover a call that panics, as one would if a number overflowed.

- A file lines up on its level's starting squares, on beat 1, exactly when those are in single file, in the street and clear of the wires.
- Until the arch, every street square beside the leader is offered, but the one straight back, and nothing else is. Bridges and the arch count as street.
- A step that's offered is taken exactly when every dancer would clear every wire. A refused one changes nothing, and the dancers who are blamed are just those who wouldn't clear.
- From the start until the leader reaches the arch, nobody touches a wire on any beat, leaves the street or shares a square, and the file has no gaps. No step is taken past the arch. The followers' last steps, in the parade, come under the checks and tests below.
- A step takes one beat, and a step followed by an undo leaves the procession exactly as it was.
- Start over followed by Undo leaves the route, the positions and the beat exactly as they were. A second Start over, or a step that isn't taken, changes nothing, and a step that's taken ends the offer. What hints, other tabs, turning the plate and reloading do to it is only tested.
- Following a procession's route from the start gives the same procession again. Any other route is followed up to its first step that isn't allowed, and no further.
- Every distance that the count's search gives can be danced: that many allowed steps put the leader on a square with that mark, and each dancer will be low enough on reaching it. It gives at most two, in order, and leaves one out only for two nearer ones. That doesn't mean that the arch can be reached from there, and sometimes it can't.
- All six dancers keep their cycles on every beat: Odile bows on every third, Kwesi on every fourth, and so on.
- A wire is at full height at its poles, and never rises toward its middle. Over a middle square, it's lower by its whole sag.
- A square's height is its lowest wire's, and the pose that it calls for is the tallest that passes.
- Every puzzle comes with a route of allowed steps, from its own starting squares to its own arch.
- Choosing a leader puts that dancer in front and the others in their usual order, with the same roads, wires, starting squares and arch. A fair street stays fair, and no way around its wires opens up.
- The usual leader is always offered, and gives the usual puzzle. It's only tested that every other dancer who has a way through is offered.
- A dancer who's offered can take the lead exactly when it's beat 1 and they aren't leading already. It's then still beat 1, with nothing to undo. A step, Undo and Start over never change the leader.
- Saving a move saves who is leading. Behind anyone but the usual leader, it adds no finish and changes none.
- Saving a move never removes an earlier finish, or replaces it with a slower one. It's only tested that the route and a new finish are saved, and with the right steps and beat.
- Saving a move changes no route, leader or finish that's saved under another name. It's tested that every plate and street has a name of its own. This goes for one save at a time: if two tabs save at the same instant, one of the moves can be lost.

## What's checked on every call

The solver's search isn't proved. Each time a puzzle is made, its answer is checked to have reached the arch, and a plate with no answer stops the build.

Nor is the laying out of streets. Plans are tried until one passes its grade's check, each time that a street is opened. That check is proved to pass only a street of which all this is true:

- It has the table's number of dancers, with nobody twice, and a lawful solution that ends within the table's beats.
- Every route along its roads passes a square that needs a bow or a sweep, and in Grand does so under two different wires.
- By any route, no low wire is ahead of a dancer when the leader arrives, or over the square just past the arch.
- No height over a road rounds to 4.0 m, 3.2 m, or 2.4 m or less.

The check also asks for the four beats' delay. That, and that the solution is the earliest, rest on the solver, and are only tested.

## What's only tested

- That every number of every grade gives a street. All 2,997 are laid out, and a separate model measures each one's earliest finish, its finish with no wires, and the rest of the rules above. Each is also checked for roads and a name of its own, its size, its poles and the truth of its note.
- Who can lead, and each file's earliest finish. The separate model tries every dancer in front, on every plate and street. The latest of those finishes is beat 212, behind Imani on Grand 363.
- That the streets never change. town/editions.tests holds a fingerprint of each grade's streets, which native code and JavaScript both gave.
- That a street opens within a second, and a step or a change of leader is instant. The slowest are timed in Chromium, and slow/every-street.mjs times them all, with three steps behind each leader. The slowest open from their addresses in about 0.4 s here, or 0.7 s for a player who has finished every street.
- That the solver's route is the quickest. It's compared with trying every route on a small street, and with a separate solver's answers for the twelve plates.
- The count's chart and words, and that its search ends. Its distances are also compared with trying every road, from random places on the twelve plates and along each leader's quickest route there, and its longest searches are timed in Chromium.
- Hints, reading the maps, which squares a wire runs over, and its exact heights between its poles and its middle.
- That nobody still has a low wire ahead when the leader arrives, and that there's none beyond the arch.
- That the picture agrees with the rules. Each costume is traced from the page in each of its poses, and is less than 1 cm above the stated height, or 20 cm below it. On every plate, a dancer's outline is under a wire just when they clear it. Between beats, it stays under the wires on every step that they allow, at 22 or more moments a step. The same goes for every way in which a new street's road can cross a wire. That leaves out the width of the lines, and a wire that passes in front of a dancer or behind them.
- Refusals: the words, sketches and margin, for a leader, a follower, a bow under a slack wire, and two or three dancers at once. For every place on the twelve plates where a step can be refused, that the sketches face the right way and cover no dancer, height or road, and that no dancer or arrow covers a height. That's measured on nine new streets too, and for every refusal on the rest, the room that each thing is given is checked. All of that is done behind every leader who's offered.
- The parade. On Plates I, III, VII and XII, which have all six dancers, each one's place and pose are followed frame by frame, through the arch and off the street. Three of those routes aren't the solver's. Plate V is followed in the same way behind Marisol. On every plate, and on nine new streets, each dancer goes through the arch in turn.
- That the street and its controls fit together, the heights on the road are large enough to read, and Undo and Start over stay put, in windows of thirteen shapes. Of the new streets, this tries the largest with the longest name and note. The list opens with Close in sight in all thirteen. The commentary is measured on six plates and streets, in 24 upright windows, with a mouse and with a touch screen. All of that is in one typeface, and a wider one leaves the street less room.
- That no step is lost. Drawn walks on six plates ask for steps by key, mouse and touch, with pauses from none to 0.4 s. The touches are Chromium's emulated ones, and no real phone has been tried.
- High contrast, by the pixels that Chromium draws in its dark and light themes: the drawings' lettering and wires, and the marks in the margin and the list.
- The letter keys, as Chromium reports them from a dozen or so layouts.
- The rest of the page: its controls, words, list, addresses, drawn positions and saving, in one tab or two.

The rest of the artwork was checked by eye. Which notes are played is tested, but nobody has listened to them.

## The code

In site/src, rules/ has the game and its claims, plates.stet has the levels, town/ lays out the new streets, and art/ has the drawings. game.stet holds the state, motion.stet animates it, notebook.stet saves it, and address.stet names it. folio.stet says which plate or street is which. The rest are the views and their words. test/ has scripts that drive the built site in Chromium, for `stet test --scripts`, and slow/ has one that takes about fifteen minutes.

The page uses Stet's look, icons, dialog and shortcuts. It leaves out these parts:

- extra/undo, since a procession's trail is already its history, and undoing a step or Start over is proved.
- extra/data_table, since the count is a diagram, with nothing to sort or select.
- extra/zoomable, since the whole street has to be seen to plan a route, and it would take the arrow keys.
- Combobox, since a street's number is typed, and there's no use in searching a list of 999 numbers.
- Tabs, since the plates are chosen from pictures, and toasts and tooltips, since the commentary has to stay beside the street until the next move.
