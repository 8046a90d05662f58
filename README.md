# Low Wires, Tall Dancers

A quiet puzzle in twelve field guide plates. Lead a file of Carnival stilt dancers to the flowered arch, by a route on which each one's own bow falls beneath every low wire. It's written in Stet, whose pages are experimental, and has been tried only in Chromium.

    stet run --watch    # serves it locally, and needs Node 22.15 or later
    stet test           # runs the tests, and `stet prove` proves the claims
    stet release        # writes the site to site/dist

Step with the arrow keys, the compass or the arrows on the road. Z undoes, R starts over and H gives a hint. *The count*, in the margin, says how many steps ahead a low wire has to be for everyone to pass. Solve a plate, and the troupe dances your whole route through. The speaker button turns on a steel pan.

## The rules

- The file moves one square a beat, along the streets. It can't wait, or turn straight back. Those aren't steps, so they aren't offered.
- Each dancer repeats a cycle of poses: tall (4.0 m), bow (3.2 m) or sweep (2.4 m). Every plate opens on beat 1.
- A step is allowed exactly when every dancer would be lower than every wire over their new square. Heights count on the beat, at the middle of a square. A refused step sketches and names whoever wouldn't clear.
- Undo restores the beat along with the positions.
- A plate ends when the leader reaches the arch, and the program has solved every plate before it's offered.

All plates are open from the start. The browser keeps each plate's route and earliest finish. If two tabs play the same plate, the later move is the one that's kept. With reduced motion, dancers don't glide, and the parade plays only when it's asked for.

## What's proved

These hold for any street and troupe, unless a number is so large that it overflows.

- A step that's offered is taken exactly when every dancer would clear every wire. A refused one changes nothing, and the dancers who are blamed are just those who wouldn't clear.
- Nobody in a procession has touched a wire on any beat so far, left the street or shared a square, and the file has no gaps.
- A step takes one beat, and a step followed by an undo leaves the procession exactly as it was.
- Odile bows on every third beat, Kwesi on every fourth, and Marisol sweeps for two beats in five.
- A wire is at full height at its poles, and never rises toward its middle.
- Every puzzle holds a lawful procession from its start to its arch. The search itself isn't proved: its answer is checked on every call, and a plate with no answer stops the build.

## What's only tested

- That the solver's route is the quickest. It's compared with trying every route on a small street, and with a separate solver's answers for the twelve plates.
- Hints, the count, reading the maps, a wire's exact heights, and the other three dancers' cycles.
- That nobody still has a low wire ahead when the leader arrives.
- The page: its controls, words, drawn positions and poses, refusals, parade and saving.

The artwork was checked by eye. Which notes are played is tested, but nobody has listened to them.

## The code

In site/src, rules/ has the game and its claims, plates.stet has the levels, and art/ has the drawings. game.stet holds the state, motion.stet animates it, and notebook.stet saves it. The rest are the views and their words.

The page uses Stet's look, icons, dialog and shortcuts. It leaves out these parts:

- extra/undo, since a procession's trail is already its history, and undoing it is proved.
- extra/data_table, since the count is a diagram, with nothing to sort or select.
- extra/zoomable, since the whole street has to be seen to plan a route, and it would take the arrow keys.
- Tabs, since the plates are chosen from pictures, and toasts and tooltips, since the commentary has to stay beside the street until the next move.
