# Reviews

## 2027-01-08, at 383df98

Cells are (column, row). Each case starts as the opening farm appears, with nothing saved.

### What I tried

- 6,300 random games of drawing, shared hedges, gates, squads, carts off duty, and Clear with Undo clear at once or later, and 30 of them again as the page's JavaScript. I watched the total, carts in crop, rule 9, mates overlapping, the labels, and the land after each undo and reload. Then I opened a way to everything, and waited for each field to be cut and sown. Only bug 1 turned up: nothing panicked or stuck, and no grain or land was lost.
- 4,230 paused Clears and undos with a machine at the end of its row. None cut anything on its way out.
- Each cart that's sent in 15 minutes with squads and 1 to 4 carts, against the order in which the combines would really stop.
- In Chromium: both bugs, a tap off the map, and the keys after Undo clear has greyed itself out. I didn't try a real touch screen or GPU.

### Bugs

Both are small.

1. **A combine that was full when its field was cleared doesn't read "Held up" when it next waits to join a squad.**
   - **Input:** Set the carts to 0, and wait 70 seconds. Pause, tap (38,8) with Clear, tap (10,10) twice with Squad, and go on for a minute.
   - **Right:** Combines 2 and 4 are both empty, and standing in the field around (10,10) until their full leader turns. Both should read "Held up". README.md says so under "Waiting", and called it proved.
   - **Seen:** Combine 4 reads "Held up". Combine 2 reads "Off to a field", and still did two minutes later. It's the same if the Clear is undone. A wrong label like this came up in 10 of the first 600 random games.
2. **A tap with Clear that slips by one pixel can do nothing.**
   - **Input:** In a 912×700 window, where a cell is 12 pixels, pick Clear. Press at the east edge of (10,10), move one pixel east into (11,10), and let go.
   - **Right:** The field is cleared, as it is by the same one-pixel slip in the middle of (10,10). The hint says to "tap a field", and the viewer can't see where cells meet. On a phone they're only 5 pixels wide.
   - **Seen:** Nothing changes, and there's no message.

### For the owner to decide

All but the last are gaps that README.md names or implies.

- **With squads, a cart can go to a combine that won't stop soonest,** which SPEC.md asks for, since the forecast leaves out waits for mates. Set 2 carts, and make squads of 3 at (10,10), (62,10) and (30,35). After 600 seconds the last free cart goes to Combine 1, which would stop in 31 seconds, and not to Combine 6, which would in 25. It's rare: about 5 of some 230 trips.
- **One cart that's shut in can stop the whole farm.** Shut the gates at (6,17) and (22,17) at once, and set 1 cart. That's always the first cart, which is in that field. Half an hour later the other five combines read "Full, stopped", with five carts parked. Rule 10 doesn't say that the cart has to be able to get out.
- **An undo can be refused for minutes on a farm that's nearly all fields.** Clear the six fields. Draw (46,16)–(75,43), (0,16)–(19,43), (19,28)–(46,43) and, once the silos allow, (0,0)–(75,16). Clear that last one, and let time run. The undo works for 5 minutes, and is then refused for spells of up to 164 seconds. Any drawing meanwhile loses the field for good.
- **One change in an old tab replaces all that was drawn in a newer one,** with no warning and no way back once that's closed. saving.tests shows it.
- **A tap in the woods beyond the map counts as a tap on the nearest cell of its edge.** Tap (10,10) with Clear, and then (60,45) with Track. The land changes, and Undo clear is greyed out, so the field is gone.

## 2027-01-08, at b9147d6

A second look at the same code, where the review above didn't go. Cells and cases are as they are there.

### What I tried

- Gates that stay shut, on farms that need more seed than there is, for an hour of the farm's time and after a reload.
- In Chromium: scribbles and bends with Clear, a pinch and an interrupted touch with Clear picked, the keyboard's cursor after the view has moved, keys under the Start over question, a browser with no WebGPU, and 20 more window sizes. The fingers were simulated, and the GPU was software.
- The drawn carts and spouts on 120 random farms with squads. No part of a cart was centered more than 0.02 of a cell into crop.
- 57 smallest fields, two very large ones, and track on every meadow. Each opened in under a second, and at 8× a typical frame took under 4 ms, leaving out the GPU. Five minutes with the clock set 480 days ahead didn't panic.

### Bugs

1. **Shutting one large field can stop the harvest for good in all the fields that are open.**
   - **Input:** Clear the six fields, and wait a minute. Draw a field from (0,0) to (75,16), and at once shut its gate at (50,16). Draw another from (46,16) to (75,43). Wait three minutes for the silos, and draw a third from (0,16) to (19,43). Go on for 15 minutes, with four carts.
   - **Right:** The two open fields go on being cut and sown. Rule 10 says that "every field that can be reached is cut completely", and README.md invites the viewer to shut a gate. The 181,599 kg outside the shut field would cover either of them.
   - **Seen:** Both drills stop partway through sowing, one in each open field, and the 181,491 kg that they've sown is never cut. All six combines read "Parked", the silos hold 108 kg, and there's no message. Half an hour later nothing had changed. Opening (50,16) starts the farm again. After a reload it works for a while, and then stops in the same way.
   - **How often:** In the simulation it stopped within 14 minutes for each of 25 timings of the third field, and for none of them with the gate left open.
2. **Clear leaves trees that it was dragged right over.** This one is small.
   - **Input:** Pick Clear. In one drag, go through the middle of all nine trees of the copse east of the yard: from (53,24) to (52,24), (52,23), (54,23), (54,25) and (52,25).
   - **Right:** All nine go. The hint says "Drag over tracks, gates or trees to remove them".
   - **Seen:** Only (53,24) and (52,25) go, and seven stay. Going back and forth, by (52,23), (54,23), (54,24), (52,24), (52,25) and (54,25), leaves (54,24) and (52,25). A small scribble can also count as a tap: one from (8,32), round the cells next to it and back, clears that whole field.

### For the owner to decide

- **Enter can change land that's out of sight.** Press S, and move the cursor to (10,10) with the arrows. Press L, click Zoom in three times, press the right arrow six times, and then S and Enter. The window shows the yard and no cursor, but the squad at (10,10) goes to 2, and that's saved. Like any change, it would end the offer to undo.
- **The Drone follows about half of the loads that it watches.** README.md says that it follows "each load to the silos". In the opening farm's first 15 minutes it watched 46 unloadings, and went straight on to the silos with 22 of them.
