# Reviews

## 2027-01-08, at 383df98

Cells are (column, row). Each case starts as the opening farm appears, with nothing saved.

### What I tried

- 6,300 random games of drawing, shared hedges, gates, squads, carts off duty, and Clear with Undo clear at once or later, and 30 of them again as the page's JavaScript. I watched the total, carts in crop, rule 9, mates overlapping, the labels, and the land after each undo and reload. Then I opened a way to everything, and waited for each field to be cut and sown. Only bug 1 turned up: nothing panicked or stuck, and no grain or land was lost.
- 4,230 paused Clears and undos with a machine at the end of its row. None cut anything on its way out.
- Each cart that's sent in 15 minutes with squads and 1 to 4 carts, against the order in which the combines would really stop.
- In Chromium: both bugs, a tap off the map, and the keys after Undo clear has greyed itself out. I didn't try a real touch screen or GPU.

### Bugs

Both are small.

1. **A combine that was full when its field was cleared doesn't read "Held up" when it next waits to join a squad.**
   - **Input:** Set the carts to 0, and wait 70 seconds. Pause, tap (38,8) with Clear, tap (10,10) twice with Squad, and go on for a minute.
   - **Right:** Combines 2 and 4 are both empty, and standing in the field around (10,10) until their full leader turns. Both should read "Held up". README.md says so under "Waiting", and called it proved.
   - **Seen:** Combine 4 reads "Held up". Combine 2 reads "Off to a field", and still did two minutes later. It's the same if the Clear is undone. A wrong label like this came up in 10 of the first 600 random games.
2. **A tap with Clear that slips by one pixel can do nothing.**
   - **Input:** In a 912×700 window, where a cell is 12 pixels, pick Clear. Press at the east edge of (10,10), move one pixel east into (11,10), and let go.
   - **Right:** The field is cleared, as it is by the same one-pixel slip in the middle of (10,10). The hint says to "tap a field", and the viewer can't see where cells meet. On a phone they're only 5 pixels wide.
   - **Seen:** Nothing changes, and there's no message.

### For the owner to decide

All but the last are gaps that README.md names or implies.

- **With squads, a cart can go to a combine that won't stop soonest,** which SPEC.md asks for, since the forecast leaves out waits for mates. Set 2 carts, and make squads of 3 at (10,10), (62,10) and (30,35). After 600 seconds the last free cart goes to Combine 1, which would stop in 31 seconds, and not to Combine 6, which would in 25. It's rare: about 5 of some 230 trips.
- **One cart that's shut in can stop the whole farm.** Shut the gates at (6,17) and (22,17) at once, and set 1 cart. That's always the first cart, which is in that field. Half an hour later the other five combines read "Full, stopped", with five carts parked. Rule 10 doesn't say that the cart has to be able to get out.
- **An undo can be refused for minutes on a farm that's nearly all fields.** Clear the six fields. Draw (46,16)–(75,43), (0,16)–(19,43), (19,28)–(46,43) and, once the silos allow, (0,0)–(75,16). Clear that last one, and let time run. The undo works for 5 minutes, and is then refused for spells of up to 164 seconds. Any drawing meanwhile loses the field for good.
- **One change in an old tab replaces all that was drawn in a newer one,** with no warning and no way back once that's closed. saving.tests shows it.
- **A tap in the woods beyond the map counts as a tap on the nearest cell of its edge.** Tap (10,10) with Clear, and then (60,45) with Track. The land changes, and Undo clear is greyed out, so the field is gone.
