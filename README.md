# Carts for the Combines

A farm at harvest, seen from the air, written in Stet and drawn by WebGPU. Combines mow in alternating rows, alone or in staggered squads. A dispatcher predicts where each tank will fill, and sends a cart along the cut ground to unload it on the move. Gold turns to striped stubble, wheel marks build up, and grain runs up a conveyor into the silos. Seed drills sow the stubble again, with gulls behind them, and at night the work goes on by headlights.

    stet run      # serves it at http://127.0.0.1:8080, for a browser that has WebGPU
    stet test
    stet prove

## What you can do

- **Draw.** Drag out a **Field**, and a squad of combines comes to cut it. **Squad** shows each field's size, and a tap changes it. Tap a hedge to open or close a **Gate**, draw a **Track** to speed the carts up, or **Clear** any of them. **Undo clear** takes back a slip. A new field gets the gates that it needs, so that it cuts nothing off from the silos.
- **Watch.** Drag, scroll or pinch to look around. The page opens on **Show all**, which has the whole map in sight with no bar, hint or button over it, in any window from 390×580 up. Tap a machine to follow it, or let the **Drone** follow the loads. **Plans** marks where each tank will fill in white, and each cart's way to its meeting in blue.
- **Make trouble.** Take carts off duty, or shut a gate, and see which combine the dispatcher saves first. A full one that there's no way to from the pit reads "Full, shut in". You can also pause, or run at up to eight times the speed.
- **Use the keyboard.** Each tool's key is its first letter, and Ctrl+Z or Cmd+Z is Undo clear. Once you've tabbed to the farm, the arrows move a cursor, Enter starts and finishes a drawing, and Escape drops it. With **Gate** or **Squad**, Enter taps. With **Look**, the arrows move the view, and Enter follows each machine in turn.

## Seed and shut gates

Fields get combines and drills in the order that they've waited. A field is shut if there's no way into it from the pit. The grain in reach is all that isn't in a shut field or a machine that's shut in.

- **Taking turns.** A drill doesn't start on a field if that and those being sown would need more than the grain in reach. A field only goes ahead of the first that's waiting for its turn if there's enough for both.
- **A field that the grain in reach can't cover** waits as stubble, and holds up no other.
- **If a gate or an undo leaves too little for the sowing that has begun,** some of it stops within a second. Fields that have a drill are kept first, and then those that have waited longest. An open field that's stopped is harvested as it stands, and sown afresh in its turn. A shut one stays part-sown.
- **A drill that's shut in** only sows if that leaves enough for the largest open field that can be covered.

## Squads

- **Size.** A field's limit is one combine for each full 6 cells of a row, but no more than 4, and no more than it has rows. A new field starts at its limit, and the opening farm's at 1. A tap adds one, or goes from the limit back to 1, even during a harvest.
- **Who goes.** Free combines go first to ripe fields that have none. The rest fill short squads, longest-waiting field first and nearest combine first. None is called away, and none is sent if there'd be no row left for it.
- **Joining.** A squad starts with whoever it has. All that are sent before its first cut are in the first pass. A latecomer waits by the headland, and goes last in the first pass that starts after it's through the gate. The leader doesn't turn until those that are due have joined, and any others in the field have pulled up. If they're all stuck behind the squad, those that were due give up and are free.
- **Leaving.** Surplus combines leave at the ends of their rows, hindmost first, and so does one with no row left to take. They let the rest of the squad get off the headland first. One that has turned toward a new row still cuts it. A field gets one drill, once its last row is cut.
- **Mowing.** In each pass the squad takes the next uncut rows, one each, all heading the same way. The next pass runs the other way. The leader has the row beside the cut ground, so it waits at each turn until the last row of the pass before is cut. Each of the others keeps at least 4 cells behind the one in the row before until that row is cut, and within 8 unless it's been delayed.
- **Waiting.** One that's standing for a mate, and is neither full nor unloading, reads "Held up". A squad can catch up with crop that was sown late, and a combine that's waiting for that reads "Not ripe yet".
- **Carts.** Each combine gets its own. Plans marks the cell where each will fill if its squad stays as it is, counting a latecomer from the pass that it's due to join. **The forecast time leaves out waits for mates,** and for crop to ripen. To the dispatcher, only a full combine has stopped.

## Clear

- **A drag** removes the tracks, gates and trees in just the cells that the pointer went through, and its preview marks those. It never clears a field, even if it ends where it began, and it clears nothing while it's beyond the map. By keyboard, it's a drag once the cursor has moved.
- **A tap** is a press that never strays farther than a tap with Look may, at any zoom. It acts on the cell where it went down, and no other.

## Undo clear

- **The offer.** It takes back the last tap or drag with Clear that changed something, with any tool picked and while paused. There's one step, and no redo. Any other change to the land ends the offer, including a squad's size, and so do Start over and a reload. A drawing that's refused or changes nothing doesn't.
- **What comes back.** Tracks, gates and trees do, and so does a field with its hedge, gates, starting corner, squad size and place among the others. Its crop is as it stood, cell for cell, and ripens when it would have. Wheel marks don't return.
- **Work goes on.** The field gets its combines or its drill as any other does. They start again from the first row, and pass over what's done, where a squad keeps its usual gaps. No cell is sown twice. A combine or a drill that the crop has come back under drives out by a short way, without cutting or sowing. Any machine that's now behind shut gates stays there until a gate is opened.
- **It can be refused for now,** with a message, though never if the farm has stayed paused since the Clear, unless the tab is out of date. Nothing changes then, and the offer stands. The ticket leaves these cases out:
  - A cart is where crop would come back (rule 2), or any machine is where a hedge or a tree would, and couldn't drive on.
  - Drills have used so much grain since then that the silos can't cover the crop (rule 1).
- **A part-sown field** counts as being sown while it waits for its drill. If drills have meanwhile started on so much that the grain in reach can't cover it too, it's harvested as it stands.

## What's kept

- Each change to the land is saved in the browser at once, even while paused. The land is every field, with the corner that its combines start from and its squad's size, and every hedge, gate, track and tree. The page opens on the saved land, or on the opening farm if there's none. Land that was saved before there were squads has every size at 1.
- The harvest, wheel marks, view and settings aren't saved. Work begins afresh, with empty machines in their bays. Fields are sown oldest first, and one that the silos can't cover starts as stubble and waits for a drill. The page opens 100 seconds into the work, or sooner if every combine that has a field is halfway through it, so work is under way if any field can be reached and covered.
- **Start over** asks first. Yes brings back the opening farm, forgets the saved land and stops the drone. The view and the other settings stay as they are. It can't be undone.
- If what's saved can't be read, or is land that nobody could have drawn, as with a size outside its limit, the opening farm appears, with a message. If the browser won't store anything, drawing still works, and the page says once that it won't be kept.
- A drawing that changes nothing isn't saved.
- **A tab is out of date** while land is saved that isn't what it last loaded or saved. Every drawing, tap with a tool and undo is then refused with "Your farm was changed in another tab. Reload to carry on with it." The harvest, view, settings and Start over still work. When nothing is saved, any tab may draw. The ticket leaves these cases open:
  - That message comes before any other, and even if the drawing would have changed nothing.
  - What can't be read counts as nothing saved, whenever it was written.

## The rules

1. **Grain standing, in tanks, in carts and in silos always totals 360,000 kg.** So a new crop takes all of its grain out of the silos, clearing a field puts it back, and undoing that takes it out again.
2. **Carts never drive over standing crop.**
3. **A free cart goes to the reachable combine that will otherwise have to stop soonest.** A cart is free if it's on duty, isn't serving a combine or tipping, and has room for two thirds of a tank. The plan is made afresh each second, and a cart only sets off when it's time to.
4. **Grain only leaves a machine at the pit, or from a combine into a cart that's beside it.** Apart from clearing a field, the pit is the only way into the silos.
5. **A cart whose meeting can no longer be reached is free again.**
6. **Of combines that have stopped, the first to stop comes first,** so that none is left for good.
7. **Machines give way to each other, but one that's held up for four seconds squeezes past,** so that traffic never locks up. Squad mates are the exception: at work, they never drive through each other. One that's still on its way waits behind its mates too, unless they'd then be waiting for each other.
8. **A reload gives back exactly the land that was left.** No gate is added, moved or reopened.
9. **A combine never cuts a cell until it's ripe, and the one beside it on the carts' side is bare.**
10. **With even one cart on duty, every field that can be reached is cut completely,** whatever its squad and whenever that's changed. So a cart doesn't stay with a held-up combine while a full one in its squad has none.
11. **With every squad at 1, the harvest runs exactly as it did before there were squads.** Only where shut gates leave too little seed does rule 14 change that.
12. **After an undo, the land is exactly what it was before that Clear.**
13. **A field that's brought back is harvested to the end, and sown again, like any other.**
14. **While a combine, a drill and a cart on duty can get about, shut gates never stop an open field that the grain outside them can cover.** No crop that can be reached is left standing for good, and once the gates are open, every field is sown whole again.
15. **Only a yes to Start over discards land that this tab hasn't seen.**
16. **Clear removes just what was tapped or dragged over.**

The spec leaves parts of rule 3 open, and they're settled like this. A combine only needs one cart, so a cart may pass a more urgent combine if another is kept for it. A tie goes to the shorter drive. A combine only counts once it's at work in its field, and a cart that's taken off duty finishes the trip that it's on.

### Limits

- A cart that's shut in isn't replaced, so rule 10 needs one that can get about.
- The forecast leaves out waits for mates, so in a squad a cart can go to a combine that won't really stop soonest.
- An undo can be refused for minutes when grain is short.
- A tap beyond the map goes to its nearest cell.
- Enter acts at the cursor, even out of sight.
- The Drone follows only some loads to the silos.
- A browser has no lock on its storage, so rule 15 can miss a save that another tab made in the last few milliseconds.

### What's proved

The files named here are in rules/. Rules 1 and 2 hold of any farm, including one that's been reloaded or started over, whatever was saved. No proof says that a tick ends, or that it never panics.

- **Rule 1.** The total never changes, nothing holds less than no grain, and no machine holds more than fits. Each of the four figures that are given to the dashboard is right (farm.stet).
- **Rule 2.** No cell that a cart covers has any crop in it, and driving never changes the crop. That includes the cells under its trailer, the one that it's about to enter, and those that it brushes on a diagonal (farm.stet, machine.stet).
- **Rule 3,** for each round of dispatching (haulage.stet, dispatch.stet):
  - It only sends carts that are free, as defined above, and only to a combine that they can reach and that has no cart. If one could have reached a combine that's forecast to stop sooner, another cart is sent there or kept free for it.
  - No cart or combine is in the plan twice. A combine is only left out if every free cart that could reach it is needed at least as soon elsewhere. Otherwise it gets the nearest cart that can be spared.
  - A cart in the plan sets off by the time that it has only a second to spare, as long as every search for a route in that round finds one.
- **"Reachable."** A cart counts as able to reach a combine exactly when there's a way over open ground to the place where it should line up. Its drive is timed by the quickest such way, leaving out turns and traffic (routes.stet). Choosing that place is only tested.
- **"Soonest."** A combine is forecast to stop at the first cell that it won't have room for, allowing up to 500 kg for a turn. All the crop before that fits in its tank, and a meeting is never planned for after it (forecast.stet). That it really stops there, when it does, and that it allows nothing for a turn on its last row, are only tested.
- **Rule 5.** When a driver plans again, or its meeting place moves, it gives up the job unless there's a way there. In planning again, it only gives up if the search for a route finds none (traffic.stet, haulage.stet). That it's made to plan again is only tested.
- **Rule 8.** The text that's saved reads back as the same land (../saving.stet). If that land is accepted, the new farm has the same ground in every cell, and fields between the same corners, in the same order and with the same squad sizes (land.stet). That each change is saved, and that all drawn land is accepted, are only tested.
- **Squad sizes.** A field's limit is as given above (field.stet). A tap adds one to the size of the field that it's in, or goes from the limit back to 1, and changes no other size. It's refused exactly when there's no field or the limit is 1 (landscaping.stet).
- **Rule 9,** for each tick of mowing. A combine doesn't go on into a cell of its row unless that's ripe, and the row before is bare from beside it to 4 cells farther on, or to its end (fieldwork.stet). That it cuts no other cells, and that nothing is sown there meanwhile, are only tested.
- **Parts of rule 10.** When rows are shared out, each goes to exactly one combine (squads.stet). When a cart is reconsidered, it only stays with a held-up combine to finish unloading it, or if every full mate has a cart (haulage.stet). Which rows are left to share, that carts are reconsidered each second, and rule 10 itself, are only tested.
- **"Held up."** A combine has that label exactly when the farm counts it as standing for a mate, and as neither full nor unloading (../status.stet). That it's counted rightly is only tested, on farms whose fields are cleared and brought back at random.
- **Rule 12.** An undo makes the land the same as on the farm that the page kept from before the Clear. Each cell that comes back gains just the crop that it had. The undo changes no other crop, no time of ripening and no machine's place or load, and doesn't move the clock. It's refused exactly in the cases given above, and then nothing changes (undoing.stet). Nothing is proved about the Clear itself, so it's only tested that the crop ends up as it stood and ripens when it would have. So are which farm the page keeps, and when the offer ends.
- **"No cell is sown twice."** A drill that's sowing never changes a crop that's already there, or when it ripens. A machine that's driving out of the crop neither cuts nor sows (fieldwork.stet). That a drill sows all the other cells is only tested.
- **Parts of rule 14,** for each round of sharing out seed (seed.stet). No more is promised than the grain in reach. An open field that this covers is only refused if another open field has a promise or is in line, so never for shut ones alone. A field that's shut or can't be covered takes no place in line. Counting the grain in reach, keeping the drills to what's promised, and rule 14 itself are only tested.
- **Start over, and part of rule 15.** The saved land is only forgotten after a yes, and nothing else but a drawing, a tap with a tool or an undo writes to the browser's storage. Those only save once they've asked whether the tab is out of date, and been told no (../app.stet). That the answer is right is only tested.
- **"Shut in."** A combine that's idle outside the yard has that label exactly when there's no way to it from the pit. One that's forecast to have stopped, and isn't unloading, reads "Full, shut in" if there's no way from the pit to the cell just behind its nose, and "Full, stopped" if there is (../status.stet). That a cart could then get into its field, or couldn't, is only tested.

### What's checked as it runs

**Rule 4** is checked on every call. The farm refuses to tip unless the machine is at the pit, or to pour unless it's from a combine into a cart within two cells. It also refuses to move a machine by more than one cell. It's proved that none of the farm's methods gets round those checks, and that a request to tip or pour which meets them is carried out (farm.stet). The exception is `uproot`, which returns a cell's crop to the silos. The compiler refuses any call of that in a tick, and anywhere else in the page except to clear a field for the viewer (world.stet, ../app.stet). That the drivers never ask for anything else is only tested, and one that did would panic. So would one that tried to drive a cart into crop.

### What's only tested

A "drawn farm" here has random fields and tracks. Most tests then change it as a viewer might (drawn_farms.tests).

- **What rule 3's proofs start from:** which combines call for a cart, which ground is open, how long a step takes, where a cart lines up, how much room the forecast is given, and the time of the stop. Surveys and stops are compared with plain versions. On drawn farms with no carts or traffic, each lone combine's forecast has the right cell and is within a quarter of a second. In a squad that has formed, it has the right cell, and is at most that late.
- **Rule 3 from end to end.** On drawn farms with lone combines, while gates shut and carts go off duty, the carts that are sent are compared with the order in which the combines would really stop. With one cart, they're also compared with how long each has really stood full, in squads too. The plan is made each second.
- **Squads.** An onlooker checks every tick of most of their tests for rule 9, for the gap of 4 cells, and that no two mates at work overlap (onlooker.tests). Other tests cover who is sent, joining wherever the gates are, leaving, the gap of 8, and that each combine is unloaded on the move.
- **Rule 10,** with one cart, on random fields whose size is changed at random times.
- **Rule 11.** Every machine's place and load, in every tick, is compared with a record of the earlier program, on the opening farm and on six drawn ones.
- **Rule 13,** on random fields and drawn farms that are cleared and brought back several times, with the onlooker watching, and on two fields that need more seed than the farm has. That an undo is never refused before time has moved on, and that machines get out of the crop.
- **Rule 14,** on random farms that need more seed than there is, with fields shut at random times. Other tests cover taking turns, a drill or a tank that's shut in, and squads on a part-sown field (shut_fields.tests).
- **Rule 16.** Random drags, and their previews, are compared with a slow walk along the pointer's way. Taps are compared with Look's, by mouse and by finger, at two zooms.
- That a route is found wherever there's a way, and ends at its goal. That drivers plan again after each change to the land.
- That in each tick of the opening farm's first 15 minutes, with four carts or none, the silos gain just what's tipped less what's sown, and crop only falls under a combine, by what the machines gain.
- That a cart arrives in time and on the cut side. With four carts on the farm that the page opens with, combines stand still for less than 0.5% of their first 15 minutes of work.
- That fields are cut completely and sown again, however many and large they are, and that machines get home after random changes to the land.
- That a new field cuts no ground off, that a track can be driven in any direction, and that a tap on any piece of a lone field's hedge opens a way in.
- Saving: that land comes back after random drawing, that land which nobody could have drawn is refused, which fields are sown, and that work is under way. The messages, what Start over brings back, and three tabs that draw, reload and start over at random.
- That Show all has the whole map clear of everything, with each tool, in 13 windows from 390×580 up. The camera's fit is tested for windows of any size. A message may cover the map for some seconds, and in a window under 480 pixels high the map goes under the bars.
- The picture: that carts are drawn off the crop with the spout over their trailers, that each kind of thing appears where it should, and what the dashboard says. That each tool works by keyboard, and that each field's size is shown on it.
- That the picture is the same after the browser has taken the GPU away. The latest 100,000 wheel marks are kept for that, which is some 25 minutes' worth, and older ones may be lost.

## The code

It's all in site/src.

- **rules/** is the simulation, on a grid and in whole numbers. Start with farm.stet, which owns the grain, and world.stet, which runs a tick. haulage.stet and rendezvous.stet are the carts' work. squads.stet gives each combine its course, formation.stet says when it waits for a mate, and joining.stet where a newcomer goes. seed.stet says which fields may be sown. land.stet is what's saved, undoing.stet takes back a Clear, and proofs/ has the lemmas about routes.
- **picture/** draws it, starting from scene.stet. There are no images, since every shape is cut out of a quad by its shader.
- The files beside those are the page. session.stet keeps the world and the offer to undo, saving.stet keeps its land in the browser, controls.stet handles the pointer and the keys, and sweep.stet finds the cells that a drag went through.

saved/, at the top, records the saved land's type, so that no change can make it unreadable unnoticed. The yard, the pond and the trees in home_farm.stet aren't recorded, and moving one would have saved land refused.

The page uses Stet's look, icons, dialog, toasts, tooltips, shortcuts, gestures and zoom buttons. It leaves out extra/zoomable's frame, which would enlarge the canvas's pixels where the camera draws them afresh, and extra/data_table, since the combines are a row of buttons and not a table. It uses `Storage` and not `storage.slot`, which keeps every tab's value the same and can't forget one.
