# Carts for the Combines

This is a farm at harvest, seen from the air, for anyone who enjoys watching one. Combines mow the fields, and a dispatcher sends carts along the cut ground to unload them just before their tanks fill. The carts tip the grain into the pit that feeds the silos, and seed drills sow the stubble again, so the work never ends, even at night. You can draw fields, gates and tracks, and watch the machines adapt.

It's a web page that's written in Stet and drawn by WebGPU. SPEC.md has the owner's brief.

## Running it

    stet run      # serves the page at http://127.0.0.1:8080
    stet test     # runs the tests, some of which need Chromium
    stet prove    # proves the claims

## Your first field

1. Run `stet run`, and open that address in a browser that has WebGPU. You'll see six fields around a gray yard, with red combines and blue carts at work. If you've drawn here before, choose **Start over**.
2. Click **Field** in the bottom bar. Find the empty meadow at the bottom right, below the track. Press near its top left corner, and drag down and to the right until the outline covers most of it. The outline is white when a field fits, and red when it doesn't.
3. Let go. A hedge with a gate appears, and the crop turns gold. After about five seconds a combine sets out, and its button in the top bar reads "Off to a field". A larger field gets two.
4. Once it's mowing, its button counts down, as in "Full in 22 s", and a white ring marks where its tank would fill. Within a minute of your letting go, a cart heads for the field along a line of blue dots.
5. Soon the cart is driving beside the combine, on the stubble. The button reads "Unloading", and the combine doesn't have to stop.

## What you can do

- **You can change the land.** Besides drawing a **Field**, you can tap one to change its **Squad** of combines, tap a hedge to open or shut a **Gate**, and draw a **Track** to speed the machines up. **Clear** removes things, and **Undo clear** takes back a slip.
- **You can look around** by dragging, scrolling or pinching, and **Show all** goes back to the whole map. Tap a machine to follow it, or let the **Drone** choose. **Plans** turns the white and blue marks on and off.
- **You can make trouble** by taking carts off duty or shutting a gate, and see which combine the dispatcher saves first. You can also pause, or run at up to eight times the speed.
- **You can use the keyboard.** Each tool's key is its first letter, and Ctrl+Z or Cmd+Z is Undo clear. Once you've tabbed to the farm, the arrows move a cursor, Enter starts and finishes a drawing, and Escape drops it. With Gate or Squad, Enter taps. With Look, the arrows move the view, and Enter follows each machine in turn.

## Rules that always hold

A field is *shut* if there's no way into it from the pit. The *grain in reach* is all that isn't in a shut field or in a machine that's shut in.

1. **Grain standing, in tanks, in carts and in silos always totals 360,000 kg.** So a new crop takes all of its grain out of the silos, clearing a field puts it back, and undoing that takes it out again.
2. **Carts never drive over standing crop.**
3. **A free cart goes to the reachable combine that will otherwise have to stop soonest.** Of those that have already stopped, the first to stop comes first. A cart is free if it's on duty, isn't serving a combine or tipping, and has room for two thirds of a tank. One whose meeting can no longer be reached is free again.
4. **Grain only leaves a machine at the pit, or from a combine into a cart that's beside it.** Apart from clearing a field, the pit is the only way into the silos.
5. **A combine never cuts a cell until it's ripe, and the one beside it on the carts' side is bare.**
6. **The harvest never stalls.** While a combine and even one cart on duty can get about, every ripe field that can be reached is cut completely. If a drill can get about too, no crop that can be reached is left standing for good, and every open field that the grain in reach can cover is sown whole again. That's so whatever a field's squad is and whenever that changes, after an undo, and whichever other fields are shut.
7. **Traffic never locks up.** Machines give way to each other, but one that's blocked for four seconds squeezes past. Squad mates at work never drive through each other, and one that's on its way waits behind its mates, unless they'd then be waiting for each other.
8. **A reload gives back exactly the land that was left.** The land is every hedge, gate, track and tree, and every field with its starting corner, its squad's size and its place among the others.
9. **After an undo, the land is exactly what it was before that Clear.**
10. **Only a yes to Start over discards land that this tab hasn't seen.**
11. **Clear removes just what was tapped or dragged over.**

## Other rules

### Carts

- The dispatcher plans afresh each second, and a cart only sets off when it's time to. A combine only counts once it's at work in its field.
- Each combine gets one cart, so a cart may pass a more urgent combine if another is kept for it. A tie goes to the shorter drive.
- A cart doesn't stay with a held-up combine while a full one in its squad has none. A cart that's taken off duty finishes its trip.
- A full combine reads "Full, stopped", or "Full, shut in" if there's no way to it from the pit.

### Fields and seed

- A new field gets the gates that it needs, so that it cuts nothing off from the silos.
- Fields get combines and drills in the order that they've waited. A field gets one drill, once its last row is cut.
- A drill doesn't start on a field if that and those being sown would need more than the grain in reach. A field only goes ahead of the first that's waiting for its turn if there's enough for both. One that the grain in reach can't cover waits as stubble, and holds up no other.
- An open field that's part-sown counts as being sown, even while it waits for a drill. If a gate or an undo leaves too little for all such sowing, some of it stops within a second. Fields that have a drill are kept first, and then those that have waited longest.
- An open field whose sowing is stopped is harvested as it stands, even if the gate is soon reopened, and is sown afresh in its turn. A shut one stays part-sown.
- A drill that's shut in only sows if that leaves enough for the largest open field that can be covered.

### Squads

- A field's limit is one combine for each full 6 cells of a row, but no more than 4, and no more than it has rows. A new field starts at its limit, and the opening farm's fields start at 1. The Squad tool shows each field's size. A tap adds one, or goes from the limit back to 1, even during a harvest.
- Free combines go first to ripe fields that have none, and the nearest of the rest fill short squads. None is called away, and none is sent if there'd be no row left for it.
- A squad starts with whoever it has, and all that are sent before its first cut are in the first pass. A latecomer waits by the headland, and goes last in the first pass that starts after it's through the gate. The leader doesn't turn until those that are due have joined, and any others in the field have pulled up. If they're all stuck behind the squad, those that were due give up and are free.
- In each pass the squad takes the next uncut rows, one each and all heading the same way, and the next pass runs the other way. The leader has the row beside the cut ground, so it waits at each turn until the pass before is cut. Each of the others keeps at least 4 cells behind the one in the row before until that has finished its row, and within 8 unless it's been delayed.
- Surplus combines leave at the ends of their rows, hindmost first, and so does one with no row left to take. They let the rest get off the headland first. One that has turned toward a new row still cuts it.
- A combine that's standing for a mate, and is neither full nor unloading, reads "Held up". One that has caught up with crop that was sown late reads "Not ripe yet".
- Plans marks the cell where each combine will fill if its squad stays as it is, counting a latecomer from the pass that it's due to join.

### Clear and Undo clear

- A drag with Clear removes the tracks, gates and trees in the cells that its preview marks. It never clears a field, even if it ends where it began, and it clears nothing while it's beyond the map. By keyboard, it's a drag once the cursor has moved.
- A tap is a press that never strays farther than a tap with Look may, at any zoom. It acts on the cell where it went down.
- Undo clear takes back the last Clear that changed something, with any tool picked and while paused. There's one step, and no redo. Any other change to the land ends the offer, and so do Start over and a reload, but a drawing that's refused or changes nothing doesn't.
- A field's crop comes back as it stood, and ripens when it would have. Wheel marks don't come back. The field's combines or its drill start again from the first row and pass over what's done, so no cell is sown twice.
- A combine or a drill that the crop has come back under drives out by a short way, without cutting or sowing. A machine that's now behind shut gates stays there until one is opened.
- An undo is refused if a cart is where crop would come back, if any machine is where a hedge or a tree would, or if the silos can't cover the crop. There's a message, nothing changes, and the offer stands. None of that happens if the farm has stayed paused since the Clear.

### Opening and saving

- The page opens on Show all, which has no bar, hint or button over the map in any window from 390×580 up.
- Each change to the land is saved in the browser at once, even while paused. The harvest, wheel marks, view and settings aren't saved, and nor is a drawing that changes nothing. If the browser won't store anything, drawing still works, and the page says once that it won't be kept.
- The page opens on the saved land, or on the opening farm if there's none. Land that was saved before there were squads has every size at 1. If what's saved can't be read, or is land that nobody could have drawn, it counts as nothing saved, and the page says so as it opens.
- Work begins afresh, with empty machines in their bays. Fields are sown oldest first, and one that the silos can't cover starts as stubble. The page opens 100 seconds into the work, or sooner if every combine that has a field is halfway through it.
- Start over asks first, and can't be undone. A yes brings back the opening farm, forgets the saved land and stops the drone. The view and the other settings stay as they are.
- A tab is out of date while land is saved that isn't what it last loaded or saved. It then refuses every drawing, tap with a tool and undo, even one that would change nothing, and says only "Your farm was changed in another tab. Reload to carry on with it." The harvest, view, settings and Start over still work.

## Limits

- A cart that's shut in isn't replaced by one that's off duty.
- The forecast leaves out waits for mates and for crop to ripen, and only a full combine counts as stopped. So in a squad, a cart can go to a combine that won't really stop soonest.
- No message says why a field is waiting for seed.
- An undo can be refused for minutes when grain is short.
- Clear takes the pointer to have gone straight between its events, so a very quick bend can be cut short.
- A tap beyond the map goes to its nearest cell, and Enter acts at the cursor even when that's out of sight.
- The Drone follows only some loads to the silos.
- A browser has no lock on its storage, so rule 10 can miss a save that another tab made in the last few milliseconds.
- A message may cover the map for some seconds, and in a window under 480 pixels high the map goes under the bars.
- If the browser takes the GPU away, wheel marks older than the latest 100,000, or some 25 minutes' worth, may be lost.

## What's proved and what's tested

A proof covers every input, and a test covers only those that it tries. Anything that isn't called proved here is at most tested, and no proof says that a tick ends or that it never panics. A *drawn farm* has random fields and tracks, and most tests then change it as a viewer might.

- **Rules 1 and 2 are proved** of any farm, whatever was saved (farm.stet, machine.stet). Nothing holds less than no grain, no machine holds more than fits, and the four figures that are given to the dashboard are right. No cell that a cart covers has crop in it, including those under its trailer, the one that it's about to enter and those that it brushes on a diagonal.
- **Rule 3 is proved for each round of dispatching, going by the forecasts** (haulage.stet, dispatch.stet).
  - Only free carts are sent, and only to a combine that they can reach and that has no cart. If one could have reached a combine that's forecast to stop sooner, another is sent there or kept free for it. A combine gets the nearest cart that can be spared, and is only left out if every free cart that could reach it is needed at least as soon elsewhere. A cart in the plan is sent in that round if it has no more than a second to spare, as long as every search for a route finds one.
  - A cart counts as able to reach a combine exactly when there's a way over open ground to where it should line up. It's timed by the quickest such way, leaving out turns and traffic (routes.stet).
  - A combine is forecast to stop at the first cell that it won't have room for, allowing up to 500 kg for a turn, and no meeting is planned for after that (forecast.stet).
  - When a driver plans again, or its meeting place moves, it gives up the job unless there's a way there. In planning again, it only gives up if the search for a route finds none (traffic.stet, haulage.stet).
  - The rest is only tested: which combines call for a cart, where it lines up, which ground is open, how long a step takes, that the search finds a route wherever there's a way, that drivers are made to plan again, and that the forecasts come true. On drawn farms, the carts that are sent are compared with the order in which the combines would really stop. With four carts on the opening farm, combines stand still for less than 0.5% of their first 15 minutes of work.
- **Rule 4 is checked on every call.** The farm refuses to tip away from the pit, to pour unless it's from a combine into a cart within two cells, or to move a machine by more than one cell. It's proved that none of its methods gets round that, apart from `uproot`, which the compiler only allows for clearing a field (farm.stet, world.stet, app.stet). That the drivers never ask for anything else is only tested. One that did would panic, as would one that drove a cart at the crop.
- **Rule 5 is proved in part.** A combine doesn't go on into a cell of its row unless that's ripe, and the row before is bare from beside it to 4 cells farther on, or to its end (mowing.stet). That it cuts no other cells, and that nothing is sown there meanwhile, are only tested.
- **Rule 6 is only tested,** on random fields and farms whose squads change, whose fields are cleared and brought back, or that are short of seed and have fields shut. Three parts of it are proved:
  - When rows are shared out, each goes to exactly one combine (squads.stet). Which rows are left to share is only tested.
  - When a cart is reconsidered, it only stays with a held-up combine to finish unloading it, or if every full mate has a cart (haulage.stet). That this happens each second is only tested.
  - No more seed is promised than the grain in reach. An open field that this covers is only refused if another open field has a promise or is in line, and one that's shut or can't be covered takes no place in line (seed.stet). Counting the grain in reach, working out what each field needs, and keeping the drills to what's promised are only tested.
- **Rule 7 is only tested.** In most tests of squads, an onlooker checks in every tick that no two mates at work overlap, that they keep their gap, and that they keep rule 5 (onlooker.tests).
- **Rule 8 is proved in part.** The text that's saved reads back as the same land, and if that's accepted, the new farm has exactly that land (saving.stet, land.stet). That each change is saved, and that all drawn land is accepted, are only tested.
- **Rule 9 is proved, given the farm that the page kept from before the Clear** (undoing.stet). Each cell that comes back gains just the crop that it had, and no other crop, time of ripening, or machine's place or load changes. Unless the tab is out of date, an undo is refused exactly in the cases given above, and then nothing changes. Nothing is proved about the Clear itself, so it's only tested that the crop ends up as it stood and ripens when it would have. So are which farm the page keeps, and when the offer ends.
- **Rule 10 is proved in part.** The saved land is only forgotten after a yes, and nothing else but a drawing, a tap with a tool or an undo writes to the browser's storage. Those only save once they've asked whether the tab is out of date, and been told no (app.stet, session.stet). That the answer is right is only tested, with three tabs that draw, reload and start over at random.
- **Rule 11 is only tested.** Random drags are compared with a slow walk along the pointer's way, and taps are compared with Look's.

A few of the other rules are proved too:

- A field's limit is as given above (field.stet). A tap with Squad changes just that field's size, in the way given, and the farm refuses it exactly when there's no field or the limit is 1 (landscaping.stet).
- A drill that's sowing never changes a crop that's already there, or when it ripens (sowing.stet). A machine that's driving out of the crop neither cuts nor sows (stranded.stet).
- A combine reads "Held up" exactly when the farm counts it as standing for a mate, and as neither full nor unloading. One that's idle outside the yard reads "Shut in" exactly when there's no way to it from the pit. One that's forecast to have stopped, and isn't unloading, reads "Full, shut in" if there's no way to the cell just behind its nose, and otherwise "Full, stopped" (status.stet). That it's counted rightly, and that a cart then could or couldn't get into its field, are only tested.

The rest are only tested, and so are the picture, the layout and the keyboard. The tests' GPU and fingers are simulated. With every squad at 1, the opening farm and six drawn ones are also compared with a record of every machine's place and load in every tick (world.tests).

## The code

It's all in site/src, and each file begins by saying what it's for.

- **rules/** is the simulation, on a grid and in whole numbers. Start with farm.stet, which owns the grain, and world.stet, which runs a tick.
  - assignment.stet sends combines and drills out, and seed.stet says which fields may be sown. fieldwork.stet drives a machine along its course, and mowing.stet and sowing.stet do the work.
  - squads.stet gives each combine its course, formation.stet says when it waits for a mate, and joining.stet says where a newcomer goes.
  - haulage.stet sends carts out, rendezvous.stet has them meet their combines, and homeward.stet brings every machine home.
  - landscaping.stet changes the land, undoing.stet takes back a Clear, and land.stet is what's saved.
- **picture/** draws the farm, starting from scene.stet. There are no images, since every shape is cut out of a quad by its shader.
- **The other files** are the page. session.stet keeps the world and the offer to undo, saving.stet keeps the land in the browser, controls.stet handles the pointer and the keys, and sketch.stet is what's being drawn.
- **The tests** share the helpers in rules/helpers.tests, rules/drawn_farms.tests, viewer.tests and window.tests. Spec functions and slow models, such as rules/plain.tests, are kept apart from the code that they check, so that one slip can't change both.

The folder saved/, at the top, records the saved land's type, so that no change can make it unreadable unnoticed. The yard, the pond and the trees in home_farm.stet aren't recorded, and moving one would have saved land refused.

The page uses Stet's look, icons, dialog, toasts, tooltips, shortcuts, gestures and zoom buttons. It leaves out extra/zoomable's frame, which would enlarge the canvas's pixels where the camera draws them afresh, and extra/data_table, since the combines are a row of buttons and not a table. It uses `Storage` and not `storage.slot`, which keeps every tab's value the same and can't forget one.
