# Carts for the Combines

A farm at harvest, seen from the air, written in Stet and drawn by WebGPU. Combines mow in alternating rows. A dispatcher predicts where each tank will fill, and sends a cart along the cut ground to unload it on the move. Gold turns to striped stubble, wheel marks build up, and grain runs up a conveyor into the silos. Seed drills sow the stubble again, with gulls behind them, and at night the work goes on by headlights.

    stet run      # serves it at http://127.0.0.1:8080, for a browser that has WebGPU
    stet test
    stet prove

## What you can do

- **Draw.** Drag out a **Field**, and a combine comes to cut it. Tap a hedge to open or close a **Gate**, draw a **Track** to speed the carts up, or **Clear** any of them. Each tool's key is its first letter.
- **Watch.** Drag, scroll or pinch to look around. Tap a machine to follow it, or let the **Drone** follow each load to the silos. **Plans** marks where each tank will fill in white, and each cart's way to its meeting in blue.
- **Make trouble.** Take carts off duty, or shut a gate, and see which combine the dispatcher saves first. You can also pause, or run at up to eight times the speed.

What you draw isn't saved.

## The rules

1. **Grain standing, in tanks, in carts and in silos always totals 360,000 kg.** So a new crop takes all of its grain out of the silos, and clearing a field puts it back.
2. **Carts never drive over standing crop.**
3. **A free cart goes to the reachable combine that will otherwise have to stop soonest.** A cart is free if it's on duty, isn't serving a combine or tipping, and has room for two thirds of a tank. The plan is made afresh each second, and a cart only sets off when it's time to.

### What's proved

- The total never changes, nothing holds less than no grain, and no machine holds more than fits. The four figures that are given to the dashboard add up to that total (rules/farm.stet).
- No cell that a cart covers has any crop in it. That includes the cells under its trailer, the one that it's about to enter, and those that it brushes on a diagonal (rules/farm.stet).
- Given a list of the trips that free carts could make, the dispatcher only sends a cart past a more urgent combine if another cart has been chosen for that one. No cart or combine is chosen twice, and no trip is left out unless its cart or its combine has been chosen for another (rules/dispatch.stet).
- A meeting is never planned for after the forecast stop (rules/forecast.stet).

### What's only tested

- The list that the dispatcher is given, and what's done with its answer: which carts are free, which combines they can reach, when each will stop, and when to set off. The forecasts are compared with what happens when no cart comes.
- That the nearest cart is chosen, and arrives in time and on the cut side. With four carts on the farm that the page opens with, combines stand still for less than 0.5% of their first 15 minutes of work.
- That fields are cut completely and sown again, and that machines get home after random changes to the land.
- The picture: that carts are drawn off the crop with the spout over their trailers, that each kind of thing appears where it should, and what the dashboard says.

Machines give way to each other, but that isn't a rule. One that's held up for four seconds squeezes past, and may then overlap the other.

## The code

It's all in site/src.

- **rules/** is the simulation, on a grid and in whole numbers. Start with farm.stet, which owns the grain, and world.stet, which runs a tick. haulage.stet and rendezvous.stet are the carts' work.
- **picture/** draws it, starting from scene.stet. There are no images, since every shape is cut out of a quad by its shader.
- The files beside those are the page. session.stet keeps the world, and controls.stet handles the pointer.

The page uses Stet's look, icons, toasts, tooltips, shortcuts, gestures and zoom buttons. It leaves out extra/zoomable's frame, which would enlarge the canvas's pixels where the camera draws them afresh, and extra/data_table, since the combines are a row of buttons and not a table.
