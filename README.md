# Ore Trains and Stockpiles

You're the controller of an iron ore port for one shift. Trains come from three mines, and five ships each want a blend that no one mine makes. A train's grade is only an estimate until the lab reports, and by then its ore may be buried, or at sea. It's a web page with no server, written in Stet. Stet's pages are experimental, and this one has only been tried in Chromium. The mines, ships and prices are made up.

    stet run --watch    # serves it at http://127.0.0.1:8080, and needs Node 22.15 or later
    stet prove          # proves the claims
    stet test           # runs the tests, some of them in Chromium
    stet release        # writes the site to site/dist

## Using it
1. **Route each train** to an unloader and a pile. Each choice shows the cargo that it would make, and one is suggested.
2. **Run the clock.** It stops when something new needs you.
3. **Start loading** a ship when its pile is ready, or pay to wait for the lab. Its card has the expected grade and the cost of waiting.
4. **When a result spoils a cargo,** send one of the corrective trains that are proposed, load from another pile, or take the penalty.

Click a layer, or a train in the Lab tab, to trace its ore or to enter a result by hand. At the end, your costs are set beside those of a planner that just takes the page's advice. You can also let it drive, and watch. The shift is saved in the browser, and a shift's number always gives the same trains, ships and results.

## The rules
These are **proved**, for every input, of calls that return:
- **Whole tons are conserved.** Every ton that has left a train is in a pile or a ship, train by train, and there's no other ore in either. No pile or ship is overfilled, and no order moves ore.
- **A pile is never filled and drawn from at once.** In any tick of the clock, which is a quarter of an hour, each pile only takes ore in or only gives it out.
- **Blends are weighted by tonnage.** The grade of a pile or a cargo is the weighted mean of its trains' grades. It's rounded against the seller, iron down and impurities up, so rounding never passes a cargo that misses its limits, or fails one that meets them.
- **A lab correction reaches every pile and cargo** that has the train's ore. What each holds of an element changes by just its tons from that train, times the correction. No ore moves, and no other train's grade changes.
- **A penalty** is zero just when a cargo is on grade, and is never higher for better ore.
- **An order that the port refuses** leaves the port as it was.

These are **only tested**:
- Ore moves when, where and as fast as it was ordered to. A ship's slice has each layer in proportion.
- An unloader, a pile or a berth serves one train or ship at a time, and a train that has begun isn't interrupted.
- The lab's result is recorded for the right train at the right time, and the bill adds up.
- If no order or grade changes, the forecast comes true, and a corrective train does what it was said to. The search for one isn't exhaustive. It tries plans of one train or two.
- The planner loads every ship, even when it takes over from random orders.
- Saving, Undo, two tabs at once, and the figures and drawings on the page. No claim covers a view.

## What was decided where the brief is silent
- A ship takes a slice through every layer of its pile, as a reclaimer does, so a bad layer can be diluted but not skipped.
- A ship only starts when it's told to. The forecast supposes that it starts as soon as its pile has enough, and every train that's routed there is in.
- A ship that has been told to load comes before a train that's waiting for the same pile.
- A penalty falls due when the ship sails, and a later result can still change it.
- The lab reports once on a train. A result that's entered by hand takes its place, can be changed again, and is noted in the report.
- There are eight extra trains to a shift. Each takes four hours to come, and its grade is never far from its estimate.
- Undo only goes back to the last tick, since otherwise it would show the lab's results early.
- A shift ends when every ship has sailed and the lab has reported on their ore, or else after six days.
- With two tabs open, the one that acted last has the shift, and the other pauses and follows it.

## The code
The rules are in site/src, in files that have no vars or views, and the page is in site/src/ui.

| Files | What they have |
|-|-|
| grade, contract | Blending, limits and penalties |
| lots, stock | The ledger of every ton |
| equipment, ticks, port, orders, costs | The port, its clock, and what it can be told |
| timetable, lab, shift, journal, saving | One shift, from its number to its log |
| forecast, routing, proposals, planner | Looking ahead. The advice is given only the port, which has no unreported results |
| status, alerts | What each train and ship is waiting for |

A shift is saved as its number and its orders, so a change to the timetable, the lab or the rates changes how old saves play back.

The page uses Stet's look, icons, dialog, tabs, toasts, tooltips, shortcuts, extra/data_table and extra/undo. It leaves extra/sortable, since trains are served in the order that they arrive, and a route is two choices and not a place in a list. The lab's results are a data table. The short lists in the cards, the help and the report aren't, since their order is fixed and they have bars and buttons in place of columns.
