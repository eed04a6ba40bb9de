# Ore Trains and Stockpiles

You're the controller of an iron ore port for one shift. Trains come from three mines, and five ships each want a blend that no one mine makes. A train's grade is only an estimate until the lab reports, and by then its ore may be buried, or at sea. It's a web page with no server, written in Stet. Stet's pages are experimental, and this one has only been tried in Chromium. The mines, ships and prices are made up.

    stet run --watch    # serves it at http://127.0.0.1:8080, and needs Node 22.15 or later
    stet prove          # proves the claims
    stet test           # runs the tests, some of them in Chromium
    stet release        # writes the site to site/dist

## Using it
1. **Route each train** to an unloader and a pile. Each choice shows the cargo that it would make, and one is suggested.
2. **Run the clock.** It stops when something new needs you.
3. **Start loading** a ship when its pile is ready, or pay to wait for the lab. Its card has the expected grade and the cost of waiting.
4. **When a result spoils a cargo,** top it up from a second pile, send one of the corrective trains that are proposed, load from another pile, or take the penalty.

Click a layer, or a train in the Lab tab, to trace its ore, to enter a result by hand or to withdraw one. At the end, your costs are set beside those of a planner that just takes the page's advice. You can also let it drive, and watch. The shift is saved in the browser, and a shift's number always gives the same trains, ships and results.

## Top-ups
- **The order.** On its card, a ship that hasn't sailed can be given one top-up: another pile, and a whole number of tons. The card previews the cargo first. A top-up can be replaced or removed until the shift is over, and choosing its pile as the ship's own removes it. It's refused if it names the ship's own pile, is under 1 t, exceeds the ship's room, or exceeds what the pile holds now, less what's set aside there for other ships.
- **Its tons are set aside** until they're aboard, and no other ship may take them. A ship whose pile has only such ore stops, and raises the alert for an empty pile. Trains may still be added, and the top-up is a slice of the pile as it is when drawn.
- **It's loaded last.** The ship draws on its own pile until its room is just the top-up's tons, and on the other from the next tick. There it waits for a train that has begun, and goes before one that hasn't. If two ships want one pile, the earlier arrival has it.
- **To be ready,** a ship's own pile need only supply the rest, and it doesn't wait for trains that are bound for the top-up's pile. Once it needs nothing more from its own pile, it neither waits for anything there nor holds anyone up.
- **One top-up is offered** whenever trains are looked for, if any would do. It comes first, and the planner takes it. No offer under it is highlighted, and nor is the top-up if it would finish a short cargo and add to others' waiting.
  - An amount would do if the ship would sail on grade, no other complete cargo would become short or have a higher penalty, and none would be completed off grade. For an off-grade cargo, it must also save money.
  - Each pile's amount is the fewest whole thousands of tons that would do, with a margin of 2,000 t, or else 1,000 t, if that would do too. A pile that's no unsailed ship's own is preferred, then fewer tons, then the earlier letter.
  - A short cargo gets none if its first offer of trains has no fees and is on grade.

## Withdrawing a result
- A train's record has a Withdraw button just while its grade is one that was entered by hand. It drops all that has been typed for that train, and closes the record. A result can then be typed again.
- **The train goes back to the grade that it would have now if nothing had been typed.** That's the lab's result if it has fallen due, even if it fell due after the typing. Otherwise it's the mine's estimate, and the lab reports when it was going to.
- The log keeps its "By hand" lines, and adds one that begins "Withdrawn". A result that fell due in the meantime gets no "Lab" line as well.
- It's undone and saved like any order, and works once the shift is over. If it leaves a cargo waiting for the lab before the six days are up, the shift is no longer over, and the clock can run on to that result.

## Warnings
- **A berth.** Each ship whose card says "Waiting for a berth" raises an alert while no ship is under orders to load, even with trains still to come.
- **Ore.** A ship that's stopped because its pile is empty, or because the rest is set aside, always raises the alert that it needs more ore, even if a train is on its way.
- **Stopping for the lab.** A loading ship is warned whenever that would let a train or another ship at the pile that it's drawing on, which is its top-up's once it has come to that. The warning is given even if the wait would add no dollars, the cargo is short, or the result would come too late for the shift.
- **A route's row** shows the first ship that would carry the train's ore, which may be one that's topping up from that pile. If so, under it is the first ship whose own pile that is and that would carry some too, if there is one.
  - Under those is every other ship that the route would spoil, once each, in the order that they arrive. That goes for a row that says "No ship would take it" too, since a train can hold up an unloader.
  - A route spoils a cargo that would be full, and either have a higher penalty or be completed off grade, compared with leaving the train without a route.
  - A pile's two unloaders are shown apart if they differ for any ship that's shown. The suggestion weighs every ship's cargo, and can be a route that spoils one.
- **An offer to finish a short cargo** gives, after its own ship's waiting, what it would add for other ships and trains. That's counted as an off-grade cargo's "more waiting" is, and is left out unless it's above $0. A top-up that gives such a sum isn't highlighted.

## The rules
These are **proved** for every shift, whether you or the planner plays it. How the page shows the figures, and how it reads what you type, are only tested.
- **Whole tons are conserved.** Every ton that has left a train is in a pile or a ship, train by train, and there's no other ore in either. No pile or ship is overfilled.
- **Ore only goes from a train to a pile to a ship, and stays in that ship.** In each tick of the clock, which is a quarter of an hour, a pile gains just what one train loses, or loses just what one ship gains, or is left alone. The train has arrived and was routed there. The ship was told to load, and draws on its own pile or its top-up's. As much moves as the rate, the room and the top-ups allow. Whose turn it is, and that anyone gets a turn, are only tested.
- **A pile is never filled and drawn from at once.** In any tick, each pile only takes ore in or only gives it out. No unloader fills two piles at once, and no two ships have one berth.
- **A pile never holds fewer tons than are set aside in it,** whatever is ordered.
- **An unchanged top-up puts just its tons aboard from its pile.** From when it's given until the ship is full, the ship takes exactly that many tons from there, and takes them last.
- **Blends are weighted by tonnage.** The grade of a pile or a cargo is the weighted mean of its trains' grades. It's rounded against the seller, iron down and impurities up, so rounding never passes a cargo that misses its limits, or fails one that meets them.
- **A lab correction reaches every pile and cargo** that has the train's ore, even at sea. When a result is recorded or withdrawn, each of them changes in proportion to its tons from that train. No ore moves, and no other train's grade changes.
- **A train always has its latest grade.** That's the mine's estimate until the lab's result falls due, and then the lab's. A result that's entered by hand takes the place of both, and counts as entered by hand, until it's typed over or withdrawn. Withdrawing drops all that was typed for that train, and is allowed just while a typed result stands. What the lab finds, what the log says of it, and that a shift waits for it until the six days are up, are only tested.
- **A penalty is for the ore that's in the cargo.** A ship only sails full. The bill's penalties are the contracts' charges for what's in the holds of the ships that have sailed, at the latest grades, and the forecast gives those ships' cards the same figures. A charge is zero just when a cargo is on grade, is otherwise at least $1 a ton, and is never higher for better ore. The rest of the bill is only tested.
- **A ship that runs out of ore raises an alert.** That's one that has been told to load and isn't drawing, because its own pile has no ore that it may take, while no train is filling that pile. That the alert is shown and stops the clock, and all the other alerts, are only tested.
- **An order that's refused** leaves the whole shift as it was. If it's one of several that are given together, as a proposal's are, none of them is carried out. No order moves ore or the clock, or changes a train or a ship that it doesn't name. Once every ship has sailed or the six days are up, no new order changes a ship. A result for any train is always taken, even then. Which routes, extra trains and orders for ships are refused is only tested.

The next four are **proved of the forecast**, which supposes that the routes and the known grades stand, and that each ship starts as soon as it's ready. That the forecast takes in a route or a proposal's orders, and that it comes true, are only tested. None of them protects a cargo that's still short: a route or a proposal may take or spoil ore that such a ship was going to need.
- **An expected cargo** has all that's aboard already, and its grade is the blend of its ore. Once it's complete, its penalty is the charge for that ore. It counts as fully reported on just when every train in it has a result, from the lab or by hand.
- **A route's choice has every cargo that the route would spoil,** as that cargo would be. That each route has a choice, that its row draws them all, their order, and which other ships it shows, are only tested.
- **A proposal gives the penalties that it would cause on complete cargoes.** It has its own ship's cargo and penalty. It also has the penalty of each other ship whose cargo it would complete off grade, or whose complete cargo's penalty it would raise. Picking the proposals and passing them to the card, their savings, and that they name no other ships, are only tested.
- **A top-up that's offered harms no complete cargo.** Its own ship would sail with no penalty. No complete cargo would become short or have a higher penalty, and none would be completed off grade. That it saves money, and that one is offered at all, are only tested.

These are **only tested**. "Generated games" are shifts that are played by a mix of the planner and random orders.
- A train that has begun isn't interrupted, a ship comes before a train, and trains go in the order that they arrived. In generated games, a ship's slice has each layer in proportion, to within a ton.
- In generated games, the bill, the log and the timeline's history are what someone would write down who watched each tick.
- If no order or grade changes, the forecast comes true, and a ship that's ready or loading, and waits for the lab, pays what it was quoted if it can still have a berth. The price is given flatly just when other ships couldn't take both berths. A loading ship is given a warning in place of a price whenever stopping would let a train or another ship at its pile. In generated games, each such stop is played out.
- A corrective train does what it was said to. In generated games, each proposal is played out, both taken and turned down, and its cargo, fees, added waiting, saving and the other ships that it names are set beside the two bills. The search for one isn't exhaustive. It tries a few likely plans of one train or two, and if none of those pays, every single extra train.
- In generated games, the top-up that's offered is the one that's found by forecasting every whole thousand of tons from every pile, and its sums are set beside the two bills as a train's are.
- With no train still to come, the port never stands still at a cost without an alert. A train that finds its pile full raises one, and so does a ship that's waiting for a berth while no ship is loading. Both stop the clock.
- The planner loads every ship, even when it takes over from random orders that include top-ups. Its bills on six shifts are kept, and have to stay the same, as are those that it had before there were top-ups. On shifts 1 to 200 they come to less than $38,000,000.
- A shift in which results were withdrawn has the same port as one in which they were never typed, given the same other orders.
- Saving, Undo and two tabs at once, even with a train's record open. One old save is kept, and has to play back as it did, as do orders from after a shift's end. A save that can't be played back raises its notice.
- The page. The figures on the cards, lists, tables and timeline are read back at fourteen moments from the middle of shifts (site/src/ui/moments.tests), and those in the dialogs and the report, and of a ship that has a top-up, at one or a few. Outside the picture, the keyboard can get to every tip. Positions, sizes and colors are only spot-checked.

These are **checked at run time**, by a panic that ends just that event: that the port accepts the orders which the forecast and the planner have chosen, that a waiting train has a reason to wait, and any index or sum that the compiler couldn't prove safe. Nothing proves that a call ends, or never panics.

## What was decided where the brief is silent
- A ship takes a slice through every layer of its pile, as a reclaimer does, so a bad layer can be diluted but not skipped.
- A ship only starts when it's told to. The forecast supposes that it starts as soon as its own pile has enough, and every train that's routed there is in.
- A ship that has been told to load comes before a train that's waiting for the same pile.
- The price of waiting for the lab supposes that a berth will be free afterward, and doesn't count any wait for one. So it ends ", if a berth is still free" when the ship has no ore aboard, and at least two other ships that haven't sailed will have arrived by the time its last result is due. No price is shown if it's nothing.
- Letting another ship at a loading ship's pile counts even if that ship would only take its own top-up, so the warning takes the place of a price there too. That's unless it would have had its turn first anyway.
- If a top-up is involved, and waiting for the lab would let another train's ore into the cargo, the card names the pile that would be given up, in place of a price. It does so whether or not the ship is loading.
- A top-up that replaces another counts from then, whatever the first has put aboard. So a ship can go back to its own pile. An offer says when it would replace one.
- A pile's room counts the top-up that a ship will take from it as soon as that ship has been told to load.
- When piles are compared for an offer, "fewer tons" includes the margin.
- Trains are only proposed for a ship's own pile, so there are none once it needs nothing more from there.
- The planner only removes a top-up when the port would otherwise stand still.
- A penalty falls due when the ship sails, and a later result can still change it.
- A proposal's added waiting runs from now, so what a train has already waited isn't counted again. It leaves out a ship or a train with no end in sight.
- A proposal's saving counts its fees, its added waiting, and the penalties of just the cargoes that are complete both with it and without it, even if a ship is stuck behind another. If it would complete another ship's cargo off grade, it names that ship and its penalty. That penalty does count in which proposals appear, their order, which is highlighted and what the planner takes, so one can show a saving and not be highlighted.
- Every proposal gives any penalty that its own cargo would still have, and names any other complete cargo whose penalty it would raise. One that finishes a short cargo on grade says so.
- The lab reports once on a train. A result that's entered by hand takes its place, even if the lab had already reported. It's marked "Entered by hand" in the train's record and "By hand" in the Lab tab, and the report notes it for as long as it stands. It can be typed over, or withdrawn.
- There are eight extra trains to a shift. Each takes four hours to come, and its grade is never far from its estimate.
- Undo only goes back to the last tick, since otherwise it would show the lab's results early.
- A shift ends when every ship has sailed and the lab has reported on their ore, or else after six days. From then on, no ship can be started, stopped or given another pile, and no top-up can be changed. A result can still be entered by hand, and still changes the bill. The report counts the cargoes that have sailed with ore that has no result, since those are billed on estimates.
- A save that has orders from after its shift ended still plays back with them, since the page used to take those.
- If a save can't be read or played back, the shift starts again. The page says so until that's dismissed, an order is given, the clock runs or another shift is started. The bad save is then written over.
- With two tabs open, the one that acted last has the shift, and the other pauses and follows it.

## The code
The rules are in site/src, in files that have no vars or views, and the page is in site/src/ui.

| Files | What they have |
|-|-|
| grade, contract | Blending, limits and penalties |
| lots, stock | The ledger of every ton |
| equipment, ticks, port, orders, costs | The port, its clock, and what it can be told |
| timetable, lab, shift, journal, saving | One shift, from its number to its log |
| forecast, routing, proposals, top_ups, planner | Looking ahead. The advice is given only the port, which has no unreported results |
| status, alerts | What each train and ship is waiting for |

A shift is saved as its number and its orders, so a change to the timetable, the lab or the rates changes how old saves play back. A test in saving.tests notices most such changes.

The page uses Stet's look, icons, dialog, tabs, toasts, tooltips, shortcuts, extra/data_table and extra/undo. It leaves extra/sortable, since trains are served in the order that they arrive, and a route is two choices and not a place in a list. A top-up's form isn't a dialog, since it belongs on the ship's card, beside the cargo that it would change. The notice of a lost save isn't a toast, since the page can't take one of those down when an order is given. The lab's results are a data table. The short lists in the cards, the help and the report aren't, since their order is fixed and they have bars and buttons in place of columns.
