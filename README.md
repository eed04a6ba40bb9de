# Ore Trains and Stockpiles

You're the controller of an iron ore port for one shift. Trains come from three mines, and five ships each want a blend that no one mine makes. You build those blends in four stockpiles, and try to load every ship for as little as you can. A train's grade is only an estimate until the lab reports, and by then its ore may be buried, or at sea.

It's a web page with no server, written in Stet. To start it, run the first of these commands, which needs Node 22.15 or later, and open http://127.0.0.1:8080.

    stet run --watch    # serves the page
    stet prove          # proves the claims
    stet test           # runs the tests, some of them in Chromium
    stet release        # writes the site to site/dist

## How to play
You route each train to an unloader and a pile, run the clock, and start each ship when its pile is ready. The clock moves in ticks of a quarter of an hour, and stops when something new needs you. You pay for ships and trains that wait, for extra trains, and for cargoes that sail off grade.

The page opens on shift 1 at Mon 06:00, when Indian Osprey's card says that its cargo is 18,593 t short.

1. T6 is waiting, and each row under it shows the cargo that one pile would make. Pile A by unloader 1 is suggested, so click the 1 in row A. Indian Osprey is now on grade, at 61.90% iron.
2. Press S twice to take the next two suggestions, which send T7 and T8 to pile B.
3. Click Run. The clock stops at Mon 09:00, when Indian Osprey can load. Its card says that 52% of the ore is an estimate, and that waiting for the lab would add $12,600. Take the risk, and click "Start loading".
4. Click Run. At Mon 13:00 the lab finds that T4 has 58.65% iron, not 61.53%. With 40,000 t already aboard, the card says "Off grade: $148,520".
5. The card's first offer is "Stop loading, and add T9 from Mt Karri", which saves $135,320. Click its Send button, and the cargo is on grade again.
6. Click Run. At Mon 18:15 T9 has been unloaded, so click "Start loading" again.
7. Click Run. The clock stops for T10 at Mon 18:45, and for T11 at Mon 21:30. Each time, press S and click Run. Indian Osprey sails at Mon 22:15, on grade at 61.70% iron.

In place of a corrective train, you can top a cargo up from a second pile, load it from another pile, or take the penalty. Click a pile's layer, or a train in the Lab tab, to open that train's record. There you can trace its ore, enter a result by hand, or withdraw one.

At the end, your costs are set beside those of a planner that just takes the page's advice. You can also let the planner drive, and watch.

## What is proved, and what is only tested

### Proved of every shift
These hold whether you or the planner plays.
- **Whole tons are conserved.** Every ton that has left a train is in a pile or a ship, train by train, and there's no other ore in either. No pile or ship is overfilled.
- **Ore only goes from a train to a pile to a ship, and stays in that ship.** The train has arrived and was routed there. The ship was told to load, and draws on its own pile or its top-up's. As much moves as the rate, the room and the top-ups allow. Whose turn it is, and that anyone gets a turn, are only tested.
- **A pile is never filled and drawn from at once.** In each tick, it gains just what one train loses, or loses just what one ship gains, or is left alone. No unloader fills two piles at once, and no two ships have one berth.
- **A top-up's tons are set aside until they're aboard,** and no other ship may take them. A pile never holds fewer tons than are set aside in it, whatever is ordered. If a top-up isn't changed, then from when it's given until the ship is full, the ship takes exactly that many tons from that pile, and takes them last.
- **Blends are weighted by tonnage.** The grade of a pile or a cargo is the weighted mean of its trains' grades. It's rounded against the seller, iron down and impurities up, so rounding never passes a cargo that misses its limits, or fails one that meets them.
- **A train always has its latest grade.** That's the mine's estimate until the lab's result falls due, and then the lab's. A result that's entered by hand takes the place of both, and counts as entered by hand, until it's typed over or withdrawn. Withdrawing is allowed just while such a result stands, even once the shift is over. It drops all that was typed for that train, which goes back to the grade that it would have now if nothing had been typed. What the lab finds is only tested.
- **A correction reaches every pile and cargo that has the train's ore,** even at sea. When a result is recorded or withdrawn, each of them changes in proportion to its tons from that train. No ore moves, and no other train's grade changes.
- **A penalty is for the ore that's in the cargo.** A ship only sails full, and its penalty falls due then. The bill's penalties are the contracts' charges for what's in the ships that have sailed, at the latest grades, so a later result can still change them. The forecast gives those ships' cards the same figures. A charge is zero just when a cargo is on grade, is otherwise at least $1 a ton, and is never higher for better ore. The rest of the bill is only tested.
- **A ship that runs out of ore raises an alert,** even if a train is on its way. That's a ship that has been told to load and isn't drawing, because its own pile is empty or the rest is set aside for others, while no train is filling that pile. That the alert is shown and stops the clock is only tested.
- **An order that's refused leaves the whole shift as it was.** If it's one of several that are given together, as an offer's are, none of them is carried out. No order moves ore or the clock, or changes a train or a ship that it doesn't name. Which routes, extra trains and orders for ships are refused is only tested.
- **The ships are left alone at the end.** Once every ship has sailed or six days are up, no new order starts or stops a ship, or changes its pile or its top-up. A result for any train is always taken, even then.

### Proved of the forecast
The cards, the routes' rows and the offers all come from a forecast. It supposes that the routes and the known grades stand, and that each ship starts as soon as it's ready. Orders *spoil* a cargo if they would complete it off grade, or if it's complete already and they would raise its penalty. None of these proofs protects a cargo that stays short, so a route or an offer may take or worsen ore that such a ship was going to need.
- **An expected cargo has all that's aboard already,** and its grade is the blend of its ore. Once it's complete, its penalty is the charge for that ore. It counts as fully reported on just when every train in it has a result, from the lab or by hand.
- **A route's choice has every cargo that the route would spoil,** as that cargo would be, compared with leaving the train without a route. That each route has a choice, and that its row draws those cargoes, are only tested.
- **An offer gives the penalties that it would cause.** It has its own ship's cargo and penalty, and the penalty of each other cargo that it would spoil. Picking the offers and passing them to the card, and that they name no other ships, are only tested.
- **A top-up that's offered harms no complete cargo.** Its own ship would sail with no penalty, no cargo would be spoiled, and no complete cargo would become short.

### Only tested
Everything under "The other rules" is only tested, and so is how the page shows the figures and reads what you type. The main tests are these. Generated games are shifts that are played by a mix of the planner and random orders.
- In generated games, the bill, the log and the timeline's history are what someone would write down who watched each tick. A shift in which results were withdrawn has the same port as one in which they were never typed, given the same other orders.
- The forecast takes in a route or an offer's orders, and comes true if no order or grade changes. A ship that's ready or loading, and waits for the lab, pays what it was quoted if it can still have a berth. In generated games, each such wait is played out.
- In generated games, each offer is played out, both taken and turned down. Its cargo, fees, added waiting, saving and the other ships that it names are set beside the two bills. The top-up that's offered is the one that's found by forecasting every whole thousand of tons from every pile.
- The planner loads every ship, even when it takes over from random orders that include top-ups. Its bills on six shifts have to stay the same, and so do those that it had before there were top-ups. On shifts 1 to 200, its bills come to less than $38,000,000.
- Two old saves, which between them have every kind of order, have to play back as they did. Saving, Undo and two tabs at once are tested too, even with a train's record open.
- The example above is played on the page. The figures on the cards, lists, tables and timeline are read back at fifteen moments from the middle of shifts. Those in the dialogs and the report, and those of a ship that has a top-up, are read back at one or a few. Outside the picture, the keyboard can get to every tip. Positions, sizes and colors are only spot-checked.

### Checked as the page runs
The page checks that the port accepts the orders which the forecast and the planner have chosen, that a waiting train has a reason to wait, and any index or sum that the compiler couldn't prove safe. A failed check is a panic, which ends just that event. Nothing proves that a call ends, or never panics.

## The other rules

### Trains and routes
- A train that has begun to unload isn't interrupted. Otherwise, a ship that has been told to load comes before a train that wants the same pile. Trains go in the order that they arrived, and so do ships. The same holds at a top-up's pile.
- There are eight extra trains to a shift. Each takes four hours to come, and its grade is never far from its estimate.
- A route's row begins with the first ship that would carry the train's ore. If that ship is topping up from the pile, under it is the first ship whose own pile that is and that would carry some too, if there is one. Then come the other ships whose cargoes the route would spoil, once each, in the order that they arrive. They're shown even under "No ship would take it", since a train can hold up an unloader.
- A pile's two unloaders are shown apart if they differ for any ship that's shown.
- The suggestion weighs every ship's cargo, and can be a route that spoils one.

### Loading a ship
- A ship only starts when it's told to. It's ready when its own pile has all that it needs from there, and every train that's routed there is in.
- A ship takes a slice through every layer of its pile, as a reclaimer does, so a bad layer can be diluted but not skipped. Each layer gives its share to within a ton.

### Top-ups
- A ship that hasn't sailed can be given one top-up on its card, which previews the cargo first. A top-up names another pile and a whole number of tons. It's refused if it names the ship's own pile, is under 1 t, exceeds the ship's room, or exceeds what the pile holds now, less what's set aside there for other ships.
- A top-up can be replaced or removed, and choosing its pile as the ship's own removes it. One that replaces another counts from then, whatever the first has put aboard, so a ship can go back to its own pile.
- Trains may still be added to the top-up's pile, and the top-up is a slice of the pile as it is when drawn. The ship can be ready before those trains are in. As soon as the ship has been told to load, the pile's room for trains counts the tons that it will take.
- The ship draws on its own pile until its room is just the top-up's tons, and on the other from the next tick. Once it needs nothing more from its own pile, it neither waits for anything there nor holds anyone up.

### Offers
- An offer is a top-up or corrective trains, for a cargo that's off grade or short. Trains are only offered for a ship's own pile, so there are none once it needs nothing more from there. The search tries a few likely plans of one train or two, and if none of those pays, it tries every single extra train. It isn't exhaustive.
- One top-up is offered whenever trains are looked for, if any amount would do, and it comes first. An amount would do if it harms no complete cargo, as is proved above, and for an off-grade cargo it must also save money. A short cargo gets no top-up if its first offer of trains has no fees and is on grade.
- Each pile's amount is the fewest whole thousands of tons that would do, with a margin of 2,000 t, or else 1,000 t, if that would do too. A pile that's no unsailed ship's own is preferred, then fewer tons, counting the margin, and then the earlier letter.
- An offer says when it would replace a top-up, and when it would finish a short cargo on grade.
- An offer's added waiting runs from now, so what a train has already waited isn't counted again. It leaves out a ship or a train with no end in sight. An offer to finish a short cargo gives its own ship's waiting, and then this sum for the other ships and trains, if it's above $0.
- An offer's saving counts its fees, its added waiting, and the penalties of just the cargoes that are complete both with it and without it, even if a ship is stuck behind another.
- The penalty of a cargo that an offer would complete off grade is outside its saving. It does count in which offers appear, their order, which is highlighted and what the planner takes, so an offer can show a saving and not be highlighted.
- Only a ship's first offer is ever highlighted. A top-up is, unless it would finish a short cargo and add to others' waiting. Trains are if they would correct an off-grade cargo, and pay.
- The planner takes a top-up that's offered, highlighted or not. It only removes one when the port would otherwise stand still.

### Results
- The lab reports once on a train, and the log says what it found.
- A result that's entered by hand is marked "Entered by hand" in the train's record and "By hand" in the Lab tab, and the report notes it for as long as it stands.
- The record has a Withdraw button just when the result can be withdrawn, and that closes the record. A result can then be typed again. If the lab's result isn't due yet, it comes when it was going to.
- After a withdrawal, the log keeps its "By hand" lines, and adds one that begins "Withdrawn". A result that fell due in the meantime gets no "Lab" line as well.

### Waiting for the lab
- A ship's card gives the price of waiting for its cargo's last result, if the ship is expected to sail and that result is due within the shift. No price is shown if it's nothing.
- The price supposes that a berth will be free afterward, and doesn't count any wait for one. So it ends ", if a berth is still free" just when other ships could take both berths. That's when the ship has no ore aboard, and at least two other ships that haven't sailed will have arrived by the time the result is due.
- A loading ship is warned, in place of a price, whenever stopping would let a train or another ship at the pile that it's drawing on. That's its top-up's pile once it has come to that. Another ship counts even if it would only take its own top-up, unless it would have had its turn first anyway. The warning is given even if the wait would add no dollars, the cargo is short, or the result would come too late for the shift.
- If a top-up is involved, and waiting would let another train's ore into the cargo, the warning names the pile that would be given up. That one is given whether or not the ship is loading.

### Alerts
- With no train still to come, the port never stands still at a cost without an alert.
- A train that finds its pile full raises an alert. So does each ship whose card says "Waiting for a berth" while no ship is under orders to load, even with trains still to come. Both stop the clock.

### The end of a shift
- A shift ends when every ship has sailed and all their ore has a result, or else after six days. The report counts the cargoes that have sailed with ore that has no result, since those are billed on estimates.
- If a withdrawal leaves a cargo waiting for the lab before the six days are up, the shift is no longer over, and the clock can run on to that result.

### Saving and Undo
- The shift is saved in the browser, and a shift's number always gives the same trains, ships and results.
- Any order, including a withdrawal, is saved and can be undone. Undo only goes back to the last tick, since otherwise it would show the lab's results early.
- A save that has orders from after its shift ended still plays back with them, since the page used to take those.
- If a save can't be read or played back, the shift starts again. The page says so until that's dismissed, an order is given, the clock runs or another shift is started. The bad save is then written over.
- With two tabs open, the one that acted last has the shift, and the other pauses and follows it.

## Limits
- Only made-up shifts can be played, and their mines, ships and prices are made up too.
- Stet's pages are experimental, and this one has only been tried in Chromium.
- The tip on "Cost so far" goes stale under the pointer.
- A top-up's form previews only its own ship.
- A top-up's saving doesn't allow for a short cargo whose ore it takes.
- "Take the penalty" can be shown when a timetabled train, or removing the top-up, would mend the cargo.
- The price of waiting for the lab is only that ship's own.
- The lab warning errs toward caution. If the planner drives shift 65 to Mon 20:15, Southern Tern is warned because T9 is waiting for its pile, although T9's unloader is busy until the lab reports.
- A card says "The lab has reported" of a typed result.

## The code
The rules are in site/src, in files that have no vars or views, and the page is in site/src/ui.

| Files | What they have |
|-|-|
| grade, contract | Blending, limits and penalties |
| lots, stock | The ledger of every ton |
| equipment, ticks, port, orders, costs | The port, its clock, and what it can be told |
| port_top_up_proofs | The part of port that proves the rules for top-ups |
| timetable, lab, shift, journal, saving | One shift, from its number to its log |
| forecast, impact, lab_wait | Looking ahead, comparing two forecasts, and the price of waiting for the lab |
| routing | The choices for a train, and the suggestion |
| offers, corrective_trains, top_ups, advice | Pricing an offer, the two searches for one, and which are shown and highlighted |
| planner | The controller that takes the advice |
| status, alerts | What each train and ship is waiting for |

The forecast and the advice are given only the port, which has no unreported results. A shift is saved as its number and its orders, so a change to the timetable, the lab or the rates changes how old saves play back. The tests in saving.tests notice most such changes.

The tests share helpers.tests for ports that are set up by hand, moves.tests for generated games, ui/playing.tests for steps on the page, and ui/moments.tests for the moments that are read back. Spec functions, the tests' plain models and old_planner.tests stay apart from the code that they check, however alike they look.

The page uses Stet's look, icons, dialog, tabs, toasts, tooltips, shortcuts, extra/data_table and extra/undo. It leaves extra/sortable, since trains are served in the order that they arrive, and a route is two choices and not a place in a list. A top-up's form isn't a dialog, since it belongs on the ship's card, beside the cargo that it would change. The notice of a lost save isn't a toast, since the page can't take one of those down when an order is given. The lab's results are a data table. The short lists in the cards, the help and the report aren't, since their order is fixed and they have bars and buttons in place of columns.
