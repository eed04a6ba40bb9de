# Reviews

## 2027-01-09, at 31d8b48
Two bugs were found, both in what the page tells the controller. Nothing was found wrong in the tons, the blends, the bill, withdrawing or saving.

"The planner to Tue 07:00" means letting it drive from the start, and switching it off when the clock shows that time.

### Bugs, worst first
**1. The port stands still for days under "Nothing needs you now".**
- **Input.** Shift 1, the planner to Tue 07:00. Press S until every train has a route, and run the clock to Wed 14:00 without starting a ship. Every train is unloaded by then. Start Cape Heron and Pacific Jarrah, and run to Wed 14:15. Stop both, and give both pile C. Run the clock.
- **Right answer.** An alert. README.md says that with no train still to come, the port never stands still at a cost without one. Three ships are paying $9,600 an hour, and none can move until the controller acts: Bohai Spirit is "Waiting for a berth", and the two that have the berths are "Waiting for Bohai Spirit to finish with pile C".
- **What it did.** It said "Nothing needs you now", and offered "Run the clock". The clock ran without a stop to Sun 06:00, and the cost went from $206,400 to $1,048,800, with three ships still to load. Random play reached a standstill with no alert too.

**2. A loading ship gets no warning that stopping for the lab would let a train into its cargo.**
- **Input.** Shift 28, the planner to Tue 11:45. Enter 64.71 for T16's iron, start Coral Venture, and run to Tue 14:30. It's loading from pile C, where T16 is "Waiting for Coral Venture".
- **Right answer.** The card adds "Stopping for the lab would give up pile C, which could change this cargo." README.md says that a loading ship is warned if stopping would let a train at its pile.
- **What it did.** The card said just "23% of the ore is an estimate until Tue 17:15.", with no price and no warning, which means that waiting is free. Stopped until 17:15, the ship took T16's ore and sailed off grade, for $117,000. Left loading, it sailed on grade at the same time. In random games, a loading ship with no price also paid for its wait, up to $26,000. Each case that I looked into had a result entered by hand.

### For the owner to decide
These are gaps that README.md or the ticket names or allows. Each was tried, and could cost a player.
1. **"Take the penalty", when a timetabled train would mend the cargo.** Shift 932, the planner to Tue 04:45. Kashima Maru has a penalty of $109,200, and "No corrective train was found that would pay". Stopping it and sending T17 to pile B puts it on grade for $31,200 more waiting. This was seen in 2 of about 4,000 of the planner's shifts.
2. **A route's row can still say "full, on grade" while the train spoils another ship.** Shift 54, the planner to Wed 02:15. T22's row for pile B shows just Kashima Maru, full and on grade. Sending it there costs Pohang Star $109,440, since both are topping up from that pile. The last ticket added only the pile's own ship. A row hid a spoiled cargo in 17 of about 1,500 of the planner's shifts.
3. **The price of waiting for the lab is only that ship's own.** Shift 131, the planner to Mon 14:30. Bohai Spirit's card says that waiting "would add $22,400". With the others that it holds up, it adds $44,900. Losing the berth can also change the cargo, and not just the price: in one random game, a quote of $3,000 "if a berth is still free" led to a penalty of $85,800.
4. **A top-up's preview shows only its own ship.** Shift 1 at Mon 06:00, with T6 sent to pile A, and T7 and T8 to pile B. The preview of 10,000 t from pile B for Indian Osprey says "The cargo would be on grade". Giving it takes Kashima Maru from on grade to 7,610 t short.
5. **A typed result is called the lab's on a ship's card.** Shift 1 at Mon 06:00. Enter 61.54 for T4's iron, and Indian Osprey's card says "The lab has reported on all of this ore", seven hours before it would have.

### What was tried
- **The rules,** outside the page: the planner on all 9,999 shifts, and over 20,000 games that mixed it with random orders of every kind. Each was restored from its save, and none panicked, hung or left a ship unloaded. In some of them, the offered top-up was compared with trying every amount, and the lab's price with playing out the wait.
- **In Chromium:** a whole shift with the tons added up as it ran, the most extreme result typed and withdrawn twice after the end with reloads and Undo, full storage, and a double click on Withdraw where it lies over the report's buttons.
- **In the simulated browser:** odd figures for tons and grades, shortcuts while a record is open, a shift reopened by a withdrawal in a second tab, and 400 random steps.

## 2027-01-09, at 83adeaf
This second review looked where the first didn't: at the released site in real time, and at what the page's own advice leads to. It found two more bugs, again in what the page tells the controller. Every example was played in the released site, and "the planner to" means what it does above.

### Bugs, worst first
**1. A ship that's stopped by set-aside ore can raise no alert.**
- **Input.** Shift 857, the planner to Mon 11:00. Press S until it routes no more trains. Take the highlighted offer for Iron Petrel, which is 3,000 t from pile A, and run the clock. Kashima Maru stops 721 t from full, and its card says "Stopped, since the rest of pile A is set aside".
- **Right answer.** An alert for Kashima Maru, which stops the clock. README.md and the top-ups ticket both say that a ship whose pile has only such ore stops, and raises the alert for an empty pile. Neither makes an exception for a train that's still to come, and here the next one for pile A is due at Tue 08:00.
- **What it did.** The clock didn't stop for it, no alert named it, and at Mon 16:00 the page said "Nothing needs you now". It sailed at Tue 10:45 in place of Mon 15:00, and paid $55,300 for the wait. The planner by itself never got there in 3,000 shifts.

**2. The parts of the bill don't add up to the total above them.** This one is small.
- **Input.** Shift 1. Press R, and rest the pointer on "Cost so far" until the clock stops at Mon 09:00.
- **Right answer.** The tip has "Trains waiting $3,600", since the total is $3,600. It's the only place that itemizes the bill during a shift.
- **What it did.** The tip had $0 for all four parts, until the pointer left and came back. With the planner driving, it still had four times $0 at the end, under a total of $88,200.

### For the owner to decide
1. **An offer to finish a short cargo leaves out the waiting that it causes other ships.** The offer in bug 1 says "$0 in fees. Sails Tue 01:15, after $0 of waiting", and that the pile is Kashima Maru's. The page's own forecast has it adding $55,300. The offer under it is an $18,000 train, which isn't highlighted. With the planner playing on, the shift cost $132,700 by the top-up and $77,700 by the train. An offer for an off-grade cargo does give this sum.
2. **"Take the penalty", when removing the top-up would mend the cargo for nothing.** Shift 1855, the planner to Mon 14:45. Pacific Jarrah's card says "Try another pile, or take the penalty", and left alone it paid $79,560. After Remove, it sailed on grade at the same time. Removing is never offered, and would have beaten every offer in 5 of 2,999 shifts.
3. **The suggested route can spoil a cargo that its row doesn't show.** Shift 1433, the planner to Tue 14:45. T17's suggestion is pile C, whose row shows just Cape Heron. Pressing S takes Coral Venture, which is topping up from there, from on grade to a penalty of $104,000. An alert and offers do follow. This is the first review's second gap, but on the page's own advice, and it was seen in 3 of 2,999 shifts.
4. **A top-up's saving doesn't allow for the short cargo whose ore it takes.** Shift 94 at Mon 06:00. The highlighted top-up for Timor Dawn, from Cape Heron's pile, "Saves $102,000", and the extra train "Saves $60,000". With the planner playing on, the shift cost $286,640 by the top-up and $166,500 by the train. Over 2,193 such choices the top-up was still the better by $13,000 on average, but it was worse by over $100,000 in 178.

### What was tried
Nothing else was found wrong in any of these.
- **The advice,** outside the page: every offer and suggestion on 2,999 of the planner's shifts, and the offers and forecasts in 24,000 games with a few stray orders, and in 600 with the trains routed at the start. The forecast's sailing times came true, and no offer left another complete cargo short or unable to sail.
- **The bills.** The planner's on those 2,999 shifts are what they were before the last ticket. The released site gave the same ones as native code on 64 shifts, four of them driven from start to end.
- **The released site in Chromium:** about 60 double clicks at each of three window sizes, a held Enter, shortcuts in the top-up's field, figures typed in five languages, a phone held both ways, and storage that's blocked. The page never stalled for more than 0.6 s, even with four cargoes off grade.
- **Two tabs:** one that was frozen, and one that came back by the Back button, each caught up before it acted. An order was lost once in 25 tries while the planner drove the other tab at 3×, which README.md allows, since that tab acted last.
