# Reviews

## 2027-01-09, at 31d8b48
Two bugs were found, both in what the page tells the controller. Nothing was found wrong in the tons, the blends, the bill, withdrawing or saving.

"The planner to Tue 07:00" means letting it drive from the start, and switching it off when the clock shows that time.

### Bugs, worst first
**1. The port stands still for days under "Nothing needs you now".**
- **Input.** Shift 1, the planner to Tue 07:00. Press S until every train has a route, and run the clock to Wed 14:00 without starting a ship. Every train is unloaded by then. Start Cape Heron and Pacific Jarrah, and run to Wed 14:15. Stop both, and give both pile C. Run the clock.
- **Right answer.** An alert. README.md says that with no train still to come, the port never stands still at a cost without one. Three ships are paying $9,600 an hour, and none can move until the controller acts: Bohai Spirit is "Waiting for a berth", and the two that have the berths are "Waiting for Bohai Spirit to finish with pile C".
- **What it did.** It said "Nothing needs you now", and offered "Run the clock". The clock ran without a stop to Sun 06:00, and the cost went from $206,400 to $1,048,800, with three ships still to load. Random play reached a standstill with no alert too.

**2. A loading ship gets no warning that stopping for the lab would let a train into its cargo.**
- **Input.** Shift 28, the planner to Tue 11:45. Enter 64.71 for T16's iron, start Coral Venture, and run to Tue 14:30. It's loading from pile C, where T16 is "Waiting for Coral Venture".
- **Right answer.** The card adds "Stopping for the lab would give up pile C, which could change this cargo." README.md says that a loading ship is warned if stopping would let a train at its pile.
- **What it did.** The card said just "23% of the ore is an estimate until Tue 17:15.", with no price and no warning, which means that waiting is free. Stopped until 17:15, the ship took T16's ore and sailed off grade, for $117,000. Left loading, it sailed on grade at the same time. In random games, a loading ship with no price also paid for its wait, up to $26,000. Each case that I looked into had a result entered by hand.

### For the owner to decide
These are gaps that README.md or the ticket names or allows. Each was tried, and could cost a player.
1. **"Take the penalty", when a timetabled train would mend the cargo.** Shift 932, the planner to Tue 04:45. Kashima Maru has a penalty of $109,200, and "No corrective train was found that would pay". Stopping it and sending T17 to pile B puts it on grade for $31,200 more waiting. This was seen in 2 of about 4,000 of the planner's shifts.
2. **A route's row can still say "full, on grade" while the train spoils another ship.** Shift 54, the planner to Wed 02:15. T22's row for pile B shows just Kashima Maru, full and on grade. Sending it there costs Pohang Star $109,440, since both are topping up from that pile. The last ticket added only the pile's own ship. A row hid a spoiled cargo in 17 of about 1,500 of the planner's shifts.
3. **The price of waiting for the lab is only that ship's own.** Shift 131, the planner to Mon 14:30. Bohai Spirit's card says that waiting "would add $22,400". With the others that it holds up, it adds $44,900. Losing the berth can also change the cargo, and not just the price: in one random game, a quote of $3,000 "if a berth is still free" led to a penalty of $85,800.
4. **A top-up's preview shows only its own ship.** Shift 1 at Mon 06:00, with T6 sent to pile A, and T7 and T8 to pile B. The preview of 10,000 t from pile B for Indian Osprey says "The cargo would be on grade". Giving it takes Kashima Maru from on grade to 7,610 t short.
5. **A typed result is called the lab's on a ship's card.** Shift 1 at Mon 06:00. Enter 61.54 for T4's iron, and Indian Osprey's card says "The lab has reported on all of this ore", seven hours before it would have.

### What was tried
- **The rules,** outside the page: the planner on all 9,999 shifts, and over 20,000 games that mixed it with random orders of every kind. Each was restored from its save, and none panicked, hung or left a ship unloaded. In some of them, the offered top-up was compared with trying every amount, and the lab's price with playing out the wait.
- **In Chromium:** a whole shift with the tons added up as it ran, the most extreme result typed and withdrawn twice after the end with reloads and Undo, full storage, and a double click on Withdraw where it lies over the report's buttons.
- **In the simulated browser:** odd figures for tons and grades, shortcuts while a record is open, a shift reopened by a withdrawal in a second tab, and 400 random steps.
