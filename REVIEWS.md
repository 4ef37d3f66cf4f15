# Reviews

## 2027-01-08, a second look at the same code (2a83caf)
Two bugs, both wrong answers with no warning. The books still balance in each. The earlier review's bug and questions, below, are still open.

### What I tried
All of it ran from callers' projects, and looked where the review below didn't.
- 800 runs in which many waves meet, on rings and between closed ends, some through a signal that changes. I compared them with a separate solver on finer cells, under ten laws.
- Some 10,000 jumps against their exact solutions, with and without a tick. Each ran on two sizes of cell, to see whether its error shrinks. It did for traffic and for sediment, with exponents from 1.2 to 12.
- Pumps of 1e30 to 1e300 beside a join, with their mirror images.
- 20,000 drawn runs of one stretch, against the package as it was before ticks and before stretches. The answers were the same, and as fast. JavaScript and WebAssembly builds gave the same answers too, and so did a stepper that was copied partway.
- The demo.

### Bugs
1. **With the limiter that's chosen for you, two shocks can stay merged as one, with the wrong height and speed.** Finer cells don't help. I saw it only under laws of a caller's own whose flux changes its curve more than once. Each input has one stretch, open ends and widths of 1, and its law has a `max_density` of 100 and its true slope as `wave_speed`. A table is straight between its (density, flux) points.
   - Input A: the table (0, 0), (20, 20), (50, 5), (80, 20), (100, 0). Ten cells of 10 and then ten of 90, with `Options { tick: 0.5 }`, to time 40.
     - Right answer: five cells of 10, ten of 50 and five of 90, but for smearing. The flux is least at 50, so the jump splits into shocks that move at -1/8 and 1/8, and 5 × 40 = 200 units cross the middle.
     - What it did: nine cells of 10, then 20 and 80, then nine of 90. The jump stands still, and 390 units cross. With 1,000 cells a side, 39,990 cross by time 4,000, where 20,000 should. A `courant` of 0.5 in place of the tick does the same. With neither, 20,048 cross, so just adding a tick doubles the flow.
   - Input B, with one crest and the default options: the table (0, 0), (20, 20), (40, 10), (90, 10), (100, 0). 1,000 cells of 15 and then 1,000 of 100, to time 3,000.
     - Right answer: shocks move at -1/5 and -1/6, so the queue starts at cell 400, and cells 400 to 499 hold 40.
     - What it did: there's one shock, at cell 470, and no cell holds 40.
   - Input C, with a smooth law: the flux `0.3 * d * (1 - d/100) * (1 + 0.6 * sin(0.19 * d))`. 100 cells of 0 and then 100 of 80, with a tick of 0.5, to time 400.
     - Right answer: some 40 cells of about 59 lie between the 0s and the 80s, as they do with no tick.
     - What it did: there's one shock, from 0 to 80.
   - Why it's a bug: NOTES.md's rule 6 says that a shock moves at the right speed, and README.md warns of a wrong height only under a limiter that's sharper than the chosen one. `limiter: :first_order` gets all three right.
2. **A very strong pump loses part of its share to a join on its right** (minor). I saw it with a one-cell stretch of 1e10 units or more, and a pump of 1e45 or more, as one might pass to mean "draw everything".
   - Input: `solve_row` with the stretches `[1_000_000_000_000]` and `[0]`, both under `Law.drift(1.0)`, with `:ends(:feed(-1e50), :closed)` and the time 0.5.
   - Right answer: `[0, 0]`, with an outflow of 1,000,000,000,000. Rule 10 shares the cell in proportion "for pumps of any strength", and the join's share is 1e-26 of a unit. A pump of 1e30 gives that answer. With 1e50, nothing is left behind in the mirror image (rule 11), or if there's no join.
   - What it did: `[0, 54210]`, with an outflow of 999,999,945,790. So the stronger pump gets less. From a cell of 1e18, a pump of 1e100 loses 5% to the join.

## 2027-01-08, after the tick (723c17a)
One minor bug: a failure that gives the wrong reason. I found no lost unit, panic or stall, and no wrong answer outside the gaps that are listed below.

### What I tried
All of it ran from callers' projects, under the three built-in laws and nine of a caller's own, with every limiter.
- 165,000 drawn rows of one to five stretches, with every kind of end, changing caps, ticks, overfull cells and pumps of up to 1e30. I looked for failures, overfilled roads, wiggles, passed caps and needless steps. 30,000 of them were also mirrored, and run in other units of length and time.
- Some 4,000 jumps against their exact solutions, with and without a join, and 3,000 runs on a tick against a timetable.
- A million cells, 100,000 stretches, a table of 100,000 measurements, and a road at capacity up to time 1e15. Each took under 10 s.
- README.md's examples, and its recipe for proving with your own law, with six such laws and any options.

### Bugs
1. **A cell that outgrows an Int can be reported as a step that's too short** (minor).
   - Input: `Stepper([0], Law.drift(0.0), :ends(:feed(1e12), :closed))`, and then `advance_to(1e8)`.
   - Right answer: it fails with `:too_many_units`. The total would be 1e20 and there are no waves, and README.md promises "a `Problem` that says what was wrong". A feed of 1e18 does fail that way.
   - What it did: it failed with `:step_too_short`, "at time 9223372.036854776, a stable step is too short to move the clock". The one-cell row in question 3 ends the same way.

### For the owner to decide
Each of these follows README.md or NOTES.md, but could hurt a user. The first four give no warning.
1. **Should a join overfill a jam, if the law states no `max_density` and rises again past it?** Take the flux `d * (1 - d/100)^2`, with the left end open and the right closed. `[30, 30, 100, 100]` is `[99, 100, 100, 100]` at time 100. As two stretches, `[30, 30]` and `[100, 100]`, it's `[30, 30, 133, 1537]`. Stating `max_density: 100.0` mends it.
2. **Should a law be able to list its corners, so that sampling can't miss them?** Take a table that's straight between the (density, flux) points (0, 0), (40, 10), (40.2, 30), (40.4, 10) and (100, 0), with a `max_density` of 100. Between open ends, `[100, 100, 0, 0]` takes a step of 3.6, in which the fastest wave crosses 360 cells, and becomes `[100, 0, 100, 0]`. With a smooth table of 1,000 points and 2% noise, a wave crossed up to 1.25 cells in a step, though nothing overshot.
3. **Should a one-cell stretch feed itself through an open end?** The density outside follows that cell, so if the cell can't drain, it grows exponentially. Take `[20]` and `[20, 20, 20]` under drift at speed 1, with open ends and a cap of 0. The first cell holds 25,628 at time 10, and the run fails before time 57. If the first stretch is `[20, 20]`, 200 come in by time 10.
4. **Should a join between like stretches change the answer, if their law has two crests?** Take a table through (0, 0), (20, 20), (50, 5), (80, 20) and (100, 0), with a `max_density` of 100. Six cells of 50 between open ends stay level. With a join in the middle, they're `[20, 20, 20, 80, 80, 80]` at time 10.
5. **Should a tick at or over the stable step be split evenly?** This is NOTES.md's open question, and round numbers meet it. At speed 1 with the default options, a tick of 1 has steps of 0.9 and 0.1. A tick of 0.9 takes 1,380 steps for 1,000 ticks. A tick and a width of 0.1, with a `courant` of 1, take 1,552. Those extra steps are slivers, so the steps no longer line up with a log.
6. **Should a time stand in for a tick that was just landed on?** With a tick of 0.1, three calls of `step_toward(1.0)` and then `advance_to(0.3)` fail with `:bad_time`, since the time is 0.30000000000000004. With a tick of 0.3, the same calls and `advance_to(0.9)` take a sliver of a step.
