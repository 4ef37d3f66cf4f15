# Notes

## Rules that must always hold
1. Nothing is created or lost. The row's total is its starting total plus inflow minus outflow, exactly. So is each stretch's, by what the counts and the ledger say crossed its two edges.
2. No cell ever goes negative.
3. No step is longer than the fastest current wave allows, in any stretch, by that stretch's own cell width.
   - The current waves are those at every density between the lowest and the highest present in the stretch. A reservoir's density counts too, and so does any that a join, or a closed or fed end, would bring about during the step.
   - A tick that equals the longest stable step on paper takes one step, also when I ask for snapshots at ticks. For this alone, rules 3 and 7 give way by the float rounding that README.md states. A tick that's really too long is split into the longest stable steps, and isn't refused.
4. Each snapshot is taken at exactly the time that I asked for.
5. Ticks never drift. The nth falls at n times the tick's length, however long the run, and whatever times I asked for, or ends or caps I changed, before it.
6. A flow of less than one unit a step still arrives, because its fractions are carried forward. A cell's density counts those fractions, which put it less than one unit from its whole units.
7. A shock stays sharp, moves at the right speed and grows no wiggles beyond rounding, which is one unit until counts, in a cell or at a join, come near 10^15.
8. With the limiter left to the package, a jump nears its exact solution as the cells get finer, with any tick or courant, under any law whose features the samples can see. That outranks sharpness, where the flux changes its curve more than once.
9. Each end's inflow and outflow, and each join's counts, are the whole units that crossed it in that direction. They never fall, and nothing crosses a closed end or join. A join's counts aren't in the ledger.
10. A flow is cut only if the cell that it leaves would otherwise go negative, and that cell is left with nothing. If it's asked to give through both sides, it's shared in proportion to what each asked for. That goes for any flow, a join's too, and for pumps of any strength.
11. A join's flow depends only on the two cells beside it. It never passes more than the offer, the room or its cap, but for rounding. Unused allowance isn't saved up.
12. A run keeps the laws, widths and options that I passed. Only `set_ends` changes its ends, and only `set_cap` changes a cap. Neither changes anything else.
13. A run and its mirror image (cells reversed, ends swapped, flux negated) give mirrored snapshots, ledgers and counts, but for rounding.
14. A law that states its greatest density is never asked about a density outside 0 to that. Anything denser takes the flux and wave speed at it, and keeps all of its units.
15. A run that stops because a count would outgrow an Int says that there are too many units. The steps before it stay taken.

## Other rules that a user would notice

### Times and steps
- Times must be finite, at least 0 and in order. They may repeat, and `solve` checks them all before it takes a step.
- A requested time ends a step, so asking for more snapshots can change the later ones slightly.
- There's no limit on the number of steps, however short the tick. With no tick, no waves and no flux, one step goes straight to the requested time.
- However slow the waves are, a step is cut short before the law's flux would carry more than 2^48 units, or one and a half times the fullest cell if that's more. So a road at capacity takes more than one step to reach a very distant time.

### Tiny steps beside a tick
- If a stable step would reach a tick but not the later time that stands in for it, the run aims halfway to that time instead, so that no tiny step is left.
- If I ask for two times near one tick, the first stands in for it, and a tiny step reaches the second. Once a stepper has landed on a tick, a time just after it takes a tiny step too, and one just before it has passed.
- A tick that's a whole number of stable steps, two or more, can cost a tiny step, since stability comes first.

### Laws
- The sign of a wave speed is ignored. If the flux shows that a jump moves faster than the law says, the step goes by the flux.
- A bend in the flux doesn't count toward choosing first order if it could be noise in my formula. That's about what the steepest slope adds over a millionth of a unit in a cell, plus a billionth of the present range.
- Under the built-in traffic and sediment laws, the flux is 0 above `max_density`, so an overfull cell drains only from its front. They have an answer at every density, so their `max_density` field is none, and a law that's made from one of them states none unless I add it.

### Pumps, joins and caps
- What a pump or a join couldn't draw from a drained cell isn't owed later.
- A cap limits what crosses a join, which is the difference if both directions flow.
- If the caps that are given at the start name a join twice, the later one holds. All of them must be valid.
- An offer or a room skips any density, other than the cell's own, at which the flux is NaN. A flux counts as growing forever if it becomes infinite, or if it keeps growing from the densest cell that can be counted up to the largest float.

### Refusals
- A ring can't be given ends.
- The options' `cell_width` must be valid even if every stretch gives its own.
- The total, the whole inflow, the whole outflow, each count at a join, a cell's worth of a reservoir and one step's flow across a face must each fit in an Int, or the step fails with too many units. It fails that way too if a feed takes a density past the largest float. A pump may ask for any amount, since only what it gets is counted.
- A flux or wave speed that isn't finite at or between the present densities fails the step. The problem names the density that the law was asked about, so never one above a stated `max_density`.
