# Notes

## Open questions about the spec
None.

## Rules that must always hold
1. Nothing is created or lost: the total equals the starting total plus inflow minus outflow, exactly.
2. No cell ever goes negative.
3. No step is longer than the fastest current wave allows. Each stretch's waves are measured against its own cell width. Only rule 21 lets a step pass that limit.
4. Each snapshot is taken at exactly the time that I asked for.
5. A flow of less than one unit a step still arrives, because its fractions are carried forward.
6. A shock stays sharp, moves at the right speed and grows no wiggles beyond rounding, which is one unit until counts, in a cell or at a join, come near 10^15. Rule 21 adds to that.
7. Each end's inflow and outflow are what crossed it in that direction. They never fall, and nothing crosses a closed end.
8. A flow is cut only if the cell that it leaves would otherwise go negative.
9. A run keeps the laws, widths and options that I passed. Only `set_ends` changes its ends, and only `set_cap` changes a cap. Neither changes anything else.
10. A cell that's asked to give through both sides, and hasn't enough, is shared in proportion to what each side asked for, and is left with nothing. That goes for any flow, and for pumps of any strength.
11. A run and its mirror image (cells reversed, ends swapped, flux negated) give mirrored snapshots, ledgers and counts, but for rounding.
12. A law that states its greatest density is never asked about a density outside 0 to that. Anything denser takes the flux and wave speed at it, and keeps all of its units.
13. A cell's density counts its carried fractions as well as its whole units. The two differ by less than one unit.
14. The current waves are those at every density between the lowest and the highest present in a stretch. A reservoir's density counts too, and so does any that a join, or a closed or fed end, would bring about during the step.
15. Each stretch's books balance: its total is its starting total, plus what the counts and the ledger say came in at its two edges, minus what they say left, exactly.
16. A join's flow depends only on the two cells beside it. It never passes more than the offer, the room or its cap, but for rounding, and nothing crosses a closed one. Unused allowance isn't saved up.
17. A join's counts are the whole units that crossed it in each direction. They never fall, and they aren't in the ledger.
18. A program that was written before there were stretches or ticks still builds. If it names its limiter, or its flux changes its curve at most once, it gets the same answers, as fast. Only one that names every option, or every setting that can be refused, needs `tick` added.
19. Ticks never drift. The nth falls at n times the tick's length, however long the run, and whatever times I asked for, or ends or caps I changed, before it.
20. With the limiter left to the package, a jump nears its exact solution as the cells get finer, with any tick or courant, under any law whose features the samples can see. That outranks sharpness, where the flux changes its curve more than once.
21. A tick that equals the longest stable step on paper takes one step, also when I ask for snapshots at ticks. For this alone, rules 3 and 6 give way by the float rounding that README.md states. A tick that's really too long is split into the longest stable steps, and isn't refused.
22. A run that stops because a count would outgrow an Int says that there are too many units. The steps before it stay taken.

## Other rules that a user would notice
- Times must be finite, at least 0 and in order. They may repeat, and `solve` checks them all before it takes a step.
- A requested time ends a step, so asking for more snapshots can change the later ones slightly.
- Rule 4 outranks "no slivers". If I ask for two times near one tick, the first stands in for it, and a tiny step reaches the second. Once a stepper has landed on a tick, a time just after it takes a tiny step too, and one just before it has passed.
- If a stable step would reach a tick but not the later time that stands in for it, the run aims halfway to that time instead, so that no sliver is left.
- Rule 3 outranks "no slivers" too. If a tick is at the limit, a time that stands in for it but is further off than rounding can cost a tiny step. So can a tick that's a whole number of stable steps.
- There's no limit on the number of steps, however short the tick. With no tick, no waves and no flux, one step goes straight to the requested time.
- However slow the waves are, a step is cut short before the law's flux would carry more than 2^48 units, or one and a half times the fullest cell if that's more. So a road at capacity takes more than one step to reach a very distant time.
- The total, the whole inflow, the whole outflow, each count at a join, a cell's worth of a reservoir and one step's flow across a face must each fit in an Int, or the step fails with too many units. So does a feed that takes a density past the largest float. A pump may ask for any amount, since only what it gets is counted.
- A unit crosses a face once half of it is due. A flow is measured to 2^-52 of a unit in each step.
- A ring's ledger stays empty, and a ring can't be given ends.
- What a pump couldn't draw isn't owed later.
- A bend in the flux doesn't count toward choosing first order if it could be noise in my formula. That's about what the steepest slope adds over a millionth of a unit in a cell, plus a billionth of the present range.
- The sign of a wave speed is ignored. If the flux shows that a jump moves faster than the law says, the step goes by the flux.
- A flux or wave speed that isn't finite at or between the present densities fails the step. The steps before it stay taken. The problem names the density that the law was asked about, so never one above a stated `max_density`.
- Under the built-in traffic and sediment laws, the flux is 0 above `max_density`, so an overfull cell drains only from its front. They have an answer at every density, so their `max_density` field is none, and a law that's made from one of them states none unless you add it.
- A cap limits what crosses a join, which is the difference if both directions flow.
- If the caps that are given at the start name a join twice, the later one holds. All of them must be valid.
- The options' `cell_width` must be valid even if every stretch gives its own.
- An offer or a room skips any density, other than the cell's own, at which the flux is NaN. A flux counts as growing forever if it becomes infinite, or if it keeps growing from the densest cell that can be counted up to the largest float.
- A join shares a drained cell with a pump as any other flow does, and what it didn't get isn't owed later.
