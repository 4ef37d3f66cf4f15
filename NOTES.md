# Notes

## Open questions about the spec
- **Is a cell's density its whole units, or those and the fractions on their way?** We count the fractions. Otherwise a lone car would keep sending its full flow until a whole unit had built up, and small counts would drift. The two differ by less than one unit.
- **Which waves are "current"?** We count every density between the lowest and the highest present, since a jump between two slow densities can hold a fast wave.

## Rules that must always hold
1. Nothing is created or lost: the total equals the starting total plus inflow minus outflow, exactly.
2. No cell ever goes negative.
3. No step is longer than the fastest current wave allows.
4. Each snapshot is taken at exactly the time that I asked for.
5. A flow of less than one unit a step still arrives, because its fractions are carried forward.
6. A shock stays sharp, moves at the right speed and grows no wiggles.
