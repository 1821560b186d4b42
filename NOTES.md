# Notes

## Open questions
SPEC.md is a short brief. These were decided without the owner.

1. **Who wins at equal priority?** Nobody, unless the proposals ask for the same thing or there's a combining function. Breaking a tie by position would favor one side of the array, which is the kind of advantage that the package is meant to remove.
2. **Is an "addition" a sum or a new item?** It's read as a sum: an amount that's added to an item. A new item is a write to an empty cell.
3. **What if an item is written to and moved in one round?** The write or addition changes the item, and the move then carries it. If the write stayed with the cell, the item would be copied whenever it moved, and overwritten whenever it was blocked.
4. **Can a move from outside break a closed loop?** No, whatever its priority. It could only get in if the loop turned, so letting it win would stop everyone, itself included.

## Rules that must always hold
1. Until I close the round, I read exactly what the last round left.
2. The order in which I submit proposals never affects the result.
3. Moves never duplicate or destroy an item.
4. A move into an occupied cell succeeds only if its occupant also leaves, so one blocked move holds back the whole chain behind it.
5. A move isn't cancelled without a reason: a chain with room at its head advances, and a closed loop rotates.
6. No cell has an advantage because of its position. Priority or my combining function settles a collision.
7. The report is true: it lists exactly the positions that changed, and says what became of each proposal.
