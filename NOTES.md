# Notes

## Open questions
SPEC.md is a short brief. These were decided without the owner.

1. **Who wins at equal priority?** Nobody, unless the proposals ask for the same thing or there's a combining function. Breaking a tie by position would favor one side of the array, which is the kind of advantage that the package is meant to remove.
2. **Is an "addition" a sum or a new item?** It's read as a sum: an amount that's added to an item. A new item is a write to an empty cell.
3. **What if an item is written to and moved in one round?** The write or addition changes the item, and the move then carries it. If the write stayed with the cell, the item would be copied whenever it moved, and overwritten whenever it was blocked.
4. **Can a move from outside break a closed loop?** No, whatever its priority. It could only get in if the loop turned, so letting it win would stop everyone, itself included.
5. **Is "the same result" judged by `==`?** Yes, since generic code has nothing finer. If tied writes are equal but can be told apart, as 0.0 and -0.0 can, or two Maps with their entries in different orders, the one that's kept may depend on the order of submission.

## Rules that must always hold
1. Until I close the round, I read exactly what the last round left.
2. The order in which I submit proposals never affects the result.
3. Moves never duplicate or destroy an item.
4. A move into an occupied cell succeeds only if its occupant also leaves, so one blocked move holds back the whole chain behind it.
5. A move isn't cancelled without a reason: a chain with room at its head advances, and a closed loop rotates.
6. No cell has an advantage because of its position. Priority or my combining function settles a collision.
7. The report is true: it lists exactly the positions that changed, and says what became of each proposal.

## Other rules
- Proposals that share the highest priority and ask for the same thing all succeed, and happen once. With a combining function, equal writes are each counted.
- A clear and a write that share the highest priority are tied, even with a combining function. Moves are never combined.
- The combining function gets only the tied writes, and not the item that they replace.
- A clear of an empty cell competes with the moves into it, as a write does.
- A swap with one empty cell is a move into that cell, and a swap of two empty cells has no item.
- A move or a swap of an item to its own cell is a loop of one, which holds it in place.
- An item takes at most one step in a round, and one that's created in a round can't move until the next.
- An addition to an empty cell goes to an item that's written there, but not to one that moves there.
- An integer refuses its additions only if their whole total doesn't fit. Floats may overflow to infinity.
- A cell that ends up with an equal item isn't listed as changed.
- A NaN can be written, but ties with any other write of its priority, even with a combining function, unless that goes by a key which leaves the NaN out. As an amount it's refused. An item with a NaN in it isn't equal to itself, so its cell is listed as changed whenever a proposal takes effect there, even a write of the same item.
