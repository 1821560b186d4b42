# Notes

## Rules that must always hold
1. Until I close the round, I read exactly what the last round left.
2. Nothing gets an advantage from the order of my proposals and groups, or from how the cells are numbered. Only priority or my combining function settles a collision. Values that are `==` count as one: if my key, combining function and `plus` treat them alike, any order gives the same outcomes, the same changed positions, and cells that differ at most by such values.
3. Moves never duplicate or destroy an item.
4. A move into an occupied cell succeeds only if its occupant also leaves, so one blocked move holds back the whole chain behind it.
5. A move isn't cancelled without a reason: a chain with room at its head advances, and a closed loop rotates. A move that's withdrawn with its group is no part of either.
6. The report is true: it lists exactly the positions that changed, and says what became of each proposal.
7. A clear that wins always makes room. If one wins a cell, the round leaves the same cells and gives the same outcomes, whether or not that cell held an item. With groups, that's a rule about each settling, and so it's true of the round if a clear wins the cell in all of them.
8. A group happens wholly or not at all, and is only withdrawn if one of its members failed. Withdrawn groups leave no trace: the cells, the changed positions and all other outcomes are those of a round in which none of them was proposed.
9. An item gets exactly the additions that are reported as applied, each of them once and in full. A float is rounded once each time that it's served.
10. An addition that fits after the higher ones is never refused for the sake of a lower one.

## Other rules
- Proposals that share the highest priority and ask for the same thing happen once. With a combining function, equal writes are each counted.
- The combining function gets only the tied writes, and not the item that they replace.
- A clear and a write that share the highest priority are tied, even with a combining function. Moves are never combined.
- A clear that wins is applied whatever moves in, so a clear can't hold a cell empty.
- A swap with one empty cell is a move into that cell, and a swap of two empty cells has no item.
- A move or a swap of an item to its own cell is a loop of one, which holds it in place.
- An item takes at most one step in a round, and one that's created in a round can't move until the next.
- An addition to an empty cell goes to an item that's written there, but not to one that moves there.
- An integer refuses additions that are served together only if their whole total doesn't fit.
- An infinite float takes any finite amounts, however large their total. A NaN item takes any amounts but a NaN or both infinities together, and stays a NaN.
- A NaN can be written, but ties with any other write of its priority, even with a combining function, unless that goes by a key which leaves the NaN out.
- An item with a NaN in it isn't equal to itself, so its cell is listed as changed whenever a proposal takes effect there.
