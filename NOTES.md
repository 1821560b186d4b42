# Notes

## Open questions
None.

## Rules that must always hold
1. Until I close the round, I read exactly what the last round left.
2. The order in which I submit proposals never affects the result, where values that are `==` count as one. If my key, combining function and `plus` treat such values alike, any order gives the same outcomes, the same changed positions, and cells that differ at most by such values.
3. Moves never duplicate or destroy an item.
4. A move into an occupied cell succeeds only if its occupant also leaves, so one blocked move holds back the whole chain behind it.
5. A move isn't cancelled without a reason: a chain with room at its head advances, and a closed loop rotates. A move that's withdrawn with its group is no part of either.
6. No cell has an advantage because of its position. Priority or my combining function settles a collision.
7. The report is true: it lists exactly the positions that changed, and says what became of each proposal.
8. A clear that wins always makes room. If one wins a cell, the round leaves the same cells and gives the same outcomes, whether or not that cell held an item. With groups, that's a rule about each settling, and so it's true of the round if a clear wins the cell in all of them.
9. A group happens wholly or not at all, and is only withdrawn if one of its members failed.
10. Withdrawn groups leave no trace. The cells, the changed positions and all other outcomes are those of a round in which none of them was proposed.
11. Neither the order of my proposals and groups, nor how the cells are numbered, gives anything an advantage.
12. An item gets exactly the additions that are reported as applied, each of them once and in full. A float is rounded once each time that it's served, in any order of proposing.
13. An addition that fits after the higher ones is never refused for the sake of a lower one.

## Other rules
- Of proposals that compete at equal priority, none wins, unless they ask for the same thing or there's a combining function. Position never breaks a tie.
- Proposals that share the highest priority and ask for the same thing all succeed, and happen once. With a combining function, equal writes are each counted.
- A clear wins if it outranks every write to its cell and no clear outranks it, so several may win together. It's applied whatever moves in, and the cell's writes and lower clears keep nothing out. So a clear can't hold a cell empty.
- A clear and a write that share the highest priority are tied, even with a combining function. Moves are never combined.
- The combining function gets only the tied writes, and not the item that they replace.
- Of values that are `==`, such as 0.0 and -0.0, the package may keep either, and may pass them to my functions in either order.
- An addition is an amount that's added to an item. A new item is a write to an empty cell.
- If an item can take all of a settling's additions together, they're all applied, whatever their priorities. Otherwise they're served from the highest priority down, each on the item as the earlier ones left it, and a refusal doesn't stop a lower one. That goes for a `plus` of my own too.
- An addition's priority only counts among the additions to its item. One that doesn't fit is `:refused`, and never `:outranked` or `:tied`.
- If an item is written or added to and moved in one round, the write or addition changes the item, and the move then carries it.
- A move from outside can't break a closed loop, whatever its priority.
- A ticket or a group is only for the array that gave it. One from another array isn't refused if that's in the same round, and may stand for some other proposal or group.
- A withdrawn group's members that failed keep their outcomes from the settling that withdrew it, even if what they lost to is withdrawn too.
- A swap with one empty cell is a move into that cell, and a swap of two empty cells has no item.
- A move or a swap of an item to its own cell is a loop of one, which holds it in place.
- An item takes at most one step in a round, and one that's created in a round can't move until the next.
- An addition to an empty cell goes to an item that's written there, but not to one that moves there.
- An integer refuses additions that are served together only if their whole total doesn't fit.
- An infinite float takes any finite amounts, however large their total. A NaN item takes any amounts but a NaN or both infinities together, and stays a NaN.
- A cell that ends up with an equal item isn't listed as changed.
- A NaN can be written, but ties with any other write of its priority, even with a combining function, unless that goes by a key which leaves the NaN out. As an amount it's refused, along with the others of its priority. An item with a NaN in it isn't equal to itself, so its cell is listed as changed whenever a proposal takes effect there, even a write of the same item.
