# Reviews

## 2027-01-09, after additions got priorities
**No bug found.** Everything was tried from a separate program that imports the package.

- 80,000 drawn rounds of bytes agree with a new model of the README's rules, in cells, outcomes, `changed` and groups. They mix every kind of proposal, groups, combining, many ties, and priorities and amounts at both ends of Int.
- Additions were served correctly at the limits of `Int`, `Size`, `i8`, `u64` and `i128`, and with a `plus` of my own on a ranged Int, a Decimal, text amounts and tuples with a NaN.
- A million additions close in under 0.05 s, at 1 to a million for each item, with rising, falling or scattered priorities. In an array of 20 million cells, 100,000 small rounds take 0.03 s.

### For the owner to decide
README.md or NOTES.md names each of these gaps, and each could hurt a user. The worst is first.

1. **Random transfers can make a cascade that takes minutes.** Start with 100 `u32` accounts of 0, and `random.new(1)`. For each `i` below 500,000, draw an amount `1 + below(5)`, a payer `below(100)` and a payee `below(100)`. Put the debit at priority `i` in a group with the credit at priority 500,000, since the README says to put income above spending.
   - Closing takes **204 s**, or 35 s for 250,000 transfers and 5 s for 100,000. Without priorities it takes 0.05 s. With 1,000 accounts of 1 it takes 7.5 s.
   - The rules call for 16,428 settlings here, and the ticket for groups allowed a settling for each step, so I don't count it as a bug. But the user has built no chain, and the README's table doesn't lead them to expect one.
   - A short script for just this shape, which only revisits overdrawn accounts, gets the same number of transfers through in 0.5 s. Should this be faster, or should the README warn of it?
2. **One order that's too large stops the others of its priority, and the income too** (the open question in NOTES.md). On a byte of 5, adding -9 and 1 refuses both. Adding -4 twice sells nothing. A market with a few classes of customer will still leave stock unsold.
3. **A float can lose additions that are reported as applied,** although rule 12 in NOTES.md says "in full" of every item. NOTES.md gives the order of summing, but README.md doesn't warn of this. Should rule 12 leave floats out, or should they be summed more exactly?
   - On an `F32` of 0, adding 1e6, -1e6 and a thousand amounts of 0.01 leaves 0, and not 10.
   - On an `F64` of 1, adding 1e308 twice and -1e308 twice leaves -Infinity. Adding both infinities leaves NaN, though a NaN amount is refused.
4. **A group from another array is accepted, and half of it can happen.** Make byte arrays `a` and `b` of `5 5`, and start a group in each. In `a`'s group, add -9 to `a` and 4 to `b`. The debit is refused and the credit is applied, with no panic. A ticket from `a` likewise reads another proposal's outcome in `b`'s report. Anyone who keeps money and goods in two arrays could do this.
5. **A limit in `plus` on one call's amounts stops holding once priorities differ.** If `plus` refuses more than 10 at a time, three additions of 10 at different priorities add 30.
6. **Two groups can consume one item.** Two wolves that each clear the same sheep and add 10 to themselves both gain 10, unless the clears have different priorities.

### What README.md called proved
- The two rules for additions were stated for every addition, but are proved only outside the withdrawn groups. In the ticket's case 5, B's debit fits after the higher ones that were applied, and is rightly refused.
- That a NaN written over a NaN is listed in `changed` isn't proved, since the claim lets an identical cell be left out. It was listed when I tried it.

## 2027-01-09, a second look, at other items, moves and importers
**No bug found.** The review above was mostly about additions, so this one went elsewhere.

- Arrays of 11 item types, such as optionals, an empty record, trees, Maps and `Frozen` values, each played 20,000 drawn rounds of writes, clears, moves, swaps and groups. Each array lasted 100 rounds, and in mid-round a copy of it was written to and closed. All agreed with a fresh `Int` array that had its proposals shuffled and its cells renumbered.
- A NaN inside a `Frozen`, a Box, a Map or a record ties, and is left out of `changed` when nothing happens to it. 20,000 shuffled combinings of odd texts, lists, tuples and `u64`s agree with a plain fold.
- A million lone moves or swaps close in 0.3 s or less, as a star, a tree, a comb, a loop with a tail, pairs, self-moves or overlapping swaps.
- The project's tests pass as JavaScript, and all but the four on panics, which don't run there, pass as Wasm. The package releases, and so does a program that adds it. The demo and the README's first example give the right answers.

### For the owner to decide
These are in addition to the six above. None breaks a rule, but each could hurt a user. The worst is first.

1. **One group that can never happen can shut out the others forever.** Take `u32` cells `1 100 0`: a shop's stock and two customers' money. Each round, each customer groups -1 on the stock with -10 on their own cell, with their id (1 or 2) as the priority, as the README advises. Customer 2 can't pay, but outranks customer 1, so both are withdrawn. After 1,000 rounds nothing is sold, though customer 1 alone buys at once. The ticket's case 5 asks for this. Should the README warn that fixed priorities repeat it, and say to leave out groups that can't pay?
2. **A program that says `must only panic explicitly` can't use groups or `report.outcome(ticket)`.** Put that line above a `main` with `g = a.start_group()` and `a.move(0, 1, group: g)`. `stet release` fails, since it can't prove `move`'s `require`. It fails likewise for `report.outcome` and `report.happened`. The caller can't test those conditions either, since they're about private fields. Lone moves release. The README only warns of `must not panic`.
3. **An item can't move and leave a new one behind in the same round, and trying it loses the item.** On `parent .`, group `move(0, 1)` with `write(0, "child")`. Both are applied, and the cells are `. child`. That's the rule that writes travel with their item, but it's also the obvious way to write breeding, or a trail.
4. **Wide things that move in groups make cascades too,** like the transfers above. Scatter bricks two cells wide on a grid of 1,000 by 1,000, and let each fall a row as a group of two moves. With about 46% of the cells filled, a round takes 0.2 s, and with about 82% it takes 4 to 6 s. A staggered wall of that size, with its ends fixed and its floor removed, takes 15 s.
5. **Serving by priority is quadratic for an item that grows,** since `plus` has to return a new item for each priority. Take an inbox whose `plus` appends its amounts to a list, and add a million with different priorities. With room for all, closing takes 0.02 s. With room for half it takes 25 s, where the ticket asks for about a second and a number takes 0.05 s.
