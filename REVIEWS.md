# Reviews

## 2027-01-09, after additions got priorities
**No bug found.** Everything was tried from a separate program that imports the package.

- 80,000 drawn rounds of bytes agree with a new model of the README's rules, in cells, outcomes, `changed` and groups. They mix every kind of proposal, groups, combining, many ties, and priorities and amounts at both ends of Int.
- Additions were served correctly at the limits of `Int`, `Size`, `i8`, `u64` and `i128`, and with a `plus` of my own on a ranged Int, a Decimal, text amounts and tuples with a NaN.
- A million additions close in under 0.05 s, at 1 to a million for each item, with rising, falling or scattered priorities. In an array of 20 million cells, 100,000 small rounds take 0.03 s.

### For the owner to decide
README.md or NOTES.md names each of these gaps, and each could hurt a user. The worst is first.

1. **Random transfers can make a cascade that takes minutes.** Start with 100 `u32` accounts of 0, and `random.new(1)`. For each `i` below 500,000, draw an amount `1 + below(5)`, a payer `below(100)` and a payee `below(100)`. Put the debit at priority `i` in a group with the credit at priority 500,000, since the README says to put income above spending.
   - Closing takes **204 s**, or 35 s for 250,000 transfers and 5 s for 100,000. Without priorities it takes 0.05 s. With 1,000 accounts of 1 it takes 7.5 s.
   - The rules call for 16,428 settlings here, and the ticket for groups allowed a settling for each step, so I don't count it as a bug. But the user has built no chain, and the README's table doesn't lead them to expect one.
   - A short script for just this shape, which only revisits overdrawn accounts, gets the same number of transfers through in 0.5 s. Should this be faster, or should the README warn of it?
2. **One order that's too large stops the others of its priority, and the income too** (the open question in NOTES.md). On a byte of 5, adding -9 and 1 refuses both. Adding -4 twice sells nothing. A market with a few classes of customer will still leave stock unsold.
3. **A float can lose additions that are reported as applied,** although rule 12 in NOTES.md says "in full" of every item. NOTES.md gives the order of summing, but README.md doesn't warn of this. Should rule 12 leave floats out, or should they be summed more exactly?
   - On an `F32` of 0, adding 1e6, -1e6 and a thousand amounts of 0.01 leaves 0, and not 10.
   - On an `F64` of 1, adding 1e308 twice and -1e308 twice leaves -Infinity. Adding both infinities leaves NaN, though a NaN amount is refused.
4. **A group from another array is accepted, and half of it can happen.** Make byte arrays `a` and `b` of `5 5`, and start a group in each. In `a`'s group, add -9 to `a` and 4 to `b`. The debit is refused and the credit is applied, with no panic. A ticket from `a` likewise reads another proposal's outcome in `b`'s report. Anyone who keeps money and goods in two arrays could do this.
5. **A limit in `plus` on one call's amounts stops holding once priorities differ.** If `plus` refuses more than 10 at a time, three additions of 10 at different priorities add 30.
6. **Two groups can consume one item.** Two wolves that each clear the same sheep and add 10 to themselves both gain 10, unless the clears have different priorities.

### What README.md called proved
- The two rules for additions were stated for every addition, but are proved only outside the withdrawn groups. In the ticket's case 5, B's debit fits after the higher ones that were applied, and is rightly refused.
- That a NaN written over a NaN is listed in `changed` isn't proved, since the claim lets an identical cell be left out. It was listed when I tried it.
