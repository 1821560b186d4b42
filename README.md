# rounds
This package gives you an array for simulations in which the cell that's updated first mustn't get an advantage. You read the previous round while you propose writes, additions, moves and swaps. Closing the round settles them all together, and tells you what changed and what became of each proposal. The order of your proposals never affects the result.

To try it, make a program with `stet new road tool empty`. In its folder, run `stet add PATH/TO/THIS/FOLDER sim/rounds`, put this in src/main.stet, and run `stet run src/main.stet`. The comments show what it prints.

```stet
import sim/rounds { RoundArray }

fn main() {
  var road = RoundArray<Text>.of(["van", "car", none, "bus"])
  road.move(0, 1)  // The van follows the car.
  road.move(1, 2, priority: 1)
  bus = road.move(3, 2)  // The bus wants the same cell as the car.

  // Nothing has moved yet.
  Console.print(road.get(0) else "empty")  // van

  report = road.close()
  Console.print("{road.cells}")  // [none, some("van"), some("car"), some("bus")]
  Console.print("{report.changed}")  // [0, 1, 2]
  Console.print("{report.outcome(bus)}")  // outranked

  var heat = RoundArray<Int>.filled(2, 10)
  heat.add(0, 5)
  heat.add(0, -2)
  heat.write(1, 30)
  heat.write(1, 70)
  heat.close_combining(max)
  Console.print("{heat.cells}")  // [some(13), some(70)]
}
```

In this folder, `stet run demo/main.stet` shows people queueing for a door. Before you build on the package, read [Traps and rare cases](#traps-and-rare-cases). To work on it, start with [settle/README.md](settle/README.md).

## Calls
Each cell is empty or holds one item, of any type that can be copied and compared. For a grid, use `y * width + x` as the position. A position outside the array panics, as it does in a list.

| Call | What it does |
|-|-|
| `new(size)`, `filled(size, item)`, `of(cells)` | Makes an array. |
| `get(at)`, `cells`, `size()`, `round` | Reads what the last round left, and how many have been closed. |
| `write(at, item)`, `clear(at)` | Proposes to replace, create or remove an item. |
| `add(at, amount)` | Proposes to add to an item. |
| `move(from, to)`, `swap(a, b)` | Proposes to move an item, or to exchange two cells' contents. |
| `start_group()` | Starts a group of proposals that happen wholly or not at all. |
| `close()` | Settles the round by priority, and returns a report. |
| `close_combining(f)` | The same, but writes that tie are folded with `f`, from the least to the greatest. |
| `close_combining_by(key, f)` | The same, for items that have no `<`. Different items need different keys. |
| `report.changed` | The positions whose contents differ, in ascending order. |
| `report.outcome(ticket)`, `report.outcomes` | One proposal's outcome, by the ticket that it returned, or all of them. |
| `report.happened(group)` | Whether a group happened. An empty one did. |

## How a round is settled
Every proposal takes a `priority`, which is 0 by default, and the highest wins. **If different proposals tie, none of them happens.** To have a winner every time, give them different priorities, such as an id or a random number for each item.

1. **Writes change items.** Among a cell's writes and clears, the highest priority wins. **A clear that wins always makes room,** for a move of any priority, whether or not the cell held an item. It wins if it has the highest priority and no write shares that.
2. **Each item picks one way to go,** by the priority of its moves and swaps. A swap has to win both of its items.
3. **Closed loops rotate,** and a swap is a loop of two. A move into a loop from outside is blocked, whatever its priority.
4. **Each other cell picks one arrival,** by priority. Writes to an empty cell compete here with the moves into it, along with any clear that ties with them. If a clear has won the cell, the moves into it compete only with each other.
5. **Blocked chains are cancelled.** A move into a cell whose item stays is blocked, and so is each move behind it.
6. **Additions are applied,** by priority if they don't all fit. Then **the items move,** taking their writes and additions with them.

A proposal that loses gets no second try, and its runner-up doesn't take its place, unless a [group](#groups) is withdrawn.

| Outcome | Meaning |
|-|-|
| `:applied` | It took effect. |
| `:combined` | It was one of several writes that were folded into one. |
| `:outranked` | A higher priority wanted the same item or cell. |
| `:tied` | A different proposal had the same priority. |
| `:blocked` | The cell's occupant didn't make room for this move. |
| `:no_item` | There was no item to move or add to. |
| `:refused` | The item couldn't take the additions of this priority after the higher ones, as when their total overflows. None of that priority was applied. |
| `:withdrawn` | It would have taken effect, but another member of its group failed. |

### Additions
**If an item can take all of the round's additions together, they're all applied,** whatever their priorities. If it can't, they're served from the highest priority down, each on the item as the earlier ones left it. A refusal doesn't stop a lower one from being served. Additions that share a priority are applied or refused together, so an item whose additions all have the default takes all or none.

```stet
import sim/rounds { RoundArray }

fn main() {
  var shops = RoundArray<u8>.filled(2, 5)
  shops.add(0, -8, priority: 2)
  shops.add(0, 4, priority: 1)  // This comes too late to pay for the 8.
  shops.add(0, -3)
  Console.print("{shops.close().outcomes}")  // [refused, applied, applied]

  shops.add(1, -8, priority: 2)
  shops.add(1, 4, priority: 3)  // This comes first.
  shops.add(1, -3)
  Console.print("{shops.close().outcomes}")  // [applied, applied, refused]
  Console.print("{shops.cells}")  // [some(6), some(1)]
}
```

Pass the priority by name, since in `add` it comes after `group`, unlike in the other calls. It only counts among the additions to that item, so an addition is never outranked or tied.

Integers take `Int` amounts. For floats, name the amount's type too, as in `RoundArray<F64, F64>`. To add to a type of your own, even a ranged Int or a Decimal, give it the trait `Adds` and its method `plus`, as `Sheep` has in tests/additions.tests.

### Groups
If one act is several proposals, put them in a group, so that half of it can't happen. Every kind of proposal takes a `group`, and one without it is *lone*. A group has no priority, and groups don't nest.

```stet
import sim/rounds { Group, RoundArray }

fn transfer(edit water: RoundArray<u8>, from: Int, to: Int, amount: Int) -> Group {
  group = water.start_group()
  water.add(from, -amount, group: group)
  water.add(to, amount, group: group)
  group
}

fn main() {
  var water = RoundArray<u8>.of([0, 5, 0])
  left = transfer(edit water, 1, 0, 4)
  right = transfer(edit water, 1, 2, 4)  // The middle cell can't pay for both, and neither is higher.
  report = water.close()
  Console.print("{report.happened(left)} {report.happened(right)}")  // false false
  Console.print("{report.outcomes}")  // [refused, withdrawn, refused, withdrawn]
  Console.print("{water.cells}")  // [some(0), some(5), some(0)]

  alone = transfer(edit water, 1, 0, 4)
  Console.print("{water.close().happened(alone)}")  // true
  Console.print("{water.cells}")  // [some(4), some(1), some(0)]
}
```

1. The round is settled by the six steps above, as if every proposal were lone. So a group's members can compete with each other.
2. A group fails if any member is neither applied nor combined. All the groups that fail are **withdrawn** at once, and get no second try, even if they only lost to each other.
3. If any were withdrawn, the round is settled afresh from the same cells without them, until no group fails. Only that last settling takes effect.

In a withdrawn group, the members that failed keep their outcomes from the settling that withdrew it, even if what they lost to is withdrawn too. Its other members are `:withdrawn`. All other outcomes are from the last settling.

## What's proved
Closing is proved to follow the six steps and the three for groups, for a round of any size and any mix of proposals, even in a long cascade of withdrawals. The steps are written out as rules in settle/rules/. The proofs are checked for items of `Int`, `F64` and `Text`, and for the combining functions that this project passes. Other items, such as the bytes in this page's examples, run the same code but are only tested.

- No proposal changes what can be read. Only closing the round does.
- A new array has the cells that you asked for. Each proposal is recorded as you gave it, and the next round starts with no proposals or groups.
- If a group happened, all of its members are applied or combined. If it didn't, none is, and at least one has the outcome that it failed with. Only members of withdrawn groups are `:withdrawn`.
- Withdrawn groups leave no trace. The cells and all other outcomes are those of a round without them.
- `changed` has the positions whose contents differ by `==`, in ascending order, and never one that no proposal took effect on.
- Closing a round ends, and doesn't panic, unless memory runs out or the array has already closed 2^56 rounds. A `plus`, key or combining function of your own may still panic or never end.

**The rest is about the round that's left once the failed groups are withdrawn.** It doesn't say which groups those are. For example, a group's addition may be refused for the sake of a higher one that's withdrawn too, and so would have fitted in the end.

- An item's additions are all applied if it takes them together. Otherwise each priority's amounts are offered to it in turn, from the highest down, and are reported as applied if it takes them, and as refused if it doesn't.
- An `Int` ends up as what its writes left, plus each addition that's reported as applied, once and in full. If the additions of one priority fit after the higher ones that were applied, they're applied, whatever lower ones there are (settle/laws/totals.stet).
- An applied move's item is at its target, with its writes and additions, and so are both items of an applied swap. Any other item that isn't cleared stays in its cell.
- Moves never duplicate or destroy an item. A round ends with exactly the items that its writes, clears and additions left. Any number of rounds of only moves and swaps keep the items that they began with.
- No two items move to the same cell, and an item only moves to one that's empty or being vacated.
- A closed loop rotates whatever presses on it, and a chain of winners with room at its head advances.
- A clear that wins is applied, and its cell's writes and lower clears are outranked. Only another move or swap can then keep an item out of that cell. The cells and outcomes are the same whether or not it held an item. This rule is only proved for `Int` items.
- What becomes of a move or a swap doesn't depend on the order of the moves and swaps, or on how the cells are numbered.

## What's only tested
The proofs say which tied writes are merged, which amounts are offered to an item, and where the answers go. These are only tested:

- Tied writes agree, or are folded from the least to the greatest.
- An array adds by its items' `plus`, and sorts the amounts first. The rules above for additions rely on this, even the one for `Int`.
- Numbers other than `Int` total their amounts. That floats do so exactly, round once and refuse what they should is tested against a model that uses big integers.
- **What writes and additions leave doesn't depend on their order,** where values that are `==` count as one.
- The same groups happen in any order of the proposals and groups, and however the cells are numbered.
- A NaN that's written over the same NaN is listed in `changed`.
- The three ways to close pass on the whole of the proved result. Each is one line that leads to the proved function. Their own proofs cover only the outcomes of moves and swaps, groups being all or nothing, `changed`, ending without a panic, and keeping every item in a round of only moves and swaps.

The tests compare drawn rounds with a plain model, for up to 68 cells, or about 40 with groups and long cascades. They also shuffle rounds of up to about 1,000 cells, and test/readme.sh runs this page's examples. Speed is only measured, by test/large.stet and test/cascades.stet. The second fails if a cascade pays for the rest of its round at each step.

## Traps and rare cases
### Spending and income
**Income needs a high priority to pay for that round's spending when not everything fits.** Put it above the spending. But many transfers among a few accounts can then take minutes to close, as [What a cascade costs](#what-a-cascade-costs) explains.

### A shop
To serve orders one at a time, give them different priorities, such as each customer's id. **But if an order is a group, a customer who can't pay then shuts out the lower ones who can.** Say that a shop has one item, and each order takes it and pays for it. If the highest customer can't pay, the others are still refused the item for that one's sake. All of the orders are withdrawn at once, in every round, so nothing is ever sold.

So don't propose an order that can't be paid for. If a customer spends in several ways in one round, check their money against the total.

```stet
import sim/rounds { RoundArray }

const stock = 0
const price = 10

fn main() {
  // The shop has one item. Customer 1 has 100, and customer 2 has nothing.
  var shop = RoundArray<u8>.of([1, 100, 0])
  for customer in 1..shop.size() {
    // Without this line, customer 2 would shut out customer 1.
    if (shop.get(customer) else 0) < price { continue }
    order = shop.start_group()
    shop.add(stock, -1, group: order, priority: customer)
    shop.add(customer, -price, group: order, priority: customer)
  }

  shop.close()
  Console.print("{shop.cells}")  // [some(0), some(90), some(0)]
}
```

### Two wolves and one sheep
**Proposals that ask for the same thing succeed together, even from different groups.** If two wolves each have a group that clears one sheep and adds to that wolf's energy, both clears are applied, and one sheep feeds both. To stop that, give the clears different priorities, such as each wolf's id. The lower clear is then outranked, and its wolf's meal is withdrawn with it. If the wolves also move onto the sheep, give the moves those priorities too, or they tie and neither eats.

### After a withdrawal
A lone proposal that lost to a withdrawn group may win after all, and one that relied on it may fail. A clear that only wins then is too late for any group that has already failed for lack of room. Your key, combining function and `plus` may be called for settlings that are thrown away.

### A group is for one array
A ticket or a group is only for the array and the round that gave it. Using it in another round, or with another round's report, panics. **But nothing catches one that's used in another array, and half of a group can then happen.** If the other array is in the same round and has given out as many, it takes the ticket or the group for one of its own. Each array settles its own half, so a debit can be refused in one while its credit is applied in the other.

Keep all that a group touches in one array, and give each kind of thing its own range of positions. If the kinds have different types, make the item a variant with a case for each.

```stet
import sim/rounds { RoundArray }

const people = 2

fn money(person: Int) -> Int { person }
fn goods(person: Int) -> Int { people + person }

fn main() {
  var holdings = RoundArray<u8>.filled(2 * people, 5)
  purchase = holdings.start_group()
  holdings.add(money(0), -9, group: purchase)
  holdings.add(goods(0), 4, group: purchase)
  Console.print("{holdings.close().outcomes}")  // [refused, withdrawn]
  Console.print("{holdings.cells}")  // [some(5), some(5), some(5), some(5)]
}
```

### A `plus` of your own
It's first asked about all of the amounts. If it refuses, and they have different priorities, it's asked again for each priority. So keep any limit in the item, since a limit on one call's amounts isn't a limit on the round's.

### Floats
Floats are added exactly, and rounded once each time that they're served. The item becomes the float of its type that's nearest to the exact total of it and the amounts that are served together, and a tie goes to the even one. Those amounts are refused if they and the item are finite and that result isn't, if they and the item include both infinities, or if one of them is a NaN.

### Equal values that can be told apart
Values that are `==` count as one. 0.0 and -0.0 are such values, and so are two Sets that were filled in different orders. Writing one over the other isn't a change, and the package may keep either, or pass them on in either order. If your key, combining function and `plus` treat them alike, any order of proposing gives the same outcomes, the same changed positions, and cells that differ at most by such values.

**A function that tells them apart can show the order.** For example, combining 0.0 and -0.0 by `atan2` gives π or 0. To avoid that, use a key that tells them apart too, as in `close_combining_by(x => (x, x.bits()), f)`, or `set => set.keys()` for Sets. `close` and `plus` have no key, so if it matters there, make such values the same before you propose them.

### Programs that mustn't panic
Calls other than closing can panic. For example, they check positions, and the round of a ticket or a group, at run time. So `stet add` warns of unproved guards and loops, and a program that says `must not panic` can't use the package. One that says `must only panic explicitly` can, and only has to show that its positions are inside the array (test/careful/).

## Speed
A round takes time and memory for its proposals, and not for the size of the array. Closing copies and compares each item that a proposal names, and keeping a large one in a `Frozen` saves the copy.

| Round | Time |
|-|-:|
| A million proposals | 0.1 s |
| A million moves to random cells | 0.3 s |
| A million float additions, four to each cell | 0.02 s |
| A million additions with different priorities, to one item that can take half of them | 0.05 s |
| A million proposals in groups of two, to random cells, in five settlings | 0.3 s |

### What a cascade costs
If each group only fails once the one before it is withdrawn, every step of that *cascade* takes a settling, so n groups can take n + 1 of them. You needn't build a chain to get one: crowded transfers, and wide things that move as groups, make their own. The size of the array still doesn't matter.

The first 13 settlings can each cost as much as the whole round would without groups, and they copy the proposals and the items that they name. **After that, a step costs about as much as the part of the round that's linked to what it withdraws.** The writes and additions to one cell are linked, and so are moves and swaps that share a cell, all along their chains. A clear, or a write to an empty cell, links those two kinds. A step that reaches more than an eighth of the round takes a whole settling.

**So a cascade whose every step reaches much of the round is slow.** That happens when many transfers are crowded into a few accounts that can't pay, with income above spending and a priority for each debit. The time then grows about as the square of the number of transfers. Spread them over more accounts or more rounds, or leave out the debits that an account can't cover from what it already has.

| Round | Time |
|-|-:|
| A cascade of 20,000 transfers | 0.01 s |
| A cascade of 2,000 transfers, beside a million lone additions | 0.3 s |
| A falling wall of 1,000 by 1,000 cells, whose bricks are groups of two moves | 1 s |
| 100,000 random transfers among 100 empty accounts, with no priorities | 0.01 s |
| The same, with income above spending | **7 s** |
| 250,000 of those | **55 s** |
