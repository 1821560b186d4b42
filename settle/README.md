# A way through the code
The files in this folder run. Those in its three subfolders never do.

| Where | What's there | Read it to |
|-|-|-|
| here | The code, with each function's claims and proof steps | change what the package does |
| rules/ | What closing a round has to do | trust the claims |
| laws/ | What follows from the rules for a user | trust the claims |
| proofs/ | Lemmas, and terms that only proofs use | mend a proof |

To see a file without its claims and steps, run `stet doc settle/moves.stet --code`.

## What runs, in order
../rounds.stet has the public calls. Each proposal goes to open_round.stet, which keeps it in the lists of proposals.stet. sites.stet numbers the cells that they name, so that closing never visits the others. Closing then goes like this:

1. open_round.stet copies out those cells.
2. groups.stet settles the round, withdraws the groups that failed, and repeats that until none fails.
3. stages.stet makes each of those settlings, and gives each proposal one of the outcomes in outcomes.stet:
   1. writes.stet settles the writes to items. merging.stet makes one value of those that tie.
   2. moves.stet decides which moves go ahead. contest.stet picks each winner, and chains.stet finds the loops and the blocked chains.
   3. writes.stet settles the writes to empty cells that no move has beaten.
   4. additions.stet serves the additions. adder.stet passes their amounts to a `plus`, and adds.stet and floats.stet have the `plus` of each number.
   5. chains.stet carries the items to their targets.
4. In a long cascade, cascade.stet takes over between settlings. links.stet finds the proposals that a withdrawal can affect, and parts.stet has stages.stet settle just those.
5. open_round.stet puts the cells back, and lists the ones that changed. If some item has a NaN in it, aims.stet says which cells were acted on.

sites.stet and links.stet both keep their numbers in the set of ordered_set.stet.

## What to read to trust the claims
1. Read the claims in ../rounds.stet, and the spec functions at its end. They see the open round through the spec functions at the end of open_round.stet, and the one-line ones that those call.
2. Read all of rules/. Start with round.stet, which puts together writing.stet, traffic.stet and serving.stet for one settling. withdrawals.stet then has the settlings of a round with groups.
3. Read the `require` and `claim` lines of each `pub` lemma in laws/, with the spec functions that they name, and the claims in ../proved.stet. That the numbering of cells doesn't matter to moves is `traffic_agrees`, in proofs/renumbering.stet.

The rules don't share any logic with the code that they check, and must stay that way. They do take as given what an item's `plus` and the merging of tied writes answer, so read adder.stet, adds.stet, floats.stet and merging.stet too. ../README.md says what the claims come to, and what's only tested.

## The tests
../tests/ has a file for each subject. What they share is in ../tests/helpers/:

| File | What it does |
|-|-|
| model.tests | Settles a round slowly and plainly, with none of the package's code. |
| drawing.tests | Draws random rounds. |
| playing.tests | Plays a round on a real array. |
| examples.tests | Checks a round that's written out by hand, in every order. |
| rows.tests | Writes an array as a row of letters. |

../test/ has the scripts, which `stet test --scripts` runs.
