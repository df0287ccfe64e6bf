# Mystery Group Examiner

A TCP tutor for group theory. It hides a small group behind shuffled names, answers a limited number of multiplication questions, and then grades the claims that you defend with those answers. At the end it reveals the whole table.

## Running it

    stet build
    tmp/main --listen 127.0.0.1:9000 --seed 28

Connect with any line-based client, such as `nc 127.0.0.1 9000`. Each connection is one exam. With `--seed`, every student gets the same table. Leave it out to give each a fresh one.

Here is an exam with that seed. The student types what follows each `>`.

```
  Mystery Group Examiner
  I have hidden a group of 6 elements behind shuffled names.
  Type help for the commands.
ready: 8 questions about a b c d f g
> ask b b
answer: [1] b*b = f (7 questions left)
> ask f a
answer: [2] f*a = a (6 questions left)
> claim
ok: in claim mode, name an identity, an order or a subgroup
> identity f by 2
proved: f is the identity (1 credit)
> order b 2 by 1
unproved: b has order 2, but your citations don't show which element is the identity (rule 1)
> order b 2 by 1 2
proved: b has order 2 (1 credit)
> subgroup a f by 2
  a*a = d, and d isn't in the set.
false: it isn't true that {a, f} is a subgroup
> reveal
  It was the dihedral group D3, the symmetries of a regular 3-gon.
  Row x, column y holds x*y.
  * | a b c d f g
  --+------------
  a | d g b f a c
  b | c f a g b d
  c | g d f b c a
  d | f c g a d b
  f | a b c d f g
  g | b a d c g f
  You proved that f is the identity.
  You proved that b has order 2.
  Your answers could have proved 3 more claims, such as: {b, f} is a subgroup.
bye: you earned 2 credits
```

## The protocol

The hidden group is one of the 18 that have 4, 6, 8, 9, 10 or 12 elements. You get two more questions than it has elements.

| Command | What it does |
|-|-|
| `ask X Y` | Asks for the product X*Y. The answer has a number to cite it by. |
| `claim` | Gives up your remaining questions and begins claim mode, as your last question does too. |
| `identity X by 1 2 ...` | Claims that X is the identity, citing those answers. |
| `order X N by 1 2 ...` | Claims that X has order N. |
| `subgroup X Y ... by 1 2 ...` | Claims that these elements form a subgroup. |
| `rules` | Prints [the checking rules](src/rules.txt). |
| `help` | Lists the commands. |
| `reveal` or `quit` | Shows the table and your credits, and closes the connection. |

A claim is `proved` if the cited answers establish it under the rules, `unproved` if it's true but they don't, and otherwise `false`, with a counterexample.

Each reply ends with its only unindented line, which begins with `ready:`, `answer:`, `ok:`, `proved:`, `unproved:`, `false:`, `error:` or `bye:`.

## What's proved, and what isn't

Proved, of the exam's logic:
- An exam's table never changes. Every answer agrees with it, and it's the table that is handed over at the end.
- A question about the group's elements is answered whenever you have one left, and costs at most one. You never get more answers than the limit, or any in claim mode.
- A claim earns credit only if it's true in every group of that size that agrees with the answers you cited. No claim earns credit twice.
- A claim is rejected as false exactly when it is false. Its counterexample comes from the table and contradicts the claim.

Checked at run time: each table is checked against the group axioms before its exam starts.

Only tested:
- That the checker accepts just what the published rules allow. Rules 1, 2, 3 and 5 are compared with plain models, and all six have examples.
- That the collection is complete and rightly named, and that shuffling changes only the names.
- Reading commands and wording replies, including the printed counterexamples and table, and the count of claims that you missed.
- Timeouts, shutdown, and 300 students at once.
