# Mystery Group Examiner

A TCP tutor for group theory. It hides a small group behind shuffled names, answers a limited number of multiplication questions, and then grades the claims that you defend with those answers. At the end it reveals the whole table.

## Running it

    stet build
    tmp/main --listen 127.0.0.1:9000 --seed 28

Connect with any line-based client, such as `nc 127.0.0.1 9000`. Each connection is one exam. With `--seed`, every student gets the same table. Leave it out to give each a fresh one.

The server outlives its terminal. Closing that, or sending SIGHUP, changes nothing. To stop the server, press Ctrl-C, or send it SIGTERM or SIGINT from any terminal, as with `kill PID`, where `pgrep -f tmp/main` gives the PID. Each student who has begun an exam is then sent their table and mark.

`--seed` is meant for practice and demonstrations, and not for marks that count, since a student can reveal the table on one connection and use it on another.

Even without a seed, a mark may not show what a student understands:
- The greeting gives the group's size, so a student can connect again until the group is small.
- False and unproved claims cost nothing, and nor do extra citations. So a student can send every possible claim with every citation, and earn all that their answers could prove.
- Nothing is recorded. You won't see the attempts, the claims or the mark unless you watch the exam.

There's no limit on an exam's length, or on the connections from a local address, since a class may share one. So one client on the local network can take every seat.

Here is an exam with that seed. The student types what follows each `>`.

```
  Mystery Group Examiner
  I have hidden a group of 6 elements behind shuffled names.
  Type help for the commands.
ready: 8 questions about a b c d f g
> groups
  C6: abelian, orders 1 2 3 3 6 6
  D3: nonabelian, orders 1 2 2 2 3 3
ok: those are the groups of 6 elements
> ask b b
answer: [1] b*b = f (7 questions left)
> ask f a
answer: [2] f*a = a (6 questions left)
> claim
ok: in claim mode, make your claims, or type help
> identity f by 2
proved: f is the identity (1 credit)
> order b 2 by 1
unproved: b has order 2, but your citations don't show which element is the identity (rule 1)
> order b 2 by 1 2
proved: b has order 2 (1 credit)
> group D3 by 1 2
unproved: the group is D3, but your citations don't show that it isn't C6 (rule 9)
> subgroup a f by 2
  a*a = d, and d isn't in the set.
false: it isn't true that {a, f} is a subgroup
> status
  [1] b*b = f
  [2] f*a = a
  You proved that f is the identity.
  You proved that b has order 2.
  You have 2 of 15 credits.
ok: 0 questions left
> reveal
  It was the dihedral group D3, the symmetries of a regular 3-gon.
  Row x, column y holds x*y.
  * | a b c d f g
  --+------------
  a | d g b f a c
  b | c f a g b d
  c | g d f b c a
  d | f c g a d b
  f | a b c d f g
  g | b a d c g f
  You proved that f is the identity.
  You proved that b has order 2.
  Your answers could have proved 3 more claims, such as: {b, f} is a subgroup.
bye: you earned 2 of 15 credits
```

## The protocol

The hidden group is one of the 18 that have 4, 6, 8, 9, 10 or 12 elements. You get two more questions than it has elements, except that a group of 8 gets 11. Whichever group is hidden, some choice of that many questions earns full marks.

| Command | What it does |
|-|-|
| `ask X Y` | Asks for the product X*Y. The answer has a number to cite it by. |
| `claim` | Gives up your remaining questions and begins claim mode, as your last question does too. |
| `identity X by 1 2 ...` | Claims that X is the identity, citing those answers. |
| `order X N by 1 2 ...` | Claims that X has order N. |
| `subgroup X Y ... by 1 2 ...` | Claims that these elements form a subgroup. |
| `abelian by 1 2 ...` | Claims that the group is abelian. |
| `nonabelian by 1 2 ...` | Claims that it isn't. |
| `group NAME by 1 2 ...` | Claims that it's this one of the groups that `groups` lists. |
| `status` | Lists your answers by number, the claims that earned a credit, your mark and the questions left. It's free, and works in both modes. |
| `groups` | Lists the groups that can be hidden at this size, whether each is abelian, and the orders of its elements. It's free, and works in both modes. |
| `rules` | Prints [the checking rules](src/rules.txt). |
| `help` | Lists the commands. |
| `reveal` or `quit` | Shows the table and your credits out of full marks, and closes the connection. |

A claim is `proved` if the cited answers establish it under the rules, `unproved` if it's true but they don't, and otherwise `false`, with a counterexample.

In a group's name, spaces round an `x` are optional, factors may come in any order, `S3` means D3, and `V4` means C2 x C2. All spellings are one claim. Any other name, or one of another size, gets an error and isn't graded. You prove a name by ruling out every other listed group, and that's the only rule that may rely on the size and the list.

| A false claim | What you're shown |
|-|-|
| `abelian` | The alphabetically first pair that doesn't commute. |
| `nonabelian` | Products that would prove `abelian`, at most twice as many as the group has elements, and why they're enough. |
| `group G` | The identity, and the powers of one more element of some order than G has. It's the smallest order of which the hidden group has more. |

Full marks is the number of different true claims: one for the identity, one for each element's order, one for each subgroup, one for abelian or nonabelian, and one for the name. It doesn't depend on your questions, and runs from 10 for C4 to 31 for D6. Every exam ends with a line like `bye: you earned 2 of 15 credits`. Full marks would give the group away, so until claim mode `status` says only `You have 0 credits.`

The ending counts the claims that your answers could have proved and you didn't. Its example is the group's name if you missed that, and otherwise abelian or nonabelian if you missed that.

Once you've sent a whole line, an exam that ends in one of these ways gets the reply that `reveal` would have got, with an indented line in front of it. The connection then closes.

| What ends it | The line in front |
|-|-|
| A shutdown, as by SIGTERM | `The server is shutting down.` |
| 30 minutes of silence | `You were silent for too long.` |
| The end of your input, as from a piped file | `Your input ended.` |

You may pause in your reading, as in a pager, for up to 30 minutes. If your replies are held up for longer than that, the connection may be closed without the table. With a large backlog, the server only sees that you're reading when your machine takes more of it, which it does in steps of up to a few hundred KB.

End each command with a newline. A last line without one is never run, since it may have been cut short, and an `error:` says so before the exam ends. In a claim, name each element by its letter, and not as a product.

Each reply ends with its only unindented line, which begins with `ready:`, `answer:`, `ok:`, `proved:`, `unproved:`, `false:`, `error:` or `bye:`.

## What's proved, and what isn't

### Proved

Questions:
- An exam's table never changes. Every answer agrees with it, and it's the table that is handed over at the end.
- The number of questions that you get depends only on the group's size.
- A question about the group's elements is answered whenever you have one left. A new one costs exactly one, and a repeat costs nothing. You never get more answers than the limit, or any in claim mode.
- Only `ask` and `claim` use up questions, and no answer or credit is ever taken back.

Claims:
- A claim is accepted exactly when the published rules lead to it from the answers that you cite, so a good proof is always paid. It earns a credit the first time, and never again. Nothing else earns one.
- A lucky guess is never accepted. A group's name is accepted only if no other listed group, however its elements are named, agrees with the answers that you cite. Any other claim is accepted only if it's true in every group of this size that agrees with them.
- A claim is rejected as false exactly when it is false. A name is true if the table is that group's with its elements renamed, which holds for just one listed group.
- The products in a counterexample come from the table, and the claim is false in any group that has them. For `nonabelian` that's any group of this size, and the products would prove `abelian` under the rules.

Status and full marks:
- `status` leaves your exam exactly as it was, so it changes no other command's reply. Like any line, though, it begins an exam if it comes first, and breaks a silence.
- It lists exactly the answers that you can cite, under the numbers that you cite them by, and exactly the claims that earned a credit, in the order earned.
- Full marks counts each true claim once, and nothing else. Your credits never exceed it, and equal it exactly when you've proved every true claim.

The secret:
- Until a claim of yours is graded or the exam ends, whatever ends it, replies tell you only the group's size and the products that you ask for. Two tables that agree on those give the same greeting and the same replies, errors included. The one exception is that in claim mode, `status` also tells you full marks.
- Without `--seed`, each exam's draw is given 64 random bits of its own. That it uses them all is only tested.

The connection:
- It holds one exam, and only your own lines act on it. A line without its newline is never run.
- Working out the reply to a line always finishes and never panics, whatever the line is. The same goes for the table and the total.

The ending:
- The table is shown only after you've sent a whole line, and then only on `reveal` or `quit`, or when the server detects a shutdown, your silence or the end of your input.
- Each of those gets a last reply, unless a send has failed. It's made from the table that your answers came from, and just the credits that you earned.
- There's only one such reply. No other follows it, and no line is run after it.

### Where the proofs stop
- They begin with a command as it was read, and end with the answer, verdict, table or mark that's put into words. Reading, wording and sending are only tested. So it's only tested that every command that you send is run, and that its reply goes out whole and just once.
- "The published rules" means [src/rules.stet](src/rules.stet), which restates [the text that students see](src/rules.txt). Only a reader can check that the two say the same thing.
- "A listed group" means one of the tables that [src/collection.stet](src/collection.stet) generates. That they're all the groups of their sizes, under the right names, is only tested. That an exam's table is one of them, renamed, rests on the standard library's claim that a shuffle only reorders.
- The proof of secrecy is about what replies say. It doesn't cover how long they take, or the fixed one-line goodbye of a connection whose exam hasn't begun. A verdict does give away more of the table, and full marks usually gives away the group, which is why there's no way back from claim mode.
- Detecting an ending is only tested: that you aren't cut off early, as before 30 minutes of silence, and that a real ending is noticed in time for the table to reach you.
- A fresh table needn't be a new one. There are only 16 tables of size 4, so those come round often.
- A connection can still be stopped by its limits on memory and processor time. Those are only tested to be enough.

### Checked at run time
That what's hidden is a group: each generated table is checked against the axioms before its exam starts, and one that failed would never be used.

### Only tested
- Reading commands and wording replies. That includes the spellings of a name, which gap an `unproved` reply names, the count and example of claims that you missed, and that the printed products, numbers and marks are the proved ones. Whole exams are run over the wire, compared with a plain model, and audited against the table that they reveal.
- Which pair, order and elements a counterexample picks, and that one against `nonabelian` has at most twice as many products as there are elements.
- That src/rules.stet has no slip in it: the checker is also compared with a separate, plain model of all nine rules.
- That the collection is complete and rightly named, and that the ending's `It was ...` names the right group.
- That full marks is within reach. A test earns it in one table of each group, with questions that were chosen knowing that table.
- That a draw can give every group, and seldom repeats a table of size 12. Nothing checks that the draw is exactly even, and its generator isn't a cryptographic one.
- Blank and overlong lines, HTTP requests, and 300 students at once.
- The line in front of an ending, and the error for a last line without its newline. Drawn exams are interrupted at any byte, and compared with what `reveal` gets.
- That a shutdown takes at most 4 seconds, with students who read slowly or not at all, and that a class of 300 all get their tables.
- That a pause of under 30 minutes in reading loses nothing. [slow/pauses.stet](slow/pauses.stet) also tries it in real time.
- That SIGHUP and a closed terminal change nothing, even during a shutdown.
- That a full server turns newcomers away, and that one client's flood of commands doesn't end other students' exams.

Which silent student gives way to a newcomer at a full server is left to the standard listener, and isn't tested here.
