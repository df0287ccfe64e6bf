# Mystery Group Examiner

This is a TCP tutor for students of group theory. It hides a small group behind shuffled names, answers a limited number of multiplication questions, and then grades the claims that you defend with those answers. At the end it reveals the whole table.

After [your first exam](#your-first-exam), this page has a part [for students](#for-students), a part [for teachers](#for-teachers), and an account of [what's proved and what's only tested](#whats-proved-and-whats-only-tested).

## Your first exam

Build the server and start it:

    stet build
    tmp/main --listen 127.0.0.1:9000 --seed 28

In another terminal, connect with any line-based client, such as `nc 127.0.0.1 9000`. Each connection is one exam. Type what follows each `>`, and you'll get these replies:

```
  Mystery Group Examiner
  I have hidden a group of 6 elements behind shuffled names.
  Type help for the commands.
ready: 8 questions about a b c d f g
> groups
  C6: abelian, orders 1 2 3 3 6 6
  D3: nonabelian, orders 1 2 2 2 3 3
ok: those are the groups of 6 elements
> ask b b
answer: [1] b*b = f (7 questions left)
> ask f a
answer: [2] f*a = a (6 questions left)
> claim
ok: in claim mode, make your claims, or type help
> identity f by 2
proved: f is the identity (1 credit)
> order b 2 by 1
unproved: b has order 2, but your citations don't show which element is the identity (rule 1)
> order b 2 by 1 2
proved: b has order 2 (1 credit)
> group D3 by 1 2
unproved: the group is D3, but your citations don't show that it isn't C6 (rule 9)
> subgroup a f by 2
  a*a = d, and d isn't in the set.
false: it isn't true that {a, f} is a subgroup
> status
  [1] b*b = f
  [2] f*a = a
  You proved that f is the identity.
  You proved that b has order 2.
  You have 2 of 15 credits.
ok: 0 questions left
> reveal
  It was the dihedral group D3, the symmetries of a regular 3-gon.
  Row x, column y holds x*y.
  * | a b c d f g
  --+------------
  a | d g b f a c
  b | c f a g b d
  c | g d f b c a
  d | f c g a d b
  f | a b c d f g
  g | b a d c g f
  You proved that f is the identity.
  You proved that b has order 2.
  Your answers could have proved 3 more claims, such as: {b, f} is a subgroup.
bye: you earned 2 of 15 credits
```

## For students

### Asking questions
The hidden group is one of the 18 that have 4, 6, 8, 9, 10 or 12 elements. You get two more questions than it has elements, except that a group of 8 gets 11.

| Command | What it does |
|-|-|
| `ask X Y` | Asks for the product X*Y. The answer has a number to cite it by. |
| `claim` | Gives up your remaining questions and begins claim mode. Your last question begins it too, and there's no way back. |
| `status` | Lists your answers, your credits and the questions left. |
| `groups` | Lists the groups of this size, with the orders of their elements. |
| `rules` | Prints [the checking rules](src/rules.txt). |
| `help` | Lists the commands. |
| `reveal` or `quit` | Shows the table and your mark, and ends the exam. |

You can use `status`, `groups`, `rules` and `help` at any time, for free.

### Making claims
In claim mode, state a claim, and cite the numbers of your answers after `by`. Name each element by its letter, and not as a product.

| Claim | What it says |
|-|-|
| `identity X by 1 2 ...` | X is the identity. |
| `order X N by 1 2 ...` | X has order N. |
| `subgroup X Y ... by 1 2 ...` | These elements form a subgroup. |
| `abelian by 1 2 ...` | The group is abelian. |
| `nonabelian by 1 2 ...` | The group isn't abelian. |
| `group NAME by 1 2 ...` | It's this one of the groups that `groups` lists. You prove that by ruling out the others. |

A claim is `proved` if the cited answers establish it under the checking rules, and `unproved` if it's true but they don't. Otherwise it's `false`, and you're shown a counterexample.

In a group's name, spaces round an `x` are optional, and factors may come in any order. `S3` means D3, and `V4` means C2 x C2. All spellings are one claim. Any other name, or one of another size, gets an error.

### Your mark
Each different claim that you prove earns one credit. Full marks is the number of true claims: one for the identity, one for each element's order, one for each subgroup, one for abelian or nonabelian, and one for the name. It runs from 10 for C4 to 31 for D6, and some choice of questions always puts it within reach. It would give the group away, so `status` leaves it out until claim mode.

The ending also counts the claims that your answers could have proved and you didn't, and gives an example.

### Other ways that an exam ends
Once you've sent a whole line, your exam also ends after 30 minutes of silence, at the end of your input, or when the server shuts down. You're told why, and then get the reply that `reveal` would have got.

You may pause in your reading, as in a pager, for up to 30 minutes. After that, the connection may be closed without the table. The server sees your reading only in steps of up to a few hundred KB, so creeping through a large backlog can count as a pause.

### Using a file or a program
End each command with a newline. A last line without one may have been cut short, so it's never run.

Each reply ends with its only unindented line, which begins with `ready:`, `answer:`, `ok:`, `proved:`, `unproved:`, `false:`, `error:` or `bye:`.

## For teachers

### Starting and stopping
`--listen HOST:PORT` says where students connect. With `--seed N`, every student gets the same table. Leave it out to give each a fresh one.

To stop the server, press Ctrl-C, or send it SIGTERM or SIGINT, as with `kill PID`, where `pgrep -f tmp/main` gives the PID. Each student who has begun an exam is then sent their table and mark. A shutdown is given 4 seconds, so a student who has left a great many replies unread may miss the table.

Closing the server's terminal, or sending it SIGHUP, doesn't stop it.

### Before you let a mark count
Use `--seed` only for practice and demonstrations, since a student can reveal the table on one connection and use it on another. Even without a seed, a mark may not show what a student understands:
- The greeting gives the group's size, so a student can connect again until the group is small. There are only 16 tables of size 4, so those come round often.
- False and unproved claims cost nothing, and nor do extra citations. So a student can send every possible claim with every citation, and earn all that their answers could prove.
- Nothing is recorded. You won't see the attempts, the claims or the mark unless you watch the exam.

### Seats
There's no limit on an exam's length, or on the connections from a local address, since a class may share one. So one client on the local network can take every seat, or slow the class down.

## What's proved, and what's only tested

`stet prove --thorough` checks the proofs, and `stet test --thorough --scripts` runs the tests.

### Proved

Questions:
- An exam's table never changes, and every answer agrees with it.
- The number of questions depends only on the group's size, and you get all of them and no more. A new question costs one, and a repeat costs nothing.
- Only your own lines act on your exam. Only `ask` and `claim` use up questions, and no answer or credit is ever taken back.

Claims and marks:
- A claim is accepted exactly when the checking rules lead to it from the answers that you cite. It earns a credit only the first time, and nothing else earns one.
- A lucky guess is never accepted. A name is accepted only if no other listed group, however its elements are named, agrees with the cited answers. Any other claim has to be true in every group of this size that agrees with them.
- A claim is called false exactly when it is false. The products in its counterexample come from the table, and the claim is false in any group that has them. For `nonabelian`, that's any group of this size.
- Your credits never exceed full marks, and equal it exactly when you've proved every true claim.
- `status` lists exactly the answers that you can cite and the claims that earned a credit. It changes no other command's reply.

The secret:
- Until a claim is graded or the exam ends, replies tell you only the group's size and the products that you ask for. The one exception is that in claim mode, `status` also tells you full marks.
- Without `--seed`, each exam's draw is given 64 random bits of its own.

Lines and endings:
- Working out the reply to a line, or the table and mark at the end, always finishes and never panics. A line without its newline is never run.
- The table is shown only after you've sent a whole line, and then only on `reveal` or `quit`, or when the server detects a shutdown, your silence or the end of your input.
- Each of those gets just one last reply, unless a send has failed. It's made from the table that your answers came from and the credits that you earned, and no line is run after it.

### Where the proofs stop
- They begin with a command as it was read, and end with the answer, verdict, table or mark that's put into words.
- They take the checking rules from [src/rules.stet](src/rules.stet). Only a reader can check that it says the same as [the text that students see](src/rules.txt).
- That what's hidden is a group is checked at run time, before each exam. That it's a listed group, renamed, rests on the standard library's claim that a shuffle only reorders.
- The proof of secrecy doesn't cover how long replies take, or the fixed goodbye of a connection whose exam hasn't begun.

### Only tested
- Commands are read correctly and are all run, and each reply is worded correctly and sent whole, just once. Whole exams are compared with a plain model, and audited against the table that they reveal.
- A reply picks the right counterexample, the right gap in a proof, and the right count and example of missed claims.
- The checker agrees with a separate, plain model of all nine rules.
- The listed groups are all the groups of their sizes, under the right names, and the ending names the right one.
- Full marks is within reach. A test earns it in one table of each group, with questions that were chosen knowing that table.
- A draw uses all its random bits, can give every group, and seldom repeats a table of size 12.
- You aren't cut off early, and a real ending is noticed in time for the table to reach you.
- A shutdown takes at most 4 seconds with students who read slowly or not at all, and a class of 300 all get their tables. A blocked log, or thousands of busy connections, can make it overrun.
- A pause of under 30 minutes in reading loses nothing, and nor does SIGHUP or a closed terminal.
- The server copes with blank and overlong lines, HTTP requests and 300 students at once, and a connection's limits on memory and processor time are enough.
- A full server turns newcomers away, and one client's flood doesn't end other students' exams.

### Not checked
Nothing checks that the draw is exactly even, and its generator isn't a cryptographic one. Which silent student gives way to a newcomer at a full server is left to the standard listener.
