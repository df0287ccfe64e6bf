# Reviews

## 2027-01-08, of 5124504

No bug found.

### What I tried
All of it was on the built server, over real sockets.
- 600 random exams, with all 18 groups and 19,471 graded claims, against a separate model of src/rules.txt. The answers, verdicts, `status`, missed claims and marks all agreed, and each counterexample's products were in the revealed table.
- Odd lines, first and later: 1,024 and 1,025 bytes, 3 MB, CR, NUL, bad UTF-8, misplaced brackets, huge orders and citations, the server's own replies, and HTTP requests with URLs of up to 1.5 MB. Also about 10,000 full-length lines, sent without waiting for replies.
- The end of the input, SIGTERM, SIGINT and a real 30 minutes of silence: each before the first line, between lines, in mid-line and in an overlong line. Also students who go on typing through a shutdown, and 1 MB of input after `quit`.
- Floods at a server that was out of seats, for want of memory or of descriptors. No exam that had begun was ended. A shutdown with all 14,936 seats taken gave everyone their ending in 1.3 s.
- 5,400 draws without a seed. The groups came about evenly, and no table of size 12 came twice.

### For the owner to decide
1. **Nobody can get full marks in C2 x C2 x C2** (`--seed 33`, and one exam in 18). Knowing the table, I found questions that earn full marks in each of the other 17 groups. Here the best that a search found was 20 of 27. And 27 is impossible: the whole group as a subgroup needs every product to follow from the answers, which takes 11 (one for each element, and 3 for the rank of its Schur multiplier), and a student gets 10. With 11, my model reached 27. The ticket does ask for 27. Should groups of 8 get another question?
2. **Trying every claim pays as well as understanding,** since wrong claims and extra citations are free. With `--seed 37`, ask `x a` for each element x, and send `claim` and then all 109 claims (orders up to 6), each `by 1 2 3 4 5 6`. That ends with `bye: you earned 13 of 13 credits`. It follows NOTES.md, but matters if marks count.
3. **SIGHUP loses every exam.** A teacher who closes the server's terminal sends it, and students then get no table, mark or `bye:`. Should it count as a shutdown?
4. **A student who is still reading the greeting can lose their seat.** At a full server, one who had sent nothing for 6 s got `bye: the server is full` when a newcomer arrived. NOTES.md allows it.
5. **One local client can slow the whole class,** as well as take its seats. With 6,000 connections that each sent 1,000 lines of `status`, another student waited over 4 s for a reply. With 14,000, three shutdowns took 3.8 to 4.1 s, against the 4 s that's promised, though all 30 other students got their tables.
6. **`status` leaves out full marks before claim mode,** though its ticket makes no exception. That's the open question in NOTES.md. Showing it would give away 16 of the 18 groups.

### What's called proved
In a scratch copy, every claim was still proved with all of these slips in place: commands that aren't run, replies that are dropped or sent twice, an exam that's ended for silence when there was none, a draw that uses one bit of its seed, the wrong group after `It was`, and the wrong full marks in the last line. README.md already owned up to some of those gaps. It overstated what's proved about sending the ending and about detecting one. I found nothing overstated about grading, counting full marks or secrecy.

## 2027-01-08, of 9d7384e

No bug found. The code is the same as in the review above, so I looked where that one didn't.

### What I tried
All of it was on the built server, over real sockets.
- What counterexamples say, beyond their products. In one table of each of the 18 groups, I claimed every identity, subset, order up to 25 and name of that size, and both abelian and nonabelian. That's 29,270 claims. The reasoning printed for each of the 28,903 false ones held in the revealed table, with the pair, order and elements that the tickets ask for.
- A teacher's slips: bad options, seeds at and past both limits, a second copy on the port, and a restart straight after a shutdown. Also SIGINT twice with 300 students, SIGTERM to a suspended server, SIGQUIT, and a log that's closed or on a full disk. No student lost their ending. With SIGHUP ignored, as under `nohup`, an exam survives it, which gets round point 3 above.
- What terminals and editors send: telnet's negotiation and urgent data, a byte order mark, UTF-16, arrow keys and backspaces. Each cost at most one error. And 100 sessions, with lines around the length limit, got the same replies whether sent whole, in pieces or a byte at a time.
- What breaks a silence, over a real 31 minutes. `status`, a blank, bad or overlong line, or half a line at minute 20 each kept the exam open. So did the lines that 300 students sent to a server that was suspended across minute 30.
- Exams begun by just a blank or overlong line, or left in mid-line, while 600 newcomers tried a server with 32 seats. All kept their seats.
- Long use, with `STET_MEMORY=16M`: 3 million finished exams, 3 million reset connections, and one exam of 3 million lines. Memory leveled off under 7 MB, every newcomer got a seat, and the students who sat through it kept their exams.
- Timing, which README.md leaves out of secrecy. Over about 8,600 exams of size 12, the five groups' median times for the greeting, `status` and a refused claim were within about 0.5 µs. One group's times spread over more than 10 µs.

### For the owner to decide
1. **A student can shop for an easy group.** The greeting gives the size, and connecting again is free. Of 30,000 connections without a seed, 3,284 got a group of 4, where full marks is far easier than in D6. Nothing is saved, so a teacher sees neither the attempts nor the mark. It matters if marks count.
2. **A very slow reader with a large backlog loses the exam.** With `--seed 6`, I sent `rules` 300 times, closed the sending side, and read a steady 1 KB a second. The connection was reset after 153 KB of 483 KB, with no table or mark. A 75 s pause, as in a pager, did the same. Reading 4 KB a second, or pausing for 55 s, got everything, and so did a 386 KB backlog at every pace that I tried. It's the listener's 60 s limit on writing, so I don't count it as a bug, but rule 11 in NOTES.md says "so long as I'm still reading", and only a shutdown is noted as an exception.
3. **A sound proof by cancellation earns nothing.** With `--seed 28`, `ask a b` and `ask b d` both give g. If a and b commuted, then `b*a = b*d`, so a would be d. Yet `nonabelian by 1 2` is `unproved`. That follows the published rules, since rule 1, though it's called Cancellation, only finds the identity.
4. **A blocked log slows a shutdown.** With standard error going to a full pipe, one took 5.6 s, against the 4 s that's promised. All 30 students got their tables.
5. **Brackets among citations needn't match.** `identity f by ]2[` is graded as `identity f by 2`, though NOTES.md allows them only "round" citations. I saw no harm in it.
