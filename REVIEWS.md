# Reviews

## 2027-01-08, of 5124504

No bug found.

### What I tried
All of it was on the built server, over real sockets.
- 600 random exams, with all 18 groups and 19,471 graded claims, against a separate model of src/rules.txt. The answers, verdicts, `status`, missed claims and marks all agreed, and each counterexample's products were in the revealed table.
- Odd lines, first and later: 1,024 and 1,025 bytes, 3 MB, CR, NUL, bad UTF-8, misplaced brackets, huge orders and citations, the server's own replies, and HTTP requests with URLs of up to 1.5 MB. Also about 10,000 full-length lines, sent without waiting for replies.
- The end of the input, SIGTERM, SIGINT and a real 30 minutes of silence: each before the first line, between lines, in mid-line and in an overlong line. Also students who go on typing through a shutdown, and 1 MB of input after `quit`.
- Floods at a server that was out of seats, for want of memory or of descriptors. No exam that had begun was ended. A shutdown with all 14,936 seats taken gave everyone their ending in 1.3 s.
- 5,400 draws without a seed. The groups came about evenly, and no table of size 12 came twice.

### For the owner to decide
1. **Nobody can get full marks in C2 x C2 x C2** (`--seed 33`, and one exam in 18). Knowing the table, I found questions that earn full marks in each of the other 17 groups. Here the best that a search found was 20 of 27. And 27 is impossible: the whole group as a subgroup needs every product to follow from the answers, which takes 11 (one for each element, and 3 for the rank of its Schur multiplier), and a student gets 10. With 11, my model reached 27. The ticket does ask for 27. Should groups of 8 get another question?
2. **Trying every claim pays as well as understanding,** since wrong claims and extra citations are free. With `--seed 37`, ask `x a` for each element x, and send `claim` and then all 109 claims (orders up to 6), each `by 1 2 3 4 5 6`. That ends with `bye: you earned 13 of 13 credits`. It follows NOTES.md, but matters if marks count.
3. **SIGHUP loses every exam.** A teacher who closes the server's terminal sends it, and students then get no table, mark or `bye:`. Should it count as a shutdown?
4. **A student who is still reading the greeting can lose their seat.** At a full server, one who had sent nothing for 6 s got `bye: the server is full` when a newcomer arrived. NOTES.md allows it.
5. **One local client can slow the whole class,** as well as take its seats. With 6,000 connections that each sent 1,000 lines of `status`, another student waited over 4 s for a reply. With 14,000, three shutdowns took 3.8 to 4.1 s, against the 4 s that's promised, though all 30 other students got their tables.
6. **`status` leaves out full marks before claim mode,** though its ticket makes no exception. That's the open question in NOTES.md. Showing it would give away 16 of the 18 groups.

### What's called proved
In a scratch copy, every claim was still proved with all of these slips in place: commands that aren't run, replies that are dropped or sent twice, an exam that's ended for silence when there was none, a draw that uses one bit of its seed, the wrong group after `It was`, and the wrong full marks in the last line. README.md already owned up to some of those gaps. It overstated what's proved about sending the ending and about detecting one. I found nothing overstated about grading, counting full marks or secrecy.
