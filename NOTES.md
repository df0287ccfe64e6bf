# Notes

## Rules that must always hold
1. What's hidden really is a group. Every answer that I get agrees with its one table, which is fixed at the start.
2. Unless the server has a `--seed`, my table is drawn afresh, so one that I've seen doesn't give away the next.
3. I get all the questions that I was promised, and no more. Their number depends only on the group's size.
4. Until claim mode, I learn only the group's size and the products that I ask for, unless the exam ends, whatever ends it.
5. I get proof credit if, and only if, the answers that I cite establish my claim under the published rules. A lucky guess earns nothing: a name has to be that of the only listed group that agrees with those answers, however its elements are named, and any other claim has to be true of every group of this size that agrees with them.
6. My claim is called false exactly when it is false, and then I'm shown products from the table that are enough by themselves to refute it.
7. No claim earns credit twice. My credits never exceed full marks, and equal it only when I've proved every true claim.
8. Whichever group is hidden, some choice of questions within my limit earns full marks.
9. `status` lists exactly the answers that I can cite, under the numbers that I cite them by, and exactly the claims that earned me a credit. Every other reply in my exam is what it would have been without it.
10. A line that's refused, or that lacks its newline, never spends a question or earns a credit.
11. Once I've begun my exam, none of these ends it: a line that's refused, anything that another client sends, closing the server's terminal, or a pause of under 30 minutes in my reading.
12. Once I've begun my exam, and so long as I'm still reading, `reveal`, `quit`, a shutdown, my silence or the end of my input shows me the table that my answers came from and my true total, just once.
13. Once the table has been shown, no line of mine is run, and nothing earns credit.

## Other rules

### Lines
- Elements are named by letters, leaving out e, i, l and o.
- Case doesn't matter, commas count as spaces, and a claim may begin with the word `claim`.
- A question may be written `ask a*b`, and `{ }` or `[ ]` may go round a subgroup's whole list of members, or round citations. After `by` they may be nested, but each has to be closed by its own kind, the innermost first. Anywhere else those marks get an error.
- `V4` may be a factor, so `V4 x C2` names C2 x C2 x C2. No other isomorphism is applied to a name, so `S3 x C2` doesn't name D6. A factor can't have a space in it.
- A blank line gets no reply. A bad line, or one of more than 1,024 bytes, gets an error.
- A line without its newline gets an error only at the end of the input, just before the ending. A shutdown or a silence drops it without one. So does the end of the input if it's blank, however long it is.

### Questions and claims
- A repeated question gets its earlier number, as long as any questions are left.
- Only answers can be cited, and not earlier claims or the products in a counterexample. Citing an answer that wasn't given is an error, and the claim isn't graded.
- The trivial subgroup and the whole group count as subgroups, and need evidence like any other. A member that's listed twice counts once.
- Before claim mode, a name that's listed at no size is told to try `groups`, and one that's listed at any size is told to type `claim` first.
- `status` lists credits in the order earned.
- The ending's example of a missed claim is the group's name if that was missed, and otherwise abelian or nonabelian if that was.

### Counterexamples
- A false `abelian` is shown the alphabetically first pair that doesn't commute.
- A false `nonabelian` is shown that some elements commute with each other, and how each of the rest is made from them. Those products would prove `abelian`, and are at most twice as many as the group has elements.
- A false `group G` is shown the identity, and the powers of one more element of some order than G has. It's the smallest order of which the hidden group has more.

### Connections
- An exam begins with the first whole line, even `status`, a blank line or an overlong one. Until then, 30 minutes of silence or a shutdown gets only a one-line `bye:`, without the table, and the end of the input gets nothing.
- A connection whose first line is an HTTP request is closed, since a web page could have sent it.
- Any line breaks a silence, even `status` or a blank one. A silence is timed from when the server has answered every line, even if the student has yet to read those replies.
- A shutdown answers a student's waiting lines for up to a second, and drops the rest so that the table can be sent.
- A broken connection ends the exam without the table, and it can't be resumed.
- A finished exam keeps its seat until its ending has all reached the student's machine, or has been held up for 30 minutes. What the student sends meanwhile is dropped.
- The server seats one student for each 512 KB of its memory, if it has the file descriptors. When it's full, a newcomer may take the place of a student who hasn't sent a whole line yet, and is otherwise told that it's full.
