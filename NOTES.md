# Notes

## Rules that must always hold
1. What's hidden really is a group. Every answer that I get agrees with its one table, which is fixed at the start.
2. Unless the server has a `--seed`, my table is drawn afresh, so one that I've seen doesn't give away the next.
3. I get all the questions that I was promised, and no more. Their number depends only on the group's size.
4. Until claim mode, I learn only the group's size and the products that I ask for, unless the exam ends, whatever ends it.
5. I get proof credit if, and only if, the answers that I cite establish my claim under the published rules. A lucky guess earns nothing: a name has to be that of the only listed group that agrees with those answers, however its elements are named, and any other claim has to be true of every group of this size that agrees with them.
6. My claim is called false exactly when it is false, and then I'm shown products from the table that are enough by themselves to refute it.
7. No claim earns credit twice. My credits never exceed full marks, and equal it only when I've proved every true claim.
8. Whichever group is hidden, some choice of questions within my limit earns full marks.
9. `status` lists exactly the answers that I can cite, under the numbers that I cite them by, and exactly the claims that earned me a credit. Every other reply in my exam is what it would have been without it.
10. A line that's refused, or that lacks its newline, never spends a question or earns a credit.
11. Once I've begun my exam, none of these ends it: a line that's refused, anything that another client sends, closing the server's terminal, or a pause of under 30 minutes in my reading.
12. Once I've begun my exam, and so long as I'm still reading, `reveal`, `quit`, a shutdown, my silence or the end of my input shows me the table that my answers came from and my true total, just once.
13. Once the table has been shown, no line of mine is run, and nothing earns credit.

## Other rules
- An exam lasts for one connection, and can't be resumed. Nothing is saved.
- A repeated question costs nothing and gets its earlier number, as long as any questions are left.
- Each different claim that's proved earns one credit. A false or unproved claim costs nothing, and may be tried again.
- Extra citations do no harm. Citing an answer that wasn't given is an error, and the claim isn't graded.
- Earlier claims and the products in a counterexample can't be cited.
- The trivial subgroup and the whole group count as subgroups, and need evidence like any other. A member that's listed twice counts once.
- Elements are named by letters, leaving out e, i, l and o.
- Case doesn't matter, commas count as spaces, and a claim may begin with the word `claim`.
- A question may be written `ask a*b`, and `{ }` or `[ ]` may go round a subgroup's whole list of members, or round citations. After `by` they may be nested, but each has to be closed by its own kind, the innermost first. Anywhere else those marks get an error, so a claim can't name an element as a product.
- `V4` may be a factor, so `V4 x C2` names C2 x C2 x C2. No other isomorphism is applied to a name, so `S3 x C2` doesn't name D6. A factor can't have a space in it.
- Before claim mode, a name that's listed at no size is told to try `groups`, and one that's listed at any size is told to type `claim` first.
- A false `nonabelian` shows that some elements commute with each other, and how each of the rest is made from them.
- A blank line gets no reply. A bad line, or one of more than 1,024 bytes, gets an error, and the exam goes on.
- A connection whose first line is an HTTP request is closed, since a web page could have sent it.
- An exam begins with the first whole line, even a blank or overlong one. Until then, 30 minutes of silence or a shutdown gets only a one-line `bye:`, without the table, and the end of the input gets nothing.
- Like any other line, `status` begins an exam if it comes first, and breaks a silence.
- Only the end of the input reports a line without its newline. A shutdown or a silence drops it without an error. So does the end of the input if it's blank, however long it is.
- A shutdown answers a student's waiting lines for up to a second, and drops the rest so that the table can be sent. It takes at most 4 seconds, so a student who has left a great many replies unread may miss the table.
- A silence is timed from when the server has answered every line, even if the student has yet to read those replies.
- A finished exam keeps its seat until its ending has all reached the student's machine, or has been held up for 30 minutes. What the student sends meanwhile is dropped.
- A broken connection ends the exam without the table.
- The server seats one student for each 512 KB of its memory, if it has the file descriptors. When it's full, a newcomer may take the place of a student who hasn't sent a whole line yet, and is otherwise told that it's full.
