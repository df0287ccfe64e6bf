# Notes

## Open questions
- SPEC.md doesn't say what the checking rules are. Ours reason from cancellation, inverses and associativity, and never from the number of elements. So a sound argument by Lagrange's theorem, or by elimination in a row of the table, earns no credit. Should it?
- SPEC.md doesn't say whether a student may go back to asking after claim mode begins. Here they can't, because verdicts and counterexamples give away more of the table.
- SPEC.md names no accounts or grade book, so an exam lasts for one connection and nothing is saved.

## Rules that must always hold
1. What's hidden really is a group.
2. Every answer that I get agrees with one table, which is fixed at the start and revealed at the end.
3. I get all the questions that I was promised, and no more.
4. I get proof credit only if the products that I cite establish my claim under the published rules. A lucky guess earns nothing.
5. My claim is called false only if it is false, and then I'm shown products from the table that refute it.
6. No claim earns credit twice, and nothing earns credit once the table has been shown.
