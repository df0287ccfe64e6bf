A product is known if you cite it, or if rules 1 to 3 lead to it.
1. Cancellation. If x*y = y or y*x = y is known, x is shown to be the
   identity, e. Then e*z = z and z*e = z are known for every z.
2. Inverses. If e is shown and x*y = e is known, so is y*x = e.
3. Associativity. If x*y and y*z are known, then knowing either of
   (x*y)*z and x*(y*z) gives the other.
A claim is proved only by one of rules 4 to 9.
4. identity x: rule 1 shows that x is e.
5. order x n: e is shown, x^n is known to be e, and for each smaller
   divisor d of n, x^d is known and isn't e. The power x^1 is x, and
   x^(i+j) is known if x^i, x^j and their product are, for i, j >= 1.
6. subgroup x y ...: every product of two members, squares included, is
   known and is a member. In a finite group, that is enough.
7. abelian: every two elements are shown to commute. x and y are shown to
   commute, either way round, if they're the same element, or x*y and y*x
   are known and equal, or u*v = y is known and x is shown to commute with
   both u and v.
8. nonabelian: for some x and y, x*y and y*x are known and differ.
9. group G: every other group that groups lists is ruled out. A group is
   ruled out if rule 5 proves some order for more elements than that group
   has of that order, or if it's nonabelian and rule 7 is met, or if it's
   abelian and rule 8 is met. Nothing need be claimed first.
Rule 9 alone may rely on the number of elements and the list of groups.
Beyond that, Lagrange's theorem and arguments by elimination don't count.
