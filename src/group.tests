test "the identity is found wherever it is" {
  group = Group.of(5, (x, y) => (x + y + 2) % 5) else panic("not a group")
  expect group.identity == 3
  expect group.product(4, 1) == Product { left: 4, right: 1, value: 2 }
}

test "an operation that leaves the set is refused" {
  expect Group.of(3, (x, y) => (x + y) % 4) is none
}

test "an operation with no identity is refused" { expect Group.of(3, (x, _) => x) is none }

test "an operation without inverses is refused" { expect Group.of(3, (x, y) => x * y % 3) is none }

test "an operation that lacks only associativity is refused" {
  rows: [[Element; 5]; 5] = [
    [0, 1, 2, 3, 4],
    [1, 0, 3, 4, 2],
    [2, 4, 0, 1, 3],
    [3, 2, 4, 0, 1],
    [4, 3, 1, 2, 0],
  ]
  expect Group.of(5, (x, y) => rows[x][y]) is none
}
