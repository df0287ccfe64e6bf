test "a question may be written in several ways" {
  expect parse(each("ask a f", "ask a*f", "  ASK\tA * F ", "ask a, f")) == :ask(0, 4)
}

test "a malformed question is refused" {
  expect parse(each("ask", "ask a", "ask a b c")) fails :usage("ask X Y")
  expect parse(each("ask a e", "ask ab c", "ask 1 2", "ask é a")) fails :not_a_name
}

test "each kind of statement is read with its citations" {
  expect parse("identity b by 2") == :defend(:identity(1), [2])
  expect parse("claim order c 4 by 3, 1") == :defend(:order(2, 4), [3, 1])
  expect parse("subgroup b a b by 1") == :defend(:subgroup(Set.of([Element(0), 1])), [1])
}

test "sets and citations may be written as the replies write them" {
  expect parse(`subgroup {a, b} by [1], [2]`) == parse("subgroup a b by 1 2")
}

test "a statement may come with no citations" {
  expect parse(each("identity a", "identity a by")) == :defend(:identity(0), [])
}

test "a malformed statement is refused" {
  expect parse(each("identity", "identity a 1", "order a by 1", "subgroup by 1")) fails :usage(_)
  expect parse("order a {each("0", "-2", "b", "99999999999999999999")}") fails :not_an_order
  expect parse(each("identity a by b", "identity a by 1 by 2")) fails :not_a_citation
}

expect parse("*") fails :unknown_command
expect parse("hello") fails :unknown_command
expect parse([0xff, 0]) fails :unknown_command

test "no line makes the parser panic" (line: List<u8>) {
  _ = parse(line) catch _ { return }
}
