test "a question may be written in several ways" {
  expect parse(each("ask a f", "ask a*f", "  ASK\tA * F ", "ask a, f")) == :ask(0, 4)
}

test "a malformed question is refused" {
  expect parse(each("ask", "ask a", "ask a b c")) fails :usage("ask X Y")
  expect parse(each("ask a e", "ask ab c", "ask 1 2", "ask é a")) fails :not_a_name
}

expect parse("hello") fails :unknown_command
expect parse([0xff, 0]) fails :unknown_command

test "no line makes the parser panic" (line: List<u8>) {
  _ = parse(line) catch _ { return }
}
