// Reads the lines that a student sends.
import ./group { Element }
import ./names

pub type Command = ask(left: Element, right: Element) | help | quit

pub type SyntaxError = unknown_command | not_a_name | usage(form: Text)

// Case doesn't matter, and a star or a comma counts as a space, so `ASK a*b` is `ask a b`.
pub fn parse(line: [u8]) -> Command fails SyntaxError {
  text = line.utf8_lossy().lower_ascii().replace("*", " ").replace(",", " ")
  match text.words().list() {
    ["ask", left, right] => :ask(parse_element(left), parse_element(right))
    ["ask", ..] => fail SyntaxError.usage("ask X Y")
    ["help"] => :help
    ["quit"] => :quit
    else => fail SyntaxError.unknown_command
  }
}

fn parse_element(word: Str) -> Element {
  names.element_named(word) else fail SyntaxError.not_a_name
}
