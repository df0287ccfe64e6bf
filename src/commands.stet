// Reads the lines that a student sends.
import ./collection { Candidate }
import ./group { Element }
import ./names
import ./statement { Members, Order, Statement }

pub type Command =
  | ask(left: Element, right: Element)
  | enter_claim_mode
  | defend(claimed: Statement, citations: List<Int>)
  | status
  | groups
  | rules
  | help
  | reveal

pub type SyntaxError =
  | unknown_command
  | not_a_name
  | not_an_order
  | not_a_group
  | not_a_citation
  | usage(Verb)

// The first word of a command that takes arguments.
pub type Verb = ask | identity | order | subgroup | abelian | nonabelian | group

const separators = ascii_set(" \t\r,")

// A student may copy the notation of the replies. Elsewhere these marks mean other things, as in
// the member a*b or the coset a{b, c}, so each is a word of its own and is never just dropped.
const marks: List<Text> = ["*", "\{", "}", "[", "]"]

pub fn parse(line: [u8]) -> Command fails SyntaxError {
  var text = line.utf8_lossy().lower_ascii()
  for mark in marks { text = text.replace(mark, " {mark} ") }

  words = text.split_in(separators).filter(word => not word.is_empty())
  match words {
    ["ask", left, right] | ["ask", left, "*", right] =>
      :ask(parse_element(left), parse_element(right))
    ["ask", ..] => fail SyntaxError.usage(:ask)
    ["claim"] => :enter_claim_mode
    ["claim", ..] => parse_defense(words[1..])
    ["status"] => :status
    ["groups"] => :groups
    ["rules"] => :rules
    ["help"] => :help
    ["reveal"] | ["quit"] => :reveal
    else => parse_defense(words)
  }
}

fn parse_defense(words: [Str]) -> Command {
  at = words.find("by") else return :defend(parse_statement(words), [])
  :defend(parse_statement(words[..at]), parse_citations(words[at + 1..]))
}

fn parse_statement(words: [Str]) -> Statement {
  match words {
    ["identity", element] => :identity(parse_element(element))
    ["identity", ..] => fail SyntaxError.usage(:identity)
    ["order", element, order] => :order(parse_element(element), parse_order(order))
    ["order", ..] => fail SyntaxError.usage(:order)
    ["subgroup", ..] => {
      members = Set.of(without_outer_brackets(words[1..]).map(word => parse_element(word)))
      :subgroup(Members.of(members) else fail SyntaxError.usage(:subgroup))
    }
    ["abelian"] => :abelian
    ["abelian", ..] => fail SyntaxError.usage(:abelian)
    ["nonabelian"] => :nonabelian
    ["nonabelian", ..] => fail SyntaxError.usage(:nonabelian)
    ["group"] => fail SyntaxError.usage(:group)
    ["group", ..] => :group(parse_group(words[1..].join(" ")))
    else => fail SyntaxError.unknown_command
  }
}

fn without_outer_brackets(words: [Str]) -> [Str] {
  match words {
    ["\{", .., "}"] | ["[", .., "]"] => words[1..words.size - 1]
    else => words
  }
}

fn parse_group(spelling: Str) -> Candidate {
  wanted = factors(spelling)
  for size in 1..=group.max_size {
    for candidate in collection.candidates(size) {
      if factors(candidate.name().lower_ascii()) == wanted { return candidate }
    }
  }

  fail SyntaxError.not_a_group
}

// All the spellings of a group's name have the same factors.
fn factors(spelling: Str) -> List<Str> {
  var found = List<Str>()
  for factor in spelling.split('x') {
    match factor.trim() {
      "s3" => found.push("d3")
      "v4" => found.extend(["c2", "c2"])
      else => found.push(factor.trim())
    }
  }

  found.sorted()
}

fn parse_order(word: Str) -> Order {
  number = word.to_int() else fail SyntaxError.not_an_order
  Order.of(number) else fail SyntaxError.not_an_order
}

fn parse_citations(words: [Str]) -> List<Int> {
  var citations = List<Int>(), closers = List<Str>()
  for word in words {
    match word {
      "[" => closers.push("]")
      "\{" => closers.push("}")
      "]" | "}" => if closers.pop() != word { fail SyntaxError.not_a_citation }
      else => citations.push(word.to_int() else fail SyntaxError.not_a_citation)
    }
  }

  if not closers.is_empty() { fail SyntaxError.not_a_citation }
  citations
}

fn parse_element(word: Str) -> Element {
  names.element_named(word) else fail SyntaxError.not_a_name
}
