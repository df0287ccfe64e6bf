import random
import ./collection
import ./group { Group }
import ./known_groups
import ./names { name }

test "a question may be written in several ways" {
  expect parse(each("ask a f", "ask a*f", "  ASK\tA * F ", "ask a, f")) == :ask(0, 4)
}

test "a malformed question is refused" {
  expect parse(each("ask", "ask a", "ask a b c")) fails :usage(:ask)
  expect parse(each("ask a e", "ask ab c", "ask 1 2", "ask é a")) fails :not_a_name
}

test "each kind of statement is read with its citations" {
  expect parse("identity b by 2") == :defend(:identity(1), [2])
  expect parse("claim order c 4 by 3, 1") == :defend(:order(2, 4), [3, 1])
  expect parse("subgroup b a b by 1") == :defend(:subgroup(Set.of([Element(0), 1])), [1])
}

test "sets and citations may be written as the replies write them" {
  expect parse(`subgroup {a, b} by [1], [2]`) == parse("subgroup a b by 1 2")
}

test "a set or its citations may be put in either kind of bracket, with or without spaces" {
  line = each(`subgroup{a,b}by[1][2]`, `subgroup [a, b] by [1, 2]`, `subgroup { a b } by {1, 2}`)
  expect parse(line) == :defend(:subgroup(Set.of([Element(0), 1])), [1, 2])
}

test "a mark that's out of place is refused" {
  expect parse(each("ask [a, b]", "ask a*b*", `ask a{b}`)) fails :usage(:ask)
  expect parse("subgroup {each(`a*b`, `a{b}`, `{a}{b}`, `{a, [b, c]}`, `{a, b`)}") fails :not_a_name
  expect parse("identity a by 1*2") fails :not_a_citation
  expect parse(each("claim *", `claim {}`)) fails :unknown_command
}

// Brackets match if striking out adjacent pairs leaves none.
fn cancels_out(brackets: Str) -> Bool {
  shorter = brackets.replace("[]", "").replace(`{}`, "")
  if shorter == brackets { brackets.is_empty() } else { cancels_out(shorter) }
}

test "citations are read just if their brackets match, however they're arranged" {
  var arrangements: List<Text> = [""]
  for _ in 0..7 {
    arrangements =
      arrangements.flat_map(text => ["[", "]", `{`, "}", "1,"].map(next => text + next))
    for text in arrangements {
      outcome: Command? = parse("abelian by {text}") catch :not_a_citation { none }
      if cancels_out(text.replace("1,", "")) {
        expect (text, outcome) == (text, :defend(:abelian, List.filled(text.count("1"), 1)))
      } else {
        expect (text, outcome) == (text, none)
      }
    }
  }
}

test "a statement may come with no citations" {
  expect parse(each("identity a", "identity a by")) == :defend(:identity(0), [])
}

test "a malformed statement is refused" {
  expect parse(each("identity", "identity a 1", "order a by 1", "subgroup by 1")) fails :usage(_)
  expect parse("order a {each("0", "-2", "b", "99999999999999999999")}") fails :not_an_order
  expect parse(each("identity a by b", "identity a by 1 by 2")) fails :not_a_citation
}

fn group_named(spelling: Str) -> Text {
  :defend(:group(named), _) = parse("group {spelling} by 1") else panic("not a group")
  named.name()
}

test "every spelling of a group gives its listed name" {
  expect group_named(each("C4 x C2", "c2xc4", "C2 XC4", "c4x  c2")) == "C4 x C2"
  expect group_named(each("D3", "s3")) == "D3"
  expect group_named(each("V4", "c2xc2")) == "C2 x C2"
  expect group_named(each("c2xc2xc2", "V4 x C2", "C2 x V4")) == "C2 x C2 x C2"
  for known in known_groups.all { expect group_named(known.name) == known.name }
}

test "any other name for a group is refused" {
  unlisted = ["banana", "C2 x C3", "S3 x C2", "C5", "C4 x C1", "Dic2", "C04", "é"]
  malformed = ["C1 2", "C 4", "C2 C2", "C4 x", "x C4", "C2 xx C2", "x", "C2 * C2", "[D3]", "D3 1 2"]
  expect parse("group {each(unlisted)}") fails :not_a_group
  expect parse("group {each(malformed)}") fails :not_a_group
}

expect parse(each("group", "group by 1")) fails :usage(:group)
expect parse("*") fails :unknown_command
expect parse("hello") fails :unknown_command
expect parse([0xff, 0]) fails :unknown_command

test "no line makes the parser panic" (line: List<u8>) {
  _ = parse(line) catch _ { return }
}

// Writes an element in one of the ways that a textbook might, and says which element that is.
fn written_element(world: Group, edit rng: random.Rng) -> (Text, Element) {
  x: Element = rng.below(world.size)
  y: Element = rng.below(world.size)
  match rng.below(10) {
    0..=2 => {
      sign = ["*", " * ", "", ".", "·"][rng.below(5)]
      ("{name(x)}{sign}{name(y)}", world.times(x, y))
    }
    3 => ("{name(x)}^2", world.times(x, x))
    4 => ("{name(x)}^-1", inverse(world, x))
    5 => (
      "[{name(x)}, {name(y)}]",
      world.times(inverse(world, world.times(y, x)), world.times(x, y)),
    )
    else => (name(x), x)
  }
}

fn inverse(world: Group, x: Element) -> Element {
  for y in 0..world.size {
    if world.times(x, y) == world.identity { return y }
  }

  panic("every element has an inverse")
}

fn written_list(world: Group, edit rng: random.Rng) -> (Text, List<Element>) {
  members = List.filled_by(rng.between(1, 3), _ => written_element(world, edit rng))
  ("\{{members.map(member => member.0).join(", ")}}", members.map(member => member.1))
}

// A set is written as a list, as a coset or as the product of two lists.
fn written_set(world: Group, edit rng: random.Rng) -> (Text, List<Element>) {
  (text, members) = written_list(world, edit rng)
  match rng.below(3) {
    0 => (text, members)
    1 => {
      (factor, x) = written_element(world, edit rng)
      ("{factor}{text}", members.map(y => world.times(x, y)))
    }
    else => {
      (factor, others) = written_list(world, edit rng)
      ("{factor}{text}", others.flat_map(x => members.map(y => world.times(x, y))))
    }
  }
}

fn written_statement(world: Group, edit rng: random.Rng) -> (Text, Statement) {
  (element, x) = written_element(world, edit rng)
  (set, members) = written_set(world, edit rng)
  match rng.below(3) {
    0 => ("identity {element}", :identity(x))
    1 => ("order {element} 2", :order(x, 2))
    else => ("subgroup {set}", :subgroup(Set.of(members)))
  }
}

test "a claim is read as what it means in algebra, or else refused" (seed: u64) {
  world = collection.draw(seed).group
  var rng = random.stream(seed, 1)
  for _ in 0..20 {
    (text, meant) = written_statement(world, edit rng)
    command = parse("{text} by 1") catch _ { continue }
    expect (text, command) == (text, :defend(meant, [1]))
  }
}
