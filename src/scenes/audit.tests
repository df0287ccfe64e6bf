// An auditor, who checks what the server said against the table that it reveals.
import random
import server/scenarios
import ../group { Element, Product }
import ../known_groups { KnownGroup }
import ../main { with_group, with_seed }
import ../names
import ../plain_rules { Facts }
import ./students { ask_and_claim, last_line, receive, say }

// The revealed table as a student reads it. It shares no code with the server.
type Revealed { rows: List<List<Text>> }

fn Revealed.parse(farewell: Str) -> Revealed {
  lines = farewell.lines().filter(line => line.contains(" | "))
  Revealed { rows: lines.map(line => line.replace("|", "").words().map(word => "{word}")) }
}

fn Revealed.times(self, x: Str, y: Str) -> Text {
  row = @rows.first_where(row => row[0] == x) else panic("no such row")
  row[@rows[0].find_where(heading => heading == y) else panic("no such column")]
}

fn Revealed.order(self, x: Str) -> Int {
  var power = @times(x, x), order = 1
  while power != x {
    power = @times(power, x)
    order += 1
  }

  order
}

fn Revealed.makes_true(self, statement: Str) -> Bool {
  words = statement.words().list()
  elements = @rows[0][1..]
  match words {
    ["identity", e] => elements.all(x => @times(e, x) == x)
    ["order", x, n] => n.to_int() == @order(x)
    ["abelian"] => elements.all(x => elements.all(y => @times(x, y) == @times(y, x)))
    ["nonabelian"] => not @makes_true("abelian")
    ["group", ..] =>
      elements.map(x => @order(x)).sorted() == known_groups.named(words[1..].join(" ")).orders
    else => words[1..].all(x => words[1..].all(y => words.has(@times(x, y))))
  }
}

// Whether the reply shows at least one product, and all that it shows are in the table.
fn Revealed.bears_out(self, reply: Str) -> Bool {
  shown = products_in(reply)
  not shown.is_empty() and shown.all(((x, y, value)) => @times(x, y) == value)
}

// The lines that a false name has to get.
fn Revealed.refutation(self, named: KnownGroup) -> List<Text> {
  elements = @rows[0][1..]
  e = elements.first_where(x => @order(x) == 1) else panic("no identity")
  for n in 1..=elements.size {
    allowed = named.orders.count(order => order == n)
    found = elements.filter(x => @order(x) == n)
    if found.size <= allowed { continue }

    var lines: List<Text> = ["  {e}*{e} = {e}, so {e} is the identity."]
    for x in found[..allowed + 1] {
      var steps = List<Text>(), power = copy x
      while power != e {
        steps.push("{power}*{x} = {@times(power, x)}")
        power = @times(power, x)
      }

      lines.push("  {steps.join(", ")}, so {x} has order {n}.")
    }

    noun = if allowed == 1 { "element" } else { "elements" }
    lines.push("  {named.name} has {allowed} {noun} of order {n}.")
    lines.push("false: it isn't true that the group is {named.name}")
    return lines
  }

  panic("the name is right")
}

// The products that a reply shows, each written as in "a*b = c".
fn products_in(reply: Str) -> List<(Text, Text, Text)> {
  stars = List.filled_by(reply.size, at => at).filter(at => reply[at] == '*')
  stars.map(at => (copy reply[at - 1..at], copy reply[at + 1..at + 2], copy reply[at + 5..at + 6]))
}

// What would be known if the products that a reply shows could be cited.
fn facts_in(reply: Str, size: Int) -> Facts {
  Facts(size, products_in(reply).map(((x, y, value)) => {
    Product { left: element(x), right: element(y), value: element(value) }
  }))
}

fn element(letter: Str) -> Element { names.element_named(letter) else panic("no such element") }

// Whether the products in the reply are enough to refute the statement, without the table. An
// element is the identity just if it's its own square.
fn refutes(reply: Str, statement: Str, size: Int = 6) -> Bool {
  shown = Map.of(products_in(reply), ((x, y, value)) => ((x, y), value))
  words = statement.words().map(word => "{word}")
  match words {
    ["identity", x] => shown.get((x, x)) is some(square) and square != x
    ["order", x, n] => {
      order = n.to_int() else panic("not an order")
      var power = x
      for _ in 1..order {
        if shown.get((power, power)) == power { return true }
        power = shown.get((power, x)) else return false
      }

      shown.get((power, power)) is some(square) and square != power
    }
    ["abelian"] => shown.any(((x, y), xy) => shown.get((y, x)) is some(yx) and xy != yx)
    ["nonabelian"] => facts_in(reply, size).proves(:abelian)
    ["group", ..] => facts_in(reply, size).groups_left().all(left => statement != "group {left}")
    else => shown.any(((x, y), value) => words.has(x) and words.has(y) and not words.has(value))
  }
}

test "the audit isn't satisfied by products that leave the claim open" {
  expect not refutes("b*b = f", "identity a")
  expect not refutes("a*a = d, d*a = f", "order a 6")
  expect not refutes("a*a = d, f*f = f", "order a 6")
  expect not refutes("a*a = d, d*a = f, f*f = f", "order a 3")
  expect not refutes("b*a = c, b*b = f", "subgroup f b")
  expect not refutes("a*b = g, b*c = a", "abelian")
  expect not refutes("a*a = d, d*a = f", "nonabelian")
  expect not refutes("f*f = f, b*b = f", "group C6")
}

test "a whole exam stands up to the table that's revealed" (seed: u64) with scenarios {
  with_seed(seed, () => {
    var rng = random.stream(seed, 1)
    greeting = receive("ann")
    elements = (greeting.cut_text(" about ").1 else panic("no elements")).words().list()

    // Ann follows the powers of one element.
    base = elements[rng.below(elements.size)]
    var powers: List<Text> = [base], answers = List<Text>()
    loop {
      answer = say("ann", "ask {powers[answers.size]} {base}")
      answers.push(answer)
      value = answer.words().list()[4]
      if value == base { break }
      powers.push(value)
    }

    _ = say("ann", "claim")
    citations = List.filled_by(answers.size, i => "{i + 1}").join(" ")
    earned: List<Text> = [
      "identity {powers[powers.size - 1]}",
      "order {base} {powers.size}",
      "subgroup {powers.join(" ")}",
    ]
    for statement in earned {
      expect say("ann", "{statement} by {citations}").ends_with("(1 credit)")
    }

    // Then she guesses, and cites nothing.
    var guesses: List<Text> = ["abelian", "nonabelian"]
    guesses += known_groups.of_size(elements.size).map(listed => "group {listed.name}")
    for x in elements {
      guesses.push("identity {x}")
      guesses.push("order {x} {rng.between(1, 13)}")
      guesses.push("subgroup {rng.sample(elements, rng.between(1, elements.size)).join(" ")}")
    }

    verdicts = guesses.map(guess => say("ann", guess))
    revealed = Revealed.parse(say("ann", "reveal"))
    expect answers.all(answer => revealed.bears_out(answer))
    expect earned.all(statement => revealed.makes_true(statement))
    for i, verdict in verdicts {
      if revealed.makes_true(guesses[i]) {
        expect verdict.starts_with("unproved: ")
      } else {
        expect verdict.contains("\nfalse: ") and revealed.bears_out(verdict)
        expect refutes(verdict, guesses[i], elements.size)
      }
    }
  })
}

test "each group refutes each other name by its smallest surplus order" with scenarios {
  hidden = each(known_groups.all)
  others = known_groups.of_size(hidden.size()).filter(other => other.name != hidden.name)
  with_seed(hidden.seed, () => {
    ask_and_claim("ann", "")
    verdicts = others.map(other => say("ann", "group {other.name}"))
    revealed = Revealed.parse(say("ann", "reveal"))
    expect verdicts == others.map(other => revealed.refutation(other).join("\n"))
  })
}

test "a group that needs three generators is shown to be abelian in 16 products" with scenarios {
  with_group("C2 x C2 x C2", () => {
    ask_and_claim("ann", "")
    reply = say("ann", "nonabelian")
    expect last_line(reply) == "false: it isn't true that the group is nonabelian"
    expect products_in(reply).size <= 16 and facts_in(reply, 8).proves(:abelian)
    expect Revealed.parse(say("ann", "reveal")).bears_out(reply)
  })
}
