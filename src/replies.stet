// All the words that a student is sent. A reply ends with its only unindented line, which begins
// with a keyword and a colon, so that a program can follow the conversation too.
import ./collection { Candidate }
import ./commands { SyntaxError, Verb }
import ./counterexample { Counterexample }
import ./evidence { Gap }
import ./exam { Answer, Exam, Refusal, Standing, Verdict }
import ./generation { Generation }
import ./group { Element, Group, Product }
import ./input { Ending }
import ./names { name }
import ./report { Report }
import ./statement { Statement }
import ./structure { Powers }
import ./truths

pub const help: Text = reply(
  [
    help_line(form(:ask), "ask for the product X*Y"),
    help_line("claim", "stop asking, and enter claim mode"),
    help_line(form(:identity), "claim that X is the identity, citing answers"),
    help_line(form(:order), "claim that X has order N"),
    help_line(form(:subgroup), "claim that these elements form a subgroup"),
    help_line(form(:abelian), "claim that the group is abelian"),
    help_line(form(:nonabelian), "claim that the group is nonabelian"),
    help_line(form(:group), "claim that it's this one of the listed groups"),
    help_line("status", "show your answers, credits and questions left"),
    help_line("groups", "list the groups that can be hidden at this size"),
    help_line("rules", "show how evidence is checked"),
    help_line("help", "list the commands"),
    help_line("reveal, or quit", "see the table and your mark, and end the exam"),
    "Your mark is out of full marks, which is one credit for each true claim: the",
    "identity, each order, each subgroup, abelian or nonabelian, and the name.",
    "That would give the group away, so status leaves it out until claim mode.",
  ],
  "ok: those are the commands",
)

fn help_line(written: Str, purpose: Str) -> Text { "{written.pad_end(27)}  {purpose}" }

table form(verb: Verb) -> Str {
  :ask        => "ask X Y"
  :identity   => "identity X by 1 2 ..."
  :order      => "order X N by 1 2 ..."
  :subgroup   => "subgroup X Y ... by 1 2 ..."
  :abelian    => "abelian by 1 2 ..."
  :nonabelian => "nonabelian by 1 2 ..."
  :group      => "group NAME by 1 2 ..."
}

pub const claim_mode = "ok: in claim mode, make your claims, or type help"

// These are for a connection whose exam hasn't begun.
pub const goodbye_when_full = "bye: the server is full"
pub const goodbye_after_silence = "bye: you were silent for too long"
pub const goodbye_at_shutdown = "bye: the server is shutting down"

pub const line_too_long: Text = "error: a line may have at most {input.max_line_size} bytes"

const line_not_ended = "error: your last line had no newline, so it wasn't run"

const not_listed = "error: name a group of this size, try groups"

const published_rules: Str = embed "rules.txt"

pub fn rules() -> Text { reply(published_rules.lines(), "ok: those are the rules") }

pub fn groups(size: group.GroupSize) -> Text {
  lines = collection.candidates(size).map(describe_candidate)
  reply(lines, "ok: those are the groups of {size} elements")
}

fn describe_candidate(candidate: Candidate) -> Text {
  listed = candidate.group()
  kind = if structure.noncommuting_pair(listed) is none { "abelian" } else { "nonabelian" }
  orders = structure.orders(listed).sorted().map(order => "{order}")
  "{candidate.name()}: {kind}, orders {orders.join(" ")}"
}

pub fn greeting(sitting: Exam) -> Text {
  elements = row(sitting.group_size(), element => element)
  """
      Mystery Group Examiner
      I have hidden a group of {sitting.group_size()} elements behind shuffled names.
      Type help for the commands.
    ready: {sitting.questions_left()} questions about {elements}
    """
}

pub fn answer(given: Answer, questions_left: Int) -> Text {
  notice = if questions_left == 0 { ", so claim mode begins" } else { "" }
  "answer: {numbered(given)} ({remaining(questions_left)}{notice})"
}

pub fn status(standing: Standing) -> Text {
  var lines = standing.answers.map(numbered) + standing.credited.map(credit_line)
  lines.push("You have {mark(standing.credited.size, standing.full_marks)}.")
  reply(lines, "ok: {remaining(standing.questions_left)}")
}

fn numbered(given: Answer) -> Text { "[{given.number}] {equation(given.product)}" }

fn remaining(questions: Int) -> Text { "{questions.with_noun("question", "questions")} left" }

fn credit_line(claimed: Statement) -> Text { "You proved that {describe(claimed)}." }

fn mark(credits: Int, full_marks: Int?) -> Text {
  if full_marks is some(most) { "{credits} of {most} credits" } else { "{credits} credits" }
}

pub fn verdict(claimed: Statement, given: Verdict) -> Text {
  proved require given is not :unproved(:contradicted)
  claim never panics

  sentence = describe(claimed)
  match given {
    :proved => "proved: {sentence} (1 credit)"
    :proved_again => "proved: {sentence} (already credited)"
    :unproved(gap) => "unproved: {sentence}, but your citations don't show {describe_gap(gap)}"
    :refuted(found) => reply(explain(found), "false: it isn't true that {sentence}")
  }
}

fn describe(claimed: Statement) -> Text {
  match claimed {
    :identity(element) => "{name(element)} is the identity"
    :order(element, order) => "{name(element)} has order {order}"
    :subgroup(members) => "\{{members.keys().sorted().map(name).join(", ")}} is a subgroup"
    :abelian => "the group is abelian"
    :nonabelian => "the group is nonabelian"
    :group(named) => "the group is {named.name()}"
  }
}

fn describe_gap(gap: Gap) -> Text {
  proved require gap is not :contradicted

  match gap {
    :identity_not_shown => "which element is the identity (rule 1)"
    :power_not_shown(element, exponent) => "what {name(element)}^{exponent} is (rule 5)"
    :product_not_shown(left, right) => "what {name(left)}*{name(right)} is (rule 6)"
    :commuting_not_shown(x, y) => "that {name(x)} and {name(y)} commute (rule 7)"
    :noncommuting_not_shown => "a pair that fails to commute (rule 8)"
    :not_ruled_out(other) => "that it isn't {other.name()} (rule 9)"
    :contradicted => panic("true answers contradicted a true statement")
  }
}

fn explain(found: Counterexample) -> List<Text> {
  match found {
    :not_identity(square) => [identity_test(square)]
    :wrong_order(powers, square) => [derive_power(powers), identity_test(square)]
    :not_closed(escape) => ["{equation(escape)}, and {name(escape.value)} isn't in the set."]
    :not_commuting(one_way, other_way) => ["{equation(one_way)}, but {equation(other_way)}."]
    :all_commuting(generated, mixed) => explain_commuting(generated, mixed)
    :too_many(named, order, square, cycles) => {
      allowed = (cycles.size - 1).with_noun("element", "elements")
      var lines: List<Text> = [identity_test(square)]
      lines += cycles.map(derive_order)
      lines.push("{named.name()} has {allowed} of order {order}.")
      lines
    }
  }
}

fn explain_commuting(generated: Generation, mixed: [(Product, Product)]) -> List<Text> {
  steps = generated.steps.map(equation).join(", ")
  factors = generated.generators.map(x => "{name(x)}'s").join(" and ")
  var lines: List<Text> = ["{steps}, so every element is a product of {factors}."]
  for (one_way, other_way) in mixed {
    pair = "{name(one_way.left)} and {name(one_way.right)}"
    lines.push("{equation(one_way)}, {equation(other_way)}, so {pair} commute.")
  }

  lines.push("The order of those factors makes no difference, so every two elements commute.")
  lines
}

fn identity_test(square: Product) -> Text {
  verb = if square.value == square.left { "is" } else { "isn't" }
  "{equation(square)}, so {name(square.left)} {verb} the identity."
}

fn derive_power(powers: Powers) -> Text {
  derive(powers, "{name(powers[0])}^{powers.size} = {name(powers[powers.size - 1])}.")
}

fn derive_order(powers: Powers) -> Text {
  derive(powers, "{name(powers[0])} has order {powers.size}.")
}

// Lists the products that lead from x to the last of its powers.
fn derive(powers: Powers, conclusion: Str) -> Text {
  base = powers[0]
  steps = List.filled_by(powers.size - 1, i => {
    equation(Product { left: powers[i], right: base, value: powers[i + 1] })
  })

  if steps.is_empty() { conclusion } else { "{steps.join(", ")}, so {conclusion}" }
}

pub fn farewell(results: Report, title: Str) -> Text {
  claim never panics
  claim terminates

  var lines: List<Text> = ["It was {title}.", "Row x, column y holds x*y."]
  lines += multiplication_table(results.revealed)
  lines += results.credited.map(credit_line)

  missed = results.missed()
  if missed.last() is some(example) {
    count = missed.size.with_noun("more claim", "more claims")
    lines.push("Your answers could have proved {count}, such as: {describe(example)}.")
  }

  full_marks = truths.full_marks(results.revealed)
  reply(lines, "bye: you earned {mark(results.credited.size, full_marks)}")
}

// All that's sent when an exam ends without the student's word. It's the reply that `reveal` would
// have got, with a notice in front. A line that was cut short first gets an error of its own.
pub fn interruption(ending: Ending, reply_to_reveal: Str) -> Text {
  claim result.ends_with(reply_to_reveal)

  last_reply = indented(notice(ending)) + reply_to_reveal
  if ending is :end_in_mid_line { "{line_not_ended}\n" + last_reply } else { last_reply }
}

table notice(ending: Ending) -> Str {
  :shutdown                         => "The server is shutting down."
  :silence                          => "You were silent for too long."
  :end_of_input or :end_in_mid_line => "Your input ended."
}

fn multiplication_table(revealed: Group) -> List<Text> {
  size = revealed.size
  var lines: List<Text> = ["* | {row(size, y => y)}", "--+{"--".repeat(size)}"]
  for x in 0..size {
    lines.push("{name(x)} | {row(size, y => revealed.times(x, y))}")
  }

  lines
}

fn row(size: group.GroupSize, entry: fn(Element) -> Element) -> Text {
  List.filled_by(size, column => name(entry(column))).join(" ")
}

pub fn refusal(reason: Refusal) -> Text {
  match reason {
    :misfit(:no_such_element(element)) => "error: this group has no element {name(element)}"
    :misfit(:wrong_size) => not_listed
    :questions_are_over => "error: the questions are over"
    :still_asking => "error: first type claim by itself, which ends your questions"
    :no_such_answer(number) => "error: there is no answer {number} to cite"
  }
}

pub fn syntax_error(error: SyntaxError) -> Text {
  match error {
    :unknown_command => "error: unknown command, try help"
    :not_a_name => "error: name each element by one of the letters in the greeting"
    :not_an_order => "error: an order is a whole number from 1 to {Int.max_value()}"
    :not_a_group => not_listed
    :not_a_citation => "error: cite each answer by its number"
    :usage(verb) => "error: write it as {form(verb)}"
  }
}

fn equation(product: Product) -> Text {
  "{name(product.left)}*{name(product.right)} = {name(product.value)}"
}

fn reply<Line: Shown>(details: [Line], last_line: Str) -> Text {
  details.map(line => indented(line)).join("") + last_line
}

fn indented<Line: Shown>(line: Line) -> Text { "  {line}\n" }
