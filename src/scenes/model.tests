// Drawn exams, compared line by line with a plain model.
import random
import server/scenarios
import ../collection
import ../group { Element, Group, Product }
import ../known_groups { promised_questions }
import ../main { with_seed }
import ../names { name }
import ../plain_rules { Facts }
import ../samples { every_product }
import ../statement { Statement }
import ./students { last_line, receive, say, typed }

// An exam as README.md, NOTES.md and the published rules describe it.
type ModelExam {
  hidden: Group,
  full_marks: Int,
  answers: List<Product> = [],
  has_stopped_asking: Bool = false,
  credited: Set<Text> = Set(),
}

fn ModelExam.new(drawn: collection.NamedGroup) -> ModelExam {
  ModelExam { hidden: drawn.group, full_marks: known_groups.named(drawn.name).full_marks }
}

fn ModelExam.questions_left(self) -> Int {
  if @has_stopped_asking { 0 } else { promised_questions(@hidden.size) - @answers.size }
}

fn ModelExam.mark(self) -> Text { "{@credited.size} of {@full_marks} credits" }

// Returns how the reply has to begin.
fn ModelExam.ask(edit self, x: Element, y: Element) -> Text {
  if @questions_left() == 0 { return "error: the questions are over" }
  product = @hidden.product(x, y)
  @answers.push_unique(product)
  number = (@answers.find(product) else panic("it was just added")) + 1
  "answer: [{number}] {name(x)}*{name(y)} = {name(product.value)} ({@questions_left()} question"
}

// Returns how the reply's last line has to begin and end.
fn ModelExam.defend(edit self, truth: Facts, claimed: Statement, citations: [Int]) -> (Text, Text) {
  if @questions_left() > 0 { return ("error: first type claim", "") }
  if citations.any(n => n > @answers.size) { return ("error: there is no answer", "") }
  if not truth.proves(claimed) { return ("false: ", "") }
  cited = citations.map(n => @answers[n - 1])
  if not Facts(@hidden.size, cited).proves(claimed) { return ("unproved: ", "") }
  ("proved: ", if @credited.add(typed(claimed)) { "(1 credit)" } else { "(already credited)" })
}

// The whole reply to status, given how each credited claim was worded in its verdict.
fn ModelExam.status(self, sentences: [Text]) -> Text {
  var reply = ""
  for at, given in @answers {
    reply += "  [{at + 1}] {name(given.left)}*{name(given.right)} = {name(given.value)}\n"
  }

  for sentence in sentences { reply += "  You proved that {sentence}.\n" }

  reply + match @questions_left() {
    0 => "  You have {@mark()}.\nok: 0 questions left"
    1 => "  You have 0 credits.\nok: 1 question left"
    else => "  You have 0 credits.\nok: {@questions_left()} questions left"
  }
}

// The rules prove every true statement from the whole table, so this stands for the truth.
fn whole_table(hidden: Group) -> Facts { Facts(hidden.size, every_product(hidden)) }

fn statement_about_the_group(hidden: Group, edit rng: random.Rng) -> Statement {
  candidates = collection.candidates(hidden.size)
  match rng.below(4) {
    0 => :abelian
    1 => :nonabelian
    else => :group(candidates[rng.below(candidates.size)])
  }
}

// A statement about the powers of one element, which is true more often than not.
fn likely_statement(hidden: Group, edit rng: random.Rng) -> Statement {
  base: Element = rng.below(hidden.size)
  var powers: List<Element> = [base]
  while powers[powers.size - 1] != hidden.identity and rng.chance(0.9) {
    powers.push(hidden.times(powers[powers.size - 1], base))
  }

  match rng.below(3) {
    0 => :identity(powers[powers.size - 1])
    1 => :order(base, powers.size)
    else => :subgroup(Set.of(powers))
  }
}

test "a whole exam goes as a plain model says" (seed: u64) with scenarios {
  with_seed(seed, () => {
    drawn = collection.draw(seed)
    hidden = drawn.group
    truth = whole_table(hidden)
    var rng = random.stream(seed, 1), model = ModelExam(drawn), sentences = List<Text>()
    expect last_line(receive("ann")).starts_with("ready: {model.questions_left()} questions")
    for step in 0..65 {
      if rng.chance(0.03) {
        model.has_stopped_asking = true
        expect say("ann", "claim").starts_with("ok: in claim mode")
      } else if rng.chance(if step < 20 { 0.9 } else { 0.1 }) {
        x: Element = rng.below(hidden.size)
        y: Element = rng.below(hidden.size)
        expect say("ann", "ask {name(x)} {name(y)}").starts_with(model.ask(x, y))
      } else {
        claimed = if rng.chance(0.3) {
          statement_about_the_group(hidden, edit rng)
        } else {
          likely_statement(hidden, edit rng)
        }

        var citations = List.filled_by(model.answers.size, i => i + 1).filter(_ => rng.chance(0.8))
        if rng.chance(0.05) { citations.push(model.answers.size + 1) }
        rng.shuffle(edit citations)

        (opening, ending) = model.defend(truth, claimed, citations)
        line = "{typed(claimed)} by {citations.map(n => "{n}").join(" ")}"
        verdict = last_line(say("ann", line))
        expect verdict.starts_with(opening) and verdict.ends_with(ending)
        if verdict.strip_suffix(" (1 credit)") is some(credited) {
          sentences.push(credited.trim_prefix("proved: "))
        }
      }

      if step % 4 == 0 { expect say("ann", "status") == model.status(sentences) }
    }

    farewell = say("ann", "reveal")
    expect farewell.count("You proved that") == model.credited.size
    expect last_line(farewell) == "bye: you earned {model.mark()}"
  })
}
