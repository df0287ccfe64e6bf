// One student's exam: the hidden group, and what the student has done so far.
import ./collection { Candidate }
import ./counterexample { Counterexample }
import ./deduction
import ./evidence { Gap }
import ./group { Element, Group, Product }
import ./report { Report }
import ./rules
import ./statement { Misfit, Statement, is_isomorphic }
import ./truths

// An exam is unique, so that nobody can get extra answers out of a copy.
pub unique type Exam {
  hidden: Group,
  pub readonly answers: List<Product> = [],
  has_stopped_asking: Bool = false,
  pub readonly credited: List<Statement> = [],
}
  claim every method { @hidden == old @hidden }
  claim collection.is_listed(@hidden)
  claim @hidden.agrees_with(@answers)
  claim @answers.size <= question_limit(@hidden.size)
  // There's no way back from claim mode, whose verdicts give away more of the table.
  claim every method { @questions_left() <= old @questions_left() }
  claim every method { (old @answers).is_prefix_of(@answers) }
  claim every method { (old @credited).is_prefix_of(@credited) }
  claim @credited.is_empty() or @is_in_claim_mode()
  claim every claimed in @credited { claimed.holds_in(@hidden) }
  claim every claimed in @credited { claimed.is_about(@hidden) }
  // Whichever method gives a credit, it's never for a guess.
  claim every claimed in @credited { is_forced(claimed, @hidden.size, @answers) }
  claim every i in 0..@credited.size, j in 0..i { @credited[i] != @credited[j] }

// Whether the statement is true in every group of this size that has these products. A name is
// judged only among the listed groups.
spec fn is_forced(claimed: Statement, size: Int, products: [Product]) -> Bool {
  every world: Group {
    if world.size == size and world.agrees_with(products) and claimed.is_judged_in(world) {
      claimed.holds_in(world)
    }
  }
}

// Why a request was turned down. A refusal leaves the exam as it was.
pub type Refusal = misfit(Misfit) | questions_are_over | still_asking | no_such_answer(Int)

// An answer is cited by its number, which counts from 1.
pub data Answer { number: Int, product: Product }

pub type Verdict = proved | proved_again | unproved(Gap) | refuted(Counterexample)

// Where a student stands in an exam that's still going on.
pub data Standing {
  answers: List<Answer>,
  credited: List<Statement>,
  full_marks: Int?,
  questions_left: Int,
}

// Full marks in C2 x C2 x C2 takes 11 questions. The other groups of 8 get as many, or the greeting
// would tell them apart.
fn question_limit(size: group.GroupSize) -> Int {
  if size == 8 { 11 } else { size + 2 }
}

pub fn Exam.new(hidden: Group) -> Exam {
  proved require collection.is_listed(hidden)
  claim result.hidden == hidden and result.answers.is_empty() and result.credited.is_empty()
  claim result.questions_left() == if hidden.size == 8 { 11 } else { hidden.size + 2 }

  Exam { hidden }
}

// Only proofs can look at the table.
pub spec fn Exam.table(self) -> Group { @hidden }

pub fn Exam.group_size(self) -> group.GroupSize { @hidden.size }

pub fn Exam.questions_left(self) -> Int {
  if @has_stopped_asking { 0 } else { question_limit(@hidden.size) - @answers.size }
}

pub fn Exam.is_in_claim_mode(self) -> Bool { @questions_left() == 0 }

// Full marks would tell the student which group is hidden, so it's withheld until claim mode.
pub fn Exam.standing(self) -> Standing {
  // These are the numbers that `defend` accepts, with the products that it takes them to cite.
  claim result.answers.size == @answers.size
  claim every n in 1..=@answers.size {
    result.answers[n - 1] == Answer { number: n, product: @answers[n - 1] }
  }

  claim identical(result.credited, @credited) and result.questions_left == @questions_left()
  claim (result.full_marks is none) == (@questions_left() > 0)
  claim if result.full_marks is some(total) { truths.are_out_of(@credited, total, @hidden) }

  Standing {
    answers: List.filled_by(@answers.size, at => Answer { number: at + 1, product: @answers[at] }),
    credited: @credited,
    full_marks: if @is_in_claim_mode() { truths.full_marks(@hidden) } else { none },
    questions_left: @questions_left(),
  }
}

// A repeated question costs nothing, and gets its earlier answer.
pub fn Exam.ask(edit self, left: Element, right: Element) -> Answer fails Refusal {
  claim succeeds == (old @questions_left() > 0 and @hidden.has(left) and @hidden.has(right))
  claim if fails { identical(self, old self) }
  claim if succeeds {
    result.product.left == left and result.product.right == right
  }

  claim if succeeds { @hidden.confirms(result.product) }
  claim if succeeds { @answers.get(result.number - 1) == result.product }
  claim @credited == old @credited

  // A new question costs exactly one, and is the only product that's added.
  claim if succeeds {
    if (old @answers).has(result.product) {
      identical(self, old self)
    } else {
      @answers == old @answers + [result.product] and @questions_left() == old @questions_left() - 1
    }
  }

  if @is_in_claim_mode() { fail Refusal.questions_are_over }
  if not @hidden.has(left) { fail Refusal.misfit(:no_such_element(left)) }
  if not @hidden.has(right) { fail Refusal.misfit(:no_such_element(right)) }

  product = @hidden.product(left, right)
  if @answers.find(product) is some(index) { return Answer { number: index + 1, product } }
  @answers.push(product)
  Answer { number: @answers.size, product }
}

// Gives up any questions that are left.
pub fn Exam.enter_claim_mode(edit self) {
  claim @is_in_claim_mode()
  claim @answers == old @answers and @credited == old @credited

  @has_stopped_asking = true
}

// Whether each citation is the number of an answer that has been given.
pub spec fn Exam.can_cite(self, citations: [Int]) -> Bool {
  citations.all(n => 1 <= n <= @answers.size)
}

// Grades a statement, which the student defends with the numbers of earlier answers.
pub fn Exam.defend(edit self, claimed: Statement, citations: [Int]) -> Verdict fails Refusal {
  claim succeeds == (@is_in_claim_mode() and claimed.is_about(@hidden) and @can_cite(citations))
  claim if fails { identical(self, old self) }
  claim @answers == old @answers
  claim if succeeds {
    @credited == if result is :proved { old @credited + [claimed] } else { old @credited }
  }

  claim if succeeds and result is :proved_again { (old @credited).has(claimed) }

  // Exactly the false statements are rejected, and each with a counterexample.
  claim if succeeds { (result is :refuted(_)) == not claimed.holds_in(@hidden) }
  claim if succeeds and result is :refuted(found) { found.refutes(claimed, @hidden) }

  // True answers may fall short of a true statement, but they never contradict it.
  claim if succeeds { result is not :unproved(:contradicted) }

  // A statement is accepted exactly when the published rules lead to it from the cited answers.
  claim if succeeds {
    (result is :proved | :proved_again)
      == rules.follows(@hidden.size, citations.map(n => @answers[n - 1]), claimed)
  }

  // A proof would have been right whichever group had given the cited answers.
  claim if succeeds and result is :proved | :proved_again {
    every world: Group {
      if world.size == @hidden.size
          and citations.all(n => world.confirms(@answers[n - 1]))
          and claimed.is_judged_in(world) {
        claimed.holds_in(world)
      }
    }
  }

  // A name is never accepted while another listed group could have given the cited answers.
  claim every world: Group, other: Candidate, named: Candidate {
    if succeeds
        and result is :proved | :proved_again
        and claimed == :group(named)
        and world.size == @hidden.size
        and is_isomorphic(world, other.group())
        and citations.all(n => world.confirms(@answers[n - 1])) {
      other == named
    }
  } by {
    prove collection.is_listed(world)
    collection.has_one_name(world, other, named)
  }

  if not @is_in_claim_mode() { fail Refusal.still_asking }
  if claimed.misfit(@hidden.size) is some(misfit) { fail Refusal.misfit(misfit) }
  cited = @look_up(citations)

  proof evidence.only_truths_follow(@hidden, cited, claimed)
  if counterexample.find(@hidden, claimed) is some(found) { return :refuted(found) }
  known = deduction.deduce(@hidden.size, cited)
  proof evidence.deduced_knowledge_decides(known, cited, claimed)
  if evidence.find_gap(known, claimed) is some(gap) { return :unproved(gap) }
  if @credited.has(claimed) { return :proved_again }
  @credited.push(claimed)
  :proved
}

fn Exam.look_up(self, citations: [Int]) -> List<Product> fails Refusal {
  claim succeeds == @can_cite(citations)
  claim if succeeds { result == citations.map(n => @answers[n - 1]) }

  for number in citations {
    if not (1 <= number <= @answers.size) { fail Refusal.no_such_answer(number) }
  }

  citations.map(number => @answers[number - 1])
}

// This is the only way to get the table out of an exam. It uses the exam up, so nothing can be
// claimed afterward.
pub fn Exam.finish(take self) -> Report {
  claim result.revealed == old @hidden and result.answers == old @answers
  claim result.revealed.agrees_with(result.answers)
  claim result.credited == old @credited
  claim truths.are_out_of(result.credited, truths.full_marks(result.revealed), result.revealed)

  Report { revealed: @hidden, answers: @answers, credited: @credited }
}
