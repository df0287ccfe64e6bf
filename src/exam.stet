// One student's exam: the hidden group, and what the student has done so far.
import ./group { Element, Group, Product }

// An exam is unique, so that nobody can get extra answers out of a copy.
pub unique type Exam { hidden: Group, pub readonly answers: List<Product> = [] }
  claim every method { @hidden == old @hidden }
  claim @hidden.agrees_with(@answers)
  claim @answers.size <= @hidden.size + spare_questions

// Why a request was turned down. A refusal leaves the exam as it was.
pub type Refusal = no_such_element(Element) | questions_are_over

// An answer is cited by its number, which counts from 1.
pub data Answer { number: Int, product: Product }

// A student gets one question for each element, and this many more.
const spare_questions = 2

pub fn Exam.new(hidden: Group) -> Exam { Exam { hidden } }

pub fn Exam.group_size(self) -> group.GroupSize { @hidden.size }

pub fn Exam.questions_left(self) -> Int { @hidden.size + spare_questions - @answers.size }

// A repeated question costs nothing, and gets its earlier answer.
pub fn Exam.ask(edit self, left: Element, right: Element) -> Answer fails Refusal {
  claim succeeds == (old @questions_left() > 0 and @hidden.has(left) and @hidden.has(right))
  claim if fails { identical(self, old self) }
  claim if succeeds {
    result.product.left == left and result.product.right == right
  }

  claim if succeeds { @hidden.confirms(result.product) }
  claim if succeeds { @answers.get(result.number - 1) == result.product }
  claim (old @answers).is_prefix_of(@answers)
  claim @questions_left() >= old @questions_left() - 1

  if @questions_left() == 0 { fail Refusal.questions_are_over }
  if not @hidden.has(left) { fail Refusal.no_such_element(left) }
  if not @hidden.has(right) { fail Refusal.no_such_element(right) }

  product = @hidden.product(left, right)
  if @answers.find(product) is some(index) { return Answer { number: index + 1, product } }
  @answers.push(product)
  Answer { number: @answers.size, product }
}
