// The words that the server sends. A reply ends with its only unindented line, which begins with a
// status word and a colon, so that a program can follow the conversation too.
import ./commands { SyntaxError }
import ./exam { Answer, Exam, Refusal }
import ./group { Product }
import ./names { name }

pub const help = """
    ask X Y    ask for the product X*Y
    help       list the commands
    quit       leave
  ok: those are the commands
  """

pub fn greeting(sitting: Exam) -> Text {
  elements = List.filled_by(sitting.group_size(), element => name(element)).join(" ")
  """
      Mystery Group Examiner
      I have hidden a group of {sitting.group_size()} elements behind shuffled names.
      Type help for the commands.
    ready: {sitting.questions_left()} questions about {elements}
    """
}

pub fn answer(given: Answer, questions_left: Int) -> Text {
  left = questions_left.with_noun("question", "questions")
  "answer: [{given.number}] {equation(given.product)} ({left} left)"
}

pub fn refusal(reason: Refusal) -> Text {
  match reason {
    :no_such_element(element) => "error: this group has no element {name(element)}"
    :questions_are_over => "error: the questions are over"
    :still_asking => "error: first type claim, which ends your questions"
    :no_such_answer(number) => "error: there is no answer {number} to cite"
  }
}

pub fn syntax_error(error: SyntaxError) -> Text {
  match error {
    :unknown_command => "error: unknown command, try help"
    :not_a_name => "error: name each element by one of the letters in the greeting"
    :usage(form) => "error: write it as {form}"
  }
}

fn equation(product: Product) -> Text {
  "{name(product.left)}*{name(product.right)} = {name(product.value)}"
}
