// A student's questions, and the lines that are refused without costing one.
import server/scenarios { write_bytes }
import ../known_groups { promised_questions }
import ../main { with_d3, with_seed }
import ./students { receive, say }

test "a student gets the promised questions and no more" with scenarios {
  with_d3(() => {
    expect receive("ann").ends_with("\nready: 8 questions about a b c d f g\n")
    expect say("ann", "ask b b") == "answer: [1] b*b = f (7 questions left)"
    _ = say("ann", "ask a a\nask a b\nask a c\nask a d\nask a f")
    expect say("ann", "ask c b") == "answer: [7] c*b = d (1 question left)"
    expect say("ann", "ask d b") == "answer: [8] d*b = c (0 questions left, so claim mode begins)"
    expect say("ann", "ask d d") == "error: the questions are over"
  })
}

test "the number of questions depends only on the group's size" with scenarios {
  hidden = each(known_groups.all)
  promised = promised_questions(hidden.size())
  with_seed(hidden.seed, () => {
    expect receive("ann").contains("\nready: {promised} questions about ")
  })
}

test "repeats and slips cost no question" with scenarios {
  with_d3(() => {
    _ = receive("ann")
    first = say("ann", "ask b b")
    expect say("ann", "ask a p") == "error: this group has no element p"
    expect say("ann", "ask k a") == "error: this group has no element k"
    expect say("ann", "ask e a") == "error: name each element by one of the letters in the greeting"
    expect say("ann", "order a 0").starts_with("error: an order is a whole number from 1")
    expect say("ann", "identity a by b") == "error: cite each answer by its number"
    expect say("ann", "ask a") == "error: write it as ask X Y"
    expect say("ann", "aks a b") == "error: unknown command, try help"
    expect say("ann", "ask a b".pad_end(1025)) == "error: a line may have at most 1024 bytes"
    expect say("ann", "\n \r\nask b b\r") == first
  })
}

test "a command with the wrong arguments is shown its form" with scenarios {
  with_d3(() => {
    _ = receive("ann")
    expect say("ann", "ask") == "error: write it as ask X Y"
    expect say("ann", "identity") == "error: write it as identity X by 1 2 ..."
    expect say("ann", "order a") == "error: write it as order X N by 1 2 ..."
    expect say("ann", "subgroup") == "error: write it as subgroup X Y ... by 1 2 ..."
    expect say("ann", "abelian 1") == "error: write it as abelian by 1 2 ..."
    expect say("ann", "nonabelian 1") == "error: write it as nonabelian by 1 2 ..."
    expect say("ann", "group") == "error: write it as group NAME by 1 2 ..."
  })
}

test "a line may have 1,024 bytes, whether it's the first or not" with scenarios {
  line_end = each("", "\r")
  with_d3(() => {
    longest = "ask b b".pad_end(1024) + line_end
    refusal = "error: a line may have at most 1024 bytes"
    _ = receive("ann")
    _ = receive("bo")
    for _ in 0..2 {
      expect say("ann", longest) == "answer: [1] b*b = f (7 questions left)"
      expect say("bo", " " + longest) == refusal
    }

    expect say("ann", "ask b b".pad_end(1024) + "\rb" + line_end) == refusal
  })
}

test "an HTTP request gets nothing after the greeting" with scenarios {
  path = "a".repeat(each(0, 3000))
  with_d3(() => {
    _ = receive("page")
    reply = write_bytes("page", "GET /{path} HTTP/1.1\r\n\r\nreveal\n", 1s)
    expect reply.is_closed() and reply.bytes().is_empty()
  })
}
