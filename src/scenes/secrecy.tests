// Two groups that give the same answers get the same replies.
import server/scenarios { wait }
import ../collection
import ../main { d3_seed, with_seed }
import ./students { receive, say }

// Everything that a student is sent before the table, in an exam with this seed, a reply at a time.
fn transcript(seed: u64, lines: [Text]) -> List<Text> {
  var received = List<Text>()
  with_seed(seed, () => {
    received.push(receive("ann"))
    for line in lines { received.push(say("ann", line)) }

    // Silence gives nothing away until it ends the exam.
    wait(29m)
    received.push(receive("ann"))
    wait(2m)
    received.push(copy receive("ann").cut_text("  It was ").0)
  })

  received
}

// Finds a seed that hides C6 with f*a = a and b*b = f, which are also true of the usual D3.
fn cyclic_twin_seed() -> u64 {
  for seed in 0..10_000 {
    collection.NamedGroup { title, group: twin, .. } = collection.draw(u64(seed))
    if title == "the cyclic group C6" and twin.times(4, 0) == 0 and twin.times(1, 1) == 4 {
      return u64(seed)
    }
  }

  panic("no such seed")
}

test "a student can't tell apart two groups that give the same answers" with scenarios {
  questions: List<Text> = ["ask f a", "ask b b", "ask f a", "help", "rules", "groups"]
  slips: List<Text> = ["ask a p", "ask a", "hello", "x".repeat(1025), "order p 2 by 9"]
  too_early: List<Text> = ["identity f by 1", "identity a", "order a 6", "subgroup c f"]
  ungraded: List<Text> = [
    "claim", "help", "rules", "groups", "ask a a", "identity p", "order a 6 by 3",
  ]
  early_names: List<Text> = ["group D3", "group C6", "group Q8", "abelian", "nonabelian"]
  ungraded_names: List<Text> = ["group Q8", "group D3 by 3", "group C6 by 3", "abelian by 3"]
  lines = questions + slips + too_early + early_names + ungraded + ungraded_names
  expect transcript(d3_seed, lines) == transcript(cyclic_twin_seed(), lines)
}

test "status doesn't tell two groups apart before claim mode" with scenarios {
  lines: List<Text> = ["status", "ask f a", "ask b b", "identity f by 1", "status"]
  expect transcript(d3_seed, lines) == transcript(cyclic_twin_seed(), lines)
}
