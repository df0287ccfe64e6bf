import random
import ./collection
import ./known_groups { promised_questions }
import ./plain_rules { Facts }
import ./samples { every_subgroup_claim, random_products, sixes, subgroup }

test "nothing is missed without answers" {
  expect Report { revealed: sixes(), answers: [], credited: [] }.missed().is_empty()
}

test "what was credited isn't missed" {
  answers = [sixes().product(0, 0), sixes().product(3, 3)]
  report = Report { revealed: sixes(), answers, credited: [:identity(0), subgroup([3, 0])] }
  expect report.missed() == [:order(0, 1), :order(3, 2), subgroup([0])]
}

test "a generator's powers prove the identity, six orders, four subgroups, abelian and C6" {
  answers = List.filled_by(6, x => sixes().product(x, 1))
  expect Report { revealed: sixes(), answers, credited: [] }.missed().size == 13
}

test "the missed subgroups are those that trying every subset finds" (seed: u64) {
  revealed = collection.draw(seed).group
  size = revealed.size
  var rng = random.stream(seed, 1)
  answers = random_products(revealed, promised_questions(size), edit rng)

  known = deduction.deduce(size, answers)
  claims = every_subgroup_claim(size)
  missed = Report { revealed, answers, credited: [] }.missed()
  expect missed.filter(claimed => claimed is :subgroup(_))
    == claims.filter(claimed => evidence.find_gap(known, claimed) is none)
}

test "abelian, nonabelian and the name are missed just if the plain rules prove them" (seed: u64) {
  revealed = collection.draw(seed).group
  size = revealed.size
  var rng = random.stream(seed, 1)
  answers = random_products(revealed, promised_questions(size), edit rng)

  var claims: List<Statement> = [:abelian, :nonabelian]
  claims += collection.candidates(size).map(named => Statement.group(named))
  facts = Facts(size, answers)
  missed = Report { revealed, answers, credited: [] }.missed()
  expect missed.filter(claimed => claims.has(claimed))
    == claims.filter(claimed => facts.proves(claimed))
}
