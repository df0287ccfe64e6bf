import random
import ./collection
import ./group { Element }
import ./plain_rules { Facts }

fn sixes() -> Group { Group.of(6, (x, y) => (x + y) % 6) else panic("not a group") }

fn subgroup(members: [Element]) -> Statement { :subgroup(Set.of(members)) }

test "nothing is missed without answers" {
  expect Report { revealed: sixes(), answers: [], credited: [] }.missed().is_empty()
}

test "what was credited isn't missed" {
  answers = [sixes().product(0, 0), sixes().product(3, 3)]
  report = Report { revealed: sixes(), answers, credited: [:identity(0), subgroup([3, 0])] }
  expect report.missed() == [:order(0, 1), :order(3, 2), subgroup([0])]
}

test "a generator's powers prove the identity, six orders, four subgroups, abelian and C6" {
  answers = List.filled_by(6, x => sixes().product(x, 1))
  expect Report { revealed: sixes(), answers, credited: [] }.missed().size == 13
}

test "the missed subgroups are those that trying every subset finds" (seed: u64) {
  revealed = collection.draw(seed).group
  size = revealed.size
  var rng = random.stream(seed, 1)
  answers = List.filled_by(size + 2, _ => revealed.product(rng.below(size), rng.below(size)))

  var subsets: List<List<Element>> = [[]]
  for element in 0..size { subsets += subsets.map(members => members + [element]) }

  known = deduction.deduce(size, answers)
  claims = subsets[1..].map(members => subgroup(members))
  missed = Report { revealed, answers, credited: [] }.missed()
  expect missed.filter(claimed => claimed is :subgroup(_))
    == claims.filter(claimed => evidence.find_gap(known, claimed) is none)
}

test "abelian, nonabelian and the name are missed just if the plain rules prove them" (seed: u64) {
  revealed = collection.draw(seed).group
  size = revealed.size
  var rng = random.stream(seed, 1)
  answers = List.filled_by(size + 2, _ => revealed.product(rng.below(size), rng.below(size)))

  var claims: List<Statement> = [:abelian, :nonabelian]
  claims += collection.candidates(size).map(named => Statement.group(named))
  facts = Facts(size, answers)
  missed = Report { revealed, answers, credited: [] }.missed()
  expect missed.filter(claimed => claims.has(claimed))
    == claims.filter(claimed => facts.proves(claimed))
}
