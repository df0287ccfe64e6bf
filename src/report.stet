// What a student is shown when the exam is over.
import ./deduction
import ./evidence
import ./group { Element, Group, GroupSize, Product }
import ./statement { Members, Statement }

pub data Report { revealed: Group, answers: List<Product>, credited: List<Statement> }

// The statements that the student's answers would have proved, had the student claimed them.
pub fn Report.missed(self) -> List<Statement> {
  known = deduction.deduce(@revealed.size, @answers)
  var missed = List<Statement>()
  for_each_statement(@revealed.size, claimed => {
    if evidence.find_gap(known, claimed) is none and not @credited.has(claimed) {
      missed.push(claimed)
    }
  })

  missed
}

// There are thousands of subsets, so they're made one at a time.
fn for_each_statement(size: GroupSize, visit: fn(Statement)) {
  elements = List.filled_by(size, element => Element(element))
  for element in elements { visit(:identity(element)) }
  for element in elements {
    for order in 1..=size { visit(:order(element, order)) }
  }

  for subset in 0..(1 << size) {
    chosen = Set.of(elements.filter(element => ((subset >> element) & 1) == 1))
    if Members.of(chosen) is some(members) { visit(:subgroup(members)) }  // All but the empty set.
  }
}
