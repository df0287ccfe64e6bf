// What a student is shown when the exam is over.
import ./collection
import ./deduction
import ./evidence
import ./group { Element, Group, Product }
import ./statement { Members, Statement }
import ./structure

pub data Report { revealed: Group, answers: List<Product>, credited: List<Statement> }

// The statements that the student's answers would have proved, had the student claimed them. The
// one that's given as an example comes last.
pub fn Report.missed(self) -> List<Statement> {
  known = deduction.deduce(@revealed.size, @answers)
  var missed = List<Statement>()
  for_each_candidate(@revealed, claimed => {
    if evidence.find_gap(known, claimed) is none and not @credited.has(claimed) {
      missed.push(claimed)
    }
  })

  missed
}

// A shutdown makes every student's report at once, so this skips the thousands of subsets that
// aren't subgroups, and the wrong names, which no answers could prove.
fn for_each_candidate(revealed: Group, visit: fn(Statement)) {
  size = revealed.size
  elements = List.filled_by(size, element => Element(element))
  for element in elements { visit(:identity(element)) }
  for element in elements {
    for order in 1..=size { visit(:order(element, order)) }
  }

  for subset in 0..(1 << size) {
    if not includes(subset, revealed.identity) or not is_closed(revealed, subset) { continue }
    chosen = Set.of(elements.filter(element => includes(subset, element)))
    if Members.of(chosen) is some(members) { visit(:subgroup(members)) }  // All but the empty set.
  }

  visit(if structure.noncommuting_pair(revealed) is none { :abelian } else { :nonabelian })
  orders = structure.orders(revealed)
  for named in collection.candidates(size) {
    if structure.surplus_order(orders, named.group()) is none { visit(:group(named)) }
  }
}

fn is_closed(revealed: Group, subset: Int) -> Bool {
  for x in 0..revealed.size {
    if not includes(subset, x) { continue }
    for y in 0..revealed.size {
      if includes(subset, y) and not includes(subset, revealed.times(x, y)) { return false }
    }
  }

  true
}

// A subset has a bit for each element.
fn includes(subset: Int, element: Element) -> Bool { ((subset >> element) & 1) == 1 }
