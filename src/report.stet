// What a student is shown when the exam is over.
import ./deduction
import ./evidence
import ./group { Group, Product }
import ./statement { Statement }
import ./truths

pub data Report { revealed: Group, answers: List<Product>, credited: List<Statement> }

// The statements that the student's answers would have proved, had the student claimed them. The
// one that's given as an example comes last.
pub fn Report.missed(self) -> List<Statement> {
  known = deduction.deduce(@revealed.size, @answers)
  truths.about(@revealed).filter(claimed => {
    evidence.find_gap(known, claimed) is none and not @credited.has(claimed)
  })
}
