// Which appeals are open, and what denying each would mean for its student.
pub module

import time { Date }
import ./laptop { Charge }
import ./privileges { Privilege }
import ./standing { Finding }

// Where the student would stand today if that appeal alone were denied.
pub type IfDenied = over_allowance | within_allowance | has_left

pub data Appeal {
  appealed: Date,
  tag: Text,
  symptom: Text,
  charge: Charge,  // What a denial would bring back, unless another problem stands for its check.
  if_denied: IfDenied,
}

// Lists the oldest appeal first. Ties go by student, and then in the order of `findings`.
internal fn list(findings: [Finding], enrolled: [Privilege]) -> List<Appeal> {
  by_student = Map.of(enrolled, privilege => (privilege.student, privilege))
  findings
    .filter_map(finding => appeal_of(finding, by_student))
    .sorted_by(appeal => (appeal.appealed, appeal.charge.student[..]))
}

fn appeal_of(finding: Finding, by_student: Map<Text, Privilege>) -> Appeal? {
  :under_appeal(appealed) = finding.dispute else return none
  charge = finding.liability() else panic("only a student's damage is under appeal")
  if_denied: IfDenied = match by_student.get(charge.student) {
    none => :has_left
    some(privilege) if privilege.is_suspended => :over_allowance
    some(_) if finding.same_incident_as is not none => :within_allowance
    some(privilege) if privilege.would_be_over(charge) => :over_allowance
    some(_) => :within_allowance
  }

  Appeal { appealed, tag: finding.tag, symptom: finding.symptom, charge, if_denied }
}
