// Which appeals are open, and what denying each would mean for its student.
pub module

import time { Date }
import ./laptop { Charge }
import ./privileges { Privilege }
import ./standing { Finding }

// Where the student would stand today if that appeal alone were denied.
pub type IfDenied = over_allowance | within_allowance | has_left

pub data Appeal {
  appealed: Date,
  tag: Text,
  symptom: Text,
  charge: Charge,  // What a denial would bring back, unless another problem stands for its check.
  if_denied: IfDenied,
}

// Lists the oldest appeal first. Ties go by student, and then in the order of `findings`.
internal fn list(findings: [Finding], enrolled: [Privilege]) -> List<Appeal> {
  by_student = Map.of(enrolled, privilege => (privilege.student, privilege))
  findings
    .filter_map(finding => appeal_of(finding, by_student))
    .sorted_by(appeal => (appeal.appealed, appeal.charge.student[..]))
}

fn appeal_of(finding: Finding, by_student: Map<Text, Privilege>) -> Appeal? {
  :under_appeal(appealed) = finding.dispute else return none
  charge = finding.liability() else panic("only a student's damage is under appeal")
  if_denied = after_denial(finding, charge, by_student)
  Appeal { appealed, tag: finding.tag, symptom: finding.symptom, charge, if_denied }
}

fn after_denial(finding: Finding, charge: Charge, by_student: Map<Text, Privilege>) -> IfDenied {
  privilege = by_student.get(charge.student) else return :has_left
  if privilege.is_suspended { return :over_allowance }

  would_count =
    finding.same_incident_as is none and privileges.still_counts(charge, privilege.lapsed_through)
  is_used_up = match charge.severity {
    :minor => privilege.minor_used >= privilege.group.minor_allowance
    :major => privilege.major_used >= privilege.group.major_allowance
  }

  if would_count and is_used_up { :over_allowance } else { :within_allowance }
}
