// Whether a laptop is fit for use, and how many of its faults count toward retiring it.
part of laptop

pub fn Laptop.needs_work(self) -> Bool {
  claim result == not @works()

  @problems.any(problem => {
    not problem.is_repaired and problem.diagnosis is none | some(:defect) | some(:damage(:major))
  })
}

pub fn Laptop.defects(self) -> Size { @problems.count(problem => problem.diagnosis == :defect) }

// Counts the defects that have the same symptom as an earlier defect.
pub fn Laptop.repeat_faults(self) -> Size {
  claim never panics
  claim result == @repeats()

  // Damage and wear never add to it, and nor does a first defect.
  claim result == 0 or result < @defects()

  var seen = Set<Text>(), repeats = 0
  for at, problem in @problems {
    invariant repeats == range_list(0, at).count(each => is_repeat(@problems, each))
    invariant repeats + seen.size == @problems[..at].count(each => each.diagnosis == :defect)
    invariant every symptom: Text {
      seen.has(symptom) == any earlier in 0..at {
        @problems[earlier].diagnosis == :defect and @problems[earlier].symptom == symptom
      }
    }

    invariant repeats == 0 or seen.size > 0

    if problem.diagnosis != :defect { continue }
    if seen.has(problem.symptom) { repeats += 1 } else { seen.add(problem.symptom) }
  }

  repeats
}

// The spec functions below define the claims' terms. Keep them separate from the code they check.

// Wear and minor damage often go unrepaired, and don't keep a laptop from being used.
pub spec fn Laptop.works(self) -> Bool {
  every problem in @problems {
    problem.is_repaired or problem.diagnosis == :wear or problem.diagnosis == :damage(:minor)
  }
}

pub spec fn Laptop.repeats(self) -> Int {
  range_list(0, @problems.size).count(at => is_repeat(@problems, at))
}

spec fn is_repeat(problems: [Problem], at: Int) -> Bool {
  0 <= at < problems.size and problems[at].diagnosis == :defect and any earlier in 0..at {
    problems[earlier].diagnosis == :defect and problems[earlier].symptom == problems[at].symptom
  }
}
