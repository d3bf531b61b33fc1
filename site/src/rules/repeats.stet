// Finds a result that has been entered twice. One lab report often has results for several tests,
// samples or builds, so it isn't enough that a number comes again.
import ./coverage
import ./family { Family, Report, TestId }
import ./policy
import ./spelling

// Two entries of one number, test and sample, however those are spelled, with no part that's known
// in both and differs.
pub spec fn is_repeat(a: Report, b: Report, family: Family) -> Bool {
  spelling.name_key(a.number) == spelling.name_key(b.number)
    and a.test == b.test
    and spelling.name_key(a.sample) == spelling.name_key(b.sample)
    and every it in family.components { not policy.is_other_part(a.build, b.build, it.id) }
}

// Two positions in the family's reports.
pub data Repeat { earlier: Size, later: Size }

// Finds the first entry that repeats an earlier one, passing over each pair that `is_excused`.
pub fn first_repeat(family: Family, is_excused: fn(Report, Report) -> Bool) -> Repeat? {
  claim if result is some(found) {
    found.earlier < found.later < family.reports.size
      and is_repeat(family.reports[found.earlier], family.reports[found.later], family)
      and not is_excused(family.reports[found.earlier], family.reports[found.later])
  } else {
    every later in 0..family.reports.size {
      every earlier in 0..later {
        if is_repeat(family.reports[earlier], family.reports[later], family) {
          is_excused(family.reports[earlier], family.reports[later])
        }
      }
    }
  }

  reports = family.reports
  headings = reports.map(report => heading_of(report))
  var entered = Map<Heading, List<Size>>()
  for at, report in reports {
    // The map lists the reports that are done, each under its heading.
    invariant every done in 0..at {
      entered.get(headings[done]) is some(positions) and positions.has(done)
    }

    invariant every heading, positions in entered {
      every done in positions { done < at and headings[done] == heading }
    }

    invariant every later in 0..at {
      every done in 0..later {
        if is_repeat(reports[done], reports[later], family) {
          is_excused(reports[done], reports[later])
        }
      }
    }

    edit earlier = entered.get_or_insert(headings[at], [])
    repeated = earlier.first_where(done => {
      not are_told_apart(reports[done], report, family) and not is_excused(reports[done], report)
    })

    if repeated is some(done) { return Repeat { earlier: done, later: at } }
    earlier.push(at)
  }

  none
}

pub fn are_repeats(a: Report, b: Report, family: Family) -> Bool {
  claim result == is_repeat(a, b, family)

  heading_of(a) == heading_of(b) and not are_told_apart(a, b, family)
}

data Heading { number: Text, test: TestId, sample: Text }

fn heading_of(report: Report) -> Heading {
  Heading {
    number: spelling.name_key(report.number),
    test: report.test,
    sample: spelling.name_key(report.sample),
  }
}

fn are_told_apart(a: Report, b: Report, family: Family) -> Bool {
  family.components.any(component => coverage.link(a.build, b.build, component.id) == :different)
}
