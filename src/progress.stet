// Tables of how many experiments had published after each passing year.
import json { Json }
import time { Date }
import ./records { Experiment, Paper }
import ./sums

part proofs/progress

// Of `experiments`, `published` had a paper by that anniversary of their end.
pub data Step is Json { years: Int, experiments: Int, published: Int }

// The experiments of one year.
pub data Cohort is Json { year: Int, experiments: Int, published_so_far: Int, after: List<Step> }

// Each step of `overall` adds up the cohorts that have reached it.
pub data Table is Json { cohorts: List<Cohort>, overall: List<Step> }

// The experiments that a table is about. None means any.
pub data Filter { beamline_id: Int?, proposal_ids: Set<Int>? }

pub fn Filter.applied_to(self, experiments: [Experiment]) -> List<Experiment> {
  experiments.filter(used => {
    (@beamline_id is none or @beamline_id == used.beamline_id)
      and (@proposal_ids?.has(used.proposal_id) else true)
  })
}

data Outcome { ended_on: Date, first_paper_on: Date? }

pub fn tabulate(experiments: [Experiment], papers: [Paper], today: Date) -> Table {
  // Each year that has an experiment has one row, in order.
  claim every used in experiments { result.cohorts.any(row => row.year == used.ended_on.year) }
  claim every at in 1..result.cohorts.size { result.cohorts[at - 1].year < result.cohorts[at].year }
  claim every row in result.cohorts { is_row_of(row, experiments, papers, today) }

  // An overall step is about the experiments of every year that has reached it, and no others.
  claim is_numbered(result.overall)
  claim every used in experiments { today.year - used.ended_on.year - 1 <= result.overall.size }
  claim every step in result.overall {
    step.experiments > 0 and is_step_of(step, old_enough(experiments, step.years, today), papers)
  }

  first_papers = first_paper_dates(papers)
  groups = experiments.group_by(used => used.ended_on.year)
  rows = groups.map((year, own) => {
    row = cohort(year, own.map(used => outcome_of(used, first_papers)), today)
    proof first_papers_decide(own, papers, first_papers, row)
    row
  })

  prove every row in rows { is_row_of(row, experiments, papers, today) }
  prove every at, row in rows { row.year == groups.entry_list()[at].key }
  cohorts = rows.sorted_by(each => each.year)
  prove cohorts.all_distinct(row => row.year)
  prove every used in experiments { cohorts.any(row => row.year == used.ended_on.year) }
  overall = pool(cohorts)
  prove every step in overall {
    step.experiments > 0 and is_step_of(step, old_enough(experiments, step.years, today), papers)
  } by {
    column_is_step(step, cohorts, experiments, papers, today)
  }

  Table { cohorts, overall }
}

// The row counts its own year's experiments, with a step for each year that all of them have had.
spec fn is_row_of(row: Cohort, experiments: [Experiment], papers: [Paper], today: Date) -> Bool {
  own = experiments.filter(used => used.ended_on.year == row.year)
  not own.is_empty()
    and row.experiments == own.size
    and row.published_so_far == own.count(used => papers.any(paper => uses(paper, used.id)))
    and row.after.size == max(today.year - row.year - 1, 0)
    and is_numbered(row.after)
    and every step in row.after { is_step_of(step, own, papers) }
}

spec fn is_numbered(steps: [Step]) -> Bool {
  every at, step in steps { step.years == at + 1 }
}

spec fn old_enough(experiments: [Experiment], years: Int, today: Date) -> [Experiment] {
  experiments.filter(used => used.ended_on.year + years < today.year)
}

spec fn is_step_of(step: Step, experiments: [Experiment], papers: [Paper]) -> Bool {
  step.experiments == experiments.size
    and step.published == experiments.count(used => had_published(used, step.years, papers))
}

spec fn had_published(used: Experiment, years: Int, papers: [Paper]) -> Bool {
  any paper in papers {
    uses(paper, used.id) and is_by_anniversary(paper.published_on, used.ended_on, years)
  }
}

spec fn uses(paper: Paper, experiment_id: Int) -> Bool {
  any used in paper.experiments { used.id == experiment_id }
}

// The anniversary itself is in time. February 29's is February 28, unless it's in a leap year.
spec fn is_by_anniversary(date: Date, ended: Date, years: Int) -> Bool {
  due_year = ended.year + years
  is_leap = due_year % 4 == 0 and (due_year % 100 != 0 or due_year % 400 == 0)
  due_day = if ended.month == 2 and ended.day == 29 and not is_leap { 28 } else { Int(ended.day) }
  if date.year != due_year { return date.year < due_year }
  if date.month != ended.month { date.month < ended.month } else { date.day <= due_day }
}

// `first` is the earliest date of the experiment's papers, or none if it has no paper.
spec fn is_first_paper(first: Date?, experiment_id: Int, papers: [Paper]) -> Bool {
  date = first else return every paper in papers { not uses(paper, experiment_id) }
  (any paper in papers { uses(paper, experiment_id) and paper.published_on == date })
    and every paper in papers { not uses(paper, experiment_id) or date <= paper.published_on }
}

fn outcome_of(used: Experiment, first_papers: Map<Int, Date>) -> Outcome {
  Outcome { ended_on: used.ended_on, first_paper_on: first_papers.get(used.id) }
}

fn first_paper_dates(papers: [Paper]) -> Map<Int, Date> {
  claim every id: Int { is_first_paper(result.get(id), id, papers) }

  var dates = Map<Int, Date>()
  for at, paper in papers {
    // The dates are right for the papers so far, and this paper can only make its own earlier.
    invariant every id: Int { is_first_paper(dates.get(id), id, papers[..at]) }

    spec before = dates
    for link, used in paper.experiments {
      invariant every id: Int {
        if paper.experiments[..link].any(done => done.id == id) {
          dates.get(id) is some(date)
            and date
              == (if before.get(id) is some(earlier) and earlier <= paper.published_on {
                earlier
              } else {
                paper.published_on
              })
        } else {
          dates.get(id) == before.get(id)
        }
      }

      edit first = dates.get_or_insert(used.id, paper.published_on)
      if paper.published_on < first { first = paper.published_on }
    }
  }

  dates
}

// A step waits until even an experiment of December 31 has had that long. So every step of a cohort
// is about the same experiments, and none of them is counted as late before its time.
fn cohort(year: Int, outcomes: [Outcome], today: Date) -> Cohort {
  claim result.after.size == max(today.year - year - 1, 0)
  claim every step in result.after { year + step.years < today.year }
  claim result.year == year and is_numbered(result.after) and counts_outcomes(result, outcomes)

  // The count never falls from one year to the next.
  claim every at in 1..result.after.size {
    result.after[at - 1].published <= result.after[at].published
  }

  Cohort {
    year,
    experiments: outcomes.size,
    published_so_far: outcomes.count(outcome => outcome.first_paper_on is not none),
    after: List.filled_by(max(today.year - year - 1, 0), at => Step {
      years: at + 1,
      experiments: outcomes.size,
      published: outcomes.count(outcome => outcome.has_published_within(at + 1)),
    }),
  }
}

fn Outcome.has_published_within(self, years: Int) -> Bool {
  claim result == was_in_time(self, years)

  paper = @first_paper_on else return false
  (paper.year - @ended_on.year, paper.month, paper.day) <= (years, @ended_on.month, @ended_on.day)
}

spec fn counts_outcomes(row: Cohort, outcomes: [Outcome]) -> Bool {
  row.experiments == outcomes.size
    and row.published_so_far == outcomes.count(outcome => outcome.first_paper_on is not none)
    and every step in row.after {
      step.experiments == outcomes.size
        and step.published == outcomes.count(outcome => was_in_time(outcome, step.years))
    }
}

spec fn was_in_time(outcome: Outcome, years: Int) -> Bool {
  outcome.first_paper_on is some(date) and is_by_anniversary(date, outcome.ended_on, years)
}

fn pool(cohorts: [Cohort]) -> List<Step> {
  claim is_numbered(result)
  claim every step in result { is_pooled(step, cohorts) }
  claim every row in cohorts { row.after.size <= result.size }
  claim result.size == 0 or cohorts.any(row => row.after.size == result.size)

  List.filled_by(cohorts.map(row => row.after.size).max() else 0, at => Step {
    years: at + 1,
    experiments: cohorts.sum(row => row.after.get(at)?.experiments else 0),
    published: cohorts.sum(row => row.after.get(at)?.published else 0),
  })
}

spec fn is_pooled(step: Step, cohorts: [Cohort]) -> Bool {
  step.experiments == cohorts.sum(row => if row.after.get(step.years - 1) is some(own) {
    own.experiments
  } else {
    0
  })
    and step.published == cohorts.sum(row => if row.after.get(step.years - 1) is some(own) {
      own.published
    } else {
      0
    })
}
