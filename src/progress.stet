// Tables of how many experiments had published after each passing year.
import json { Json }
import time { Date }
import ./records { Experiment, Paper }

// Of `experiments`, `published` had a paper by that anniversary of their end.
pub data Step is Json { years: Int, experiments: Int, published: Int }

// The experiments of one year.
pub data Cohort is Json { year: Int, experiments: Int, published_so_far: Int, after: List<Step> }

// Each step of `overall` adds up the cohorts that have reached it.
pub data Table is Json { cohorts: List<Cohort>, overall: List<Step> }

data Outcome { ended_on: Date, first_paper_on: Date? }

pub fn tabulate(experiments: [Experiment], papers: [Paper], today: Date) -> Table {
  first_papers = first_paper_dates(papers)
  cohorts = experiments
    .map(used => Outcome { ended_on: used.ended_on, first_paper_on: first_papers.get(used.id) })
    .group_by(outcome => outcome.ended_on.year)
    .map((year, outcomes) => cohort(year, outcomes, today))
    .sorted_by(each => each.year)
  Table { cohorts, overall: pool(cohorts) }
}

fn first_paper_dates(papers: [Paper]) -> Map<Int, Date> {
  var dates = Map<Int, Date>()
  for paper in papers {
    for used in paper.experiments {
      edit first = dates.get_or_insert(used.id, paper.published_on)
      if paper.published_on < first { first = paper.published_on }
    }
  }

  dates
}

// A step waits until even an experiment of December 31 has had that long. So every step of a cohort
// is about the same experiments, and none of them is counted as late before its time.
fn cohort(year: Int, outcomes: [Outcome], today: Date) -> Cohort {
  claim result.after.size == max(today.year - year - 1, 0)
  claim every step in result.after { year + step.years < today.year }
  claim every step in result.after {
    step.experiments == outcomes.size
      and step.published == outcomes.count(outcome => outcome.has_published_within(step.years))
  }

  // The count never falls from one year to the next.
  claim every at in 1..result.after.size {
    result.after[at - 1].published <= result.after[at].published
  }

  Cohort {
    year,
    experiments: outcomes.size,
    published_so_far: outcomes.count(outcome => outcome.first_paper_on is not none),
    after: List.filled_by(max(today.year - year - 1, 0), at => Step {
      years: at + 1,
      experiments: outcomes.size,
      published: outcomes.count(outcome => outcome.has_published_within(at + 1)),
    }),
  }
}

fn Outcome.has_published_within(self, years: Int) -> Bool {
  paper = @first_paper_on else return false
  (paper.year - @ended_on.year, paper.month, paper.day) <= (years, @ended_on.month, @ended_on.day)
}

fn pool(cohorts: [Cohort]) -> List<Step> {
  cohorts
    .flat_map(each => copy each.after)
    .group_by(step => step.years)
    .map((years, steps) => Step {
      years,
      experiments: steps.sum(step => step.experiments),
      published: steps.sum(step => step.published),
    })
}
