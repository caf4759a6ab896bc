part of progress

// Counting by each experiment's first paper is the same as looking at all of its papers.
proof fn first_papers_decide(
  own: [Experiment],
  papers: [Paper],
  first_papers: Map<Int, Date>,
  row: Cohort,
) {
  require every id: Int { is_first_paper(first_papers.get(id), id, papers) }
  require counts_outcomes(row, own.map(used => Outcome {
    ended_on: used.ended_on,
    first_paper_on: first_papers.get(used.id),
  }))

  claim row.published_so_far == own.count(used => papers.any(paper => uses(paper, used.id)))
  claim every step in row.after { is_step_of(step, own, papers) }

  prove every step in row.after { is_step_of(step, own, papers) } by {
    count_same(
      own,
      used => was_in_time(
        Outcome { ended_on: used.ended_on, first_paper_on: first_papers.get(used.id) },
        step.years,
      ),
      used => had_published(used, step.years, papers),
    )
  }
}

// Each experiment is in one row, so adding up a column counts it once.
proof fn column_is_step(
  step: Step,
  cohorts: [Cohort],
  experiments: [Experiment],
  papers: [Paper],
  today: Date,
) {
  require cohorts.all_distinct(row => row.year)
  require every used in experiments { cohorts.any(row => row.year == used.ended_on.year) }
  require every row in cohorts { is_row_of(row, experiments, papers, today) }
  require step.years >= 1 and is_pooled(step, cohorts)
  require any row in cohorts { row.after.size >= step.years }

  claim step.experiments > 0
    and is_step_of(step, old_enough(experiments, step.years, today), papers)

  years = step.years
  sums.by_keys(
    experiments,
    used => used.ended_on.year,
    used => if used.ended_on.year + years < today.year { 1 } else { 0 },
    cohorts,
    row => row.year,
    row => if row.after.get(years - 1) is some(own) { own.experiments } else { 0 },
  )
  sums.by_keys(
    experiments,
    used => used.ended_on.year,
    used => if used.ended_on.year + years < today.year and had_published(used, years, papers) {
      1
    } else {
      0
    },
    cohorts,
    row => row.year,
    row => if row.after.get(years - 1) is some(own) { own.published } else { 0 },
  )
}
