// An experiment is mature once it has had the allowed time to publish. Until then it's recent.
import time { Date }
import ./records { AllowedYears, Experiment, Paper, Records }

pub const usual_years: AllowedYears = 3

// `allowed_years` overrides every experiment's own time.
pub data Cutoff { today: Date, allowed_years: AllowedYears? = none }

pub fn Cutoff.is_mature(self, experiment: Experiment) -> Bool {
  claim result == not is_recent(experiment, self)

  ended = experiment.ended_on
  allowed = @allowed_years else experiment.field_years else usual_years
  (@today.year - ended.year, @today.month, @today.day) >= (allowed, ended.month, ended.day)
}

// The anniversary on which its time runs out is still to come. February 29's is March 1, unless
// it's in a leap year.
pub spec fn is_recent(experiment: Experiment, cutoff: Cutoff) -> Bool {
  (ended, today) = (experiment.ended_on, cutoff.today)
  due_year = ended.year + (cutoff.allowed_years else experiment.field_years else 3)
  if today.year != due_year { return today.year < due_year }
  if today.month != ended.month { today.month < ended.month } else { today.day < ended.day }
}

// The records as they would be if no recent experiment had been run. It isn't enough to leave out
// their shifts: they would still take a part of any paper that they share with a mature experiment,
// and their own papers would move the average that others are compared with.
pub fn mature_part(lab: Records, cutoff: Cutoff) -> Records {
  claim result.beamlines == lab.beamlines
  claim result.experiments == without_recent(lab.experiments, cutoff)
  claim result.papers == papers_without_recent(lab.papers, cutoff)

  // This follows, but the proof that a ranking counts each paper once needs it spelled out.
  claim result.papers.size
    == lab.papers.count(paper => paper.experiments.any(used => not is_recent(used, cutoff)))

  Records {
    beamlines: lab.beamlines,
    experiments: lab.experiments.filter(experiment => cutoff.is_mature(experiment)),
    papers: lab.papers.filter_map(paper => mature_paper(paper, cutoff)),
  }
}

pub spec fn without_recent(experiments: [Experiment], cutoff: Cutoff) -> [Experiment] {
  experiments.filter(used => not is_recent(used, cutoff))
}

pub spec fn papers_without_recent(papers: [Paper], cutoff: Cutoff) -> [Paper] {
  papers.filter_map(paper => paper_without_recent(paper, cutoff))
}

spec fn paper_without_recent(paper: Paper, cutoff: Cutoff) -> Paper? {
  if every used in paper.experiments { is_recent(used, cutoff) } { return none }
  Paper { ..paper, experiments: without_recent(paper.experiments, cutoff) }
}

fn mature_paper(paper: Paper, cutoff: Cutoff) -> Paper? {
  claim result == paper_without_recent(paper, cutoff)

  experiments = paper.experiments.filter(experiment => cutoff.is_mature(experiment))
  if experiments.is_empty() { none } else { Paper { ..paper, experiments } }
}

// A change to one paper makes no difference, if it leaves that paper's mature part alone.
pub proof fn same_mature_papers(before: [Paper], after: [Paper], at: Size, cutoff: Cutoff) {
  require at < after.size and after.size == before.size and after.without(at) == before.without(at)
  require mature_paper(after[at], cutoff) == mature_paper(before[at], cutoff)

  claim after.filter_map(paper => mature_paper(paper, cutoff))
    == before.filter_map(paper => mature_paper(paper, cutoff))

  (earlier, later) = (before[..at], before[at + 1..])
  prove after == earlier + [after[at]] + later
}
