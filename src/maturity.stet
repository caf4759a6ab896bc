// An experiment is mature once it has had the allowed time to publish. Until then it's recent.
import time { Date }
import ./records { AllowedYears, Experiment, Paper, ProposalFields, Records }

part proofs/maturity

pub const usual_years: AllowedYears = 3

// `allowed_years` overrides every experiment's own time.
pub data Cutoff { today: Date, allowed_years: AllowedYears? = none }

pub fn Cutoff.is_mature(self, experiment: Experiment, fields: ProposalFields) -> Bool {
  claim result == not is_recent(experiment, fields, self)

  ended = experiment.ended_on
  allowed = @allowed_years else fields.get(experiment.proposal_id)?.allowed_years else usual_years
  (@today.year - ended.year, @today.month, @today.day) >= (allowed, ended.month, ended.day)
}

// The anniversary on which its time runs out is still to come. February 29's is March 1, unless
// it's in a leap year.
pub spec fn is_recent(experiment: Experiment, fields: ProposalFields, cutoff: Cutoff) -> Bool {
  (ended, today) = (experiment.ended_on, cutoff.today)
  field_years = fields.get(experiment.proposal_id)?.allowed_years
  due_year = ended.year + (cutoff.allowed_years else field_years else 3)
  if today.year != due_year { return today.year < due_year }
  if today.month != ended.month { today.month < ended.month } else { today.day < ended.day }
}

// The records as they would be if no recent experiment had been run. It isn't enough to leave out
// their shifts: they would still take a part of any paper that they share with a mature experiment,
// and their own papers would move the average that others are compared with.
pub fn mature_part(lab: Records, cutoff: Cutoff) -> Records {
  claim result.beamlines == lab.beamlines and identical(result.fields, lab.fields)
  claim result.experiments == without_recent(lab.experiments, lab.fields, cutoff)
  claim result.papers == papers_without_recent(lab.papers, lab.fields, cutoff)

  // This follows, but the proof that a ranking counts each paper once needs it spelled out.
  claim result.papers.size == lab.papers.count(
    paper => paper.experiments.any(used => not is_recent(used, lab.fields, cutoff))
  )

  Records {
    beamlines: lab.beamlines,
    fields: lab.fields,
    experiments: lab.experiments.filter(experiment => cutoff.is_mature(experiment, lab.fields)),
    papers: lab.papers.filter_map(paper => mature_paper(paper, lab.fields, cutoff)),
  }
}

pub spec fn without_recent(
  experiments: [Experiment],
  fields: ProposalFields,
  cutoff: Cutoff,
) -> [Experiment] {
  experiments.filter(used => not is_recent(used, fields, cutoff))
}

pub spec fn papers_without_recent(
  papers: [Paper],
  fields: ProposalFields,
  cutoff: Cutoff,
) -> [Paper] {
  papers.filter_map(paper => paper_without_recent(paper, fields, cutoff))
}

spec fn paper_without_recent(paper: Paper, fields: ProposalFields, cutoff: Cutoff) -> Paper? {
  if every used in paper.experiments { is_recent(used, fields, cutoff) } { return none }
  Paper { ..paper, experiments: without_recent(paper.experiments, fields, cutoff) }
}

fn mature_paper(paper: Paper, fields: ProposalFields, cutoff: Cutoff) -> Paper? {
  claim result == paper_without_recent(paper, fields, cutoff)

  experiments = paper.experiments.filter(experiment => cutoff.is_mature(experiment, fields))
  if experiments.is_empty() { none } else { Paper { ..paper, experiments } }
}

pub spec fn have_same_fields(
  experiments: [Experiment],
  before: ProposalFields,
  after: ProposalFields,
) -> Bool {
  every used in experiments { after.get(used.proposal_id) == before.get(used.proposal_id) }
}
