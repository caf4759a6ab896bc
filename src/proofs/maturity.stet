part of maturity

// A change to one paper makes no difference, if it leaves that paper's mature part alone.
pub proof fn same_mature_papers(
  before: [Paper],
  after: [Paper],
  at: Size,
  fields: ProposalFields,
  cutoff: Cutoff,
) {
  require at < after.size and after.size == before.size and after.without(at) == before.without(at)
  require mature_paper(after[at], fields, cutoff) == mature_paper(before[at], fields, cutoff)

  claim after.filter_map(paper => mature_paper(paper, fields, cutoff))
    == before.filter_map(paper => mature_paper(paper, fields, cutoff))

  (earlier, later) = (before[..at], before[at + 1..])
  prove after == earlier + [after[at]] + later
}

pub proof fn unused_fields_change_no_experiment(
  experiments: [Experiment],
  before: ProposalFields,
  after: ProposalFields,
  cutoff: Cutoff,
) {
  require have_same_fields(experiments, before, after)

  claim without_recent(experiments, after, cutoff) == without_recent(experiments, before, cutoff)

  if experiments.size > 0 {
    unused_fields_change_no_experiment(experiments[..experiments.size - 1], before, after, cutoff)
  }
}

pub proof fn unused_fields_change_no_paper(
  papers: [Paper],
  before: ProposalFields,
  after: ProposalFields,
  cutoff: Cutoff,
) {
  require every paper in papers { have_same_fields(paper.experiments, before, after) }

  claim papers_without_recent(papers, after, cutoff)
    == papers_without_recent(papers, before, cutoff)
  claim every paper in papers_without_recent(papers, before, cutoff) {
    have_same_fields(paper.experiments, before, after)
  }

  if papers.last() is some(last) {
    unused_fields_change_no_experiment(last.experiments, before, after, cutoff)
    unused_fields_change_no_paper(papers[..papers.size - 1], before, after, cutoff)
  }
}
