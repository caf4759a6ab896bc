// The terms that a ranking's claims use, and the claims that compare two rankings. None of it runs.
part of ranking

// ## What some claims suppose

spec fn is_for_all_years(terms: Terms) -> Bool { terms.from_year is none and terms.to_year is none }

// No beamline is listed twice, and each one behind a paper is listed. `is_whole` implies this. But
// it's all that a paper needs to count once, so that claim supposes no more.
spec fn has_a_line_for_each_credit(lab: Records) -> Bool {
  lab.beamlines.all_distinct(beamline => beamline.id) and every paper in lab.papers {
    every used in paper.experiments {
      any beamline in lab.beamlines { beamline.id == used.beamline_id }
    }
  }
}

// Whatever is referred to is listed, and no beamline twice, as the database's keys ensure. The
// claims about groups need this much, since a paper's credit is shared by its experiments' shifts.
spec fn is_whole(lab: Records) -> Bool {
  lab.beamlines.all_distinct(beamline => beamline.id)
    and (every used in lab.experiments {
      any beamline in lab.beamlines { beamline.id == used.beamline_id }
    })
    and every paper in lab.papers {
      every used in paper.experiments { lab.experiments.has(used) }
    }
}

// ## A line's figures

spec fn beamline_of(line: Standing) -> Beamline { Beamline { id: line.id, name: line.name } }

spec fn figures_of(line: Standing) -> Standing { Standing { ..line, rank: none } }

spec fn scope_of(beamline_id: Int, terms: Terms) -> Scope {
  Scope { beamline_id, from_year: terms.from_year, to_year: terms.to_year }
}

spec fn has_its_score(line: Standing, measure: Measure) -> Bool {
  is_score(line.per_shift, line.totals, measure)
}

// It's output / shifts, to the nearest millionth. The output is in billionths.
spec fn is_score(per_shift: Score?, totals: Totals, measure: Measure) -> Bool {
  millionths = per_shift?.units else return totals.shifts == 0
  output = if measure is :credit { totals.credit.units } else { totals.weighted_credit.units }
  totals.shifts > 0 and (millionths * 1_000 * totals.shifts - output).abs() <= 500 * totals.shifts
}

spec fn output_of(line: Standing, measure: Measure) -> Int {
  due.measured(sums_of(line.totals), measure)
}

spec fn groups_in_range(lab: Records, terms: Terms) -> [Group] {
  years = Scope { from_year: terms.from_year, to_year: terms.to_year }
  due.groups_of(lab.experiments.filter(used => due.is_about(years, used)), lab.fields)
}

spec fn has_its_shares(line: Standing, lab: Records, terms: Terms) -> Bool {
  any at, beamline in lab.beamlines {
    beamline.id == line.id and (line.expected.units, line.shifts_alone) == due_at(at, lab, terms)
  }
}

spec fn due_at(at: Int, lab: Records, terms: Terms) -> (Int, Int) {
  opaque
  pools = groups_in_range(lab, terms).map(group => due.pool(group, terms.measure, lab))
  (pools.sum(pool => due.share_of(pool, at)), pools.sum(pool => due.shifts_alone(pool, at)))
}

// In each group, its output over its shifts is the group's output over the group's shifts.
spec fn matches_its_groups(beamline_id: Int, lab: Records, terms: Terms) -> Bool {
  opaque
  every group in groups_in_range(lab, terms) {
    own = due.output(due.part_of_group(beamline_id, group, lab), lab.experiments, lab.papers)
    pool = due.pool(group, terms.measure, lab)
    due.measured(own, terms.measure) * pool.shifts.sum() == pool.output * own.shifts
  }
}

spec fn has_its_relative(line: Standing, measure: Measure) -> Bool {
  is_ratio(line.relative, output_of(line, measure), line.expected.units)
}

// It's output / expected, to the nearest millionth. A half rounds up.
spec fn is_ratio(relative: Score?, output: Int, expected: Int) -> Bool {
  millionths = relative?.units else return expected == 0
  -expected < 2 * (millionths * expected - output * 1_000_000) <= expected
}

// ## Ranks

spec fn has_its_rank(line: Standing, lines: [Standing], terms: Terms) -> Bool {
  if is_too_small(line, terms) { return line.rank is none }
  own = chosen_score(line, terms.rank_by) else return line.rank is none
  line.rank is some(rank) and rank == 1 + lines.count(other => beats(other, own, terms))
}

spec fn is_too_small(line: Standing, terms: Terms) -> Bool {
  terms.min_shifts is some(least) and line.totals.shifts < least
}

spec fn chosen_score(line: Standing, rank_by: RankBy) -> Score? {
  if rank_by is :relative { line.relative } else { line.per_shift }
}

spec fn beats(standing: Standing, other: Score, terms: Terms) -> Bool {
  not is_too_small(standing, terms)
    and chosen_score(standing, terms.rank_by) is some(own)
    and own > other
}

// Those with no rank come last.
spec fn is_best_first(lines: [Standing]) -> Bool {
  every at in 1..lines.size {
    lines[at].rank is none
      or (lines[at - 1].rank is some(above) and lines[at].rank is some(own) and above <= own)
  }
}

// Each place above a line is held by a line with a better rank.
spec fn leaves_no_gaps(lines: [Standing]) -> Bool {
  every line in lines {
    if line.rank is some(own) {
      own == 1 + lines.count(other => other.rank is some(theirs) and theirs < own)
    }
  }
}

// ## A minimum of shifts changes no figure but the ranks

pub proof fn asking_for_a_minimum(lab: Records, terms: Terms) {
  spec with_minimum = standings(lab, terms)
  spec without = standings(lab, Terms { ..terms, min_shifts: none })
  claim is_permutation(
    with_minimum.map(line => figures_of(line)),
    without.map(line => figures_of(line)),
  )

  // The same lines are put in order.
  mature = maturity.mature_part(lab, terms.cutoff)
  prove score_all(mature, terms) == score_all(mature, Terms { ..terms, min_shifts: none })
}

// ## A recent experiment never lowers a rank
// It can enter the records in three ways, and none changes the standings at all.

pub proof fn recording_a_recent_experiment(
  before: Records,
  after: Records,
  at: Size,
  terms: Terms,
) {
  require after.beamlines == before.beamlines and after.papers == before.papers
  require at < after.experiments.size and after.experiments.without(at) == before.experiments
  require keeps_its_fields(before, after.fields)
  require is_recent(after.experiments[at], after.fields, terms.cutoff)

  claim if standings(before, terms) returns earlier and standings(after, terms) returns later {
    later == earlier
  }

  // The ranking is given the same records, except that the experiment's proposal may be new.
  was = maturity.mature_part(before, terms.cutoff)
  now = maturity.mature_part(after, terms.cutoff)
  maturity.unused_fields_change_no_experiment(
    before.experiments, before.fields, after.fields, terms.cutoff,
  )
  maturity.unused_fields_change_no_paper(before.papers, before.fields, after.fields, terms.cutoff)
  prove now.experiments == was.experiments and now.papers == was.papers
  unused_fields_change_no_score(was, now, terms)
  if standings(before, terms) returns earlier and standings(after, terms) returns later {
    prove later == earlier
  }
}

spec fn keeps_its_fields(lab: Records, fields: ProposalFields) -> Bool {
  maturity.have_same_fields(lab.experiments, lab.fields, fields) and every paper in lab.papers {
    maturity.have_same_fields(paper.experiments, lab.fields, fields)
  }
}

pub proof fn adding_its_paper(before: Records, after: Records, at: Size, terms: Terms) {
  require after.beamlines == before.beamlines and identical(after.fields, before.fields)
  require after.experiments == before.experiments
  require at < after.papers.size and after.papers.without(at) == before.papers
  require every used in after.papers[at].experiments { is_recent(used, after.fields, terms.cutoff) }

  claim standings(after, terms) == standings(before, terms)

  // The ranking is given the very same records.
  prove maturity.mature_part(after, terms.cutoff) == maturity.mature_part(before, terms.cutoff)
}

pub proof fn linking_it_to_a_paper(
  before: Records,
  after: Records,
  at: Size,
  link: Size,
  terms: Terms,
) {
  require after.beamlines == before.beamlines and identical(after.fields, before.fields)
  require after.experiments == before.experiments
  require at < after.papers.size and after.papers.size == before.papers.size
  require after.papers.without(at) == before.papers.without(at)
  require has_one_more_link(after.papers[at], before.papers[at], link)
  require is_recent(after.papers[at].experiments[link], after.fields, terms.cutoff)

  claim standings(after, terms) == standings(before, terms)

  maturity.same_mature_papers(before.papers, after.papers, at, after.fields, terms.cutoff)
}

spec fn has_one_more_link(after: Paper, before: Paper, link: Size) -> Bool {
  after == Paper { ..before, experiments: after.experiments }
    and link < after.experiments.size
    and after.experiments.without(link) == before.experiments
}
