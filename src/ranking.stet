// Ranks the beamlines by output per shift or against their groups, from mature experiments alone.
import json { Json }
import ./due { Scope, sums_of }
import ./groups { Expectation }
import ./ledger { Entry, Measure, Totals }
import ./maturity { Cutoff, is_recent }
import ./records { Amount, Beamline, Experiment, Paper, Records }
import ./sums

pub type RankBy = per_shift | relative
pub RankBy is Json

// The years are those of the experiments, and both ends are included.
pub data Terms {
  cutoff: Cutoff,
  measure: Measure,
  rank_by: RankBy = :per_shift,
  from_year: Int? = none,
  to_year: Int? = none,
}

// It has fewer places than a credit, so that the spare billionth of a third seldom breaks a tie.
pub type Score = Decimal(6)

// A beamline without the score that's ranked by has no rank, which isn't the same as coming last.
pub data Standing {
  rank: Int?,
  id: Int,
  name: Text,
  per_shift: Score?,
  expected: Amount,
  relative: Score?,
  shifts_alone: Int,
  totals: Totals,
}

pub Standing is Json { writes_null = true }

fn Standing.score(self, rank_by: RankBy) -> Score? {
  match rank_by {
    :per_shift => @per_shift
    :relative => @relative
  }
}

pub fn standings(lab: Records, terms: Terms) -> List<Standing> {
  // Each beamline has one line.
  claim is_permutation(result.map(line => beamline_of(line)), lab.beamlines)

  // It holds the output of that beamline's mature experiments in the range of years.
  spec experiments = maturity.without_recent(lab.experiments, terms.cutoff)
  spec papers = maturity.papers_without_recent(lab.papers, terms.cutoff)
  claim every line in result {
    sums_of(line.totals) == due.output(scope_of(line.id, terms), experiments, papers)
  }

  // Its score is that output over those shifts, and its rank and its place follow from the scores.
  claim every line in result {
    has_its_score(line, terms.measure) and has_its_rank(line, result, terms.rank_by)
  }

  claim is_best_first(result)

  // Over all years, each paper that has a mature experiment counts once across the lines.
  claim if is_for_all_years(terms) and lists_each_beamline_once(lab) {
    result.sum(line => line.totals.credit.units)
      == 1_000_000_000 * lab.papers.count(
        paper => paper.experiments.any(used => not is_recent(used, terms.cutoff))
      )
  }

  rank_all(maturity.mature_part(lab, terms.cutoff), terms)
}

spec fn is_for_all_years(terms: Terms) -> Bool { terms.from_year is none and terms.to_year is none }

// The database's keys see to this.
spec fn lists_each_beamline_once(lab: Records) -> Bool {
  lab.beamlines.all_distinct(beamline => beamline.id) and every paper in lab.papers {
    every used in paper.experiments {
      any beamline in lab.beamlines { beamline.id == used.beamline_id }
    }
  }
}

spec fn beamline_of(line: Standing) -> Beamline { Beamline { id: line.id, name: line.name } }

spec fn scope_of(beamline_id: Int, terms: Terms) -> Scope {
  Scope { beamline_id, from_year: terms.from_year, to_year: terms.to_year }
}

spec fn has_its_score(line: Standing, measure: Measure) -> Bool {
  is_score(line.per_shift, line.totals, measure)
}

// It's output / shifts, to the nearest millionth. The output is in billionths.
spec fn is_score(per_shift: Score?, totals: Totals, measure: Measure) -> Bool {
  millionths = per_shift?.units else return totals.shifts == 0
  output = if measure is :credit { totals.credit.units } else { totals.weighted_credit.units }
  totals.shifts > 0 and (millionths * 1_000 * totals.shifts - output).abs() <= 500 * totals.shifts
}

spec fn has_its_rank(line: Standing, lines: [Standing], rank_by: RankBy) -> Bool {
  own = chosen_score(line, rank_by) else return line.rank is none
  line.rank is some(rank) and rank == 1 + lines.count(other => beats(other, own, rank_by))
}

spec fn chosen_score(line: Standing, rank_by: RankBy) -> Score? {
  if rank_by is :relative { line.relative } else { line.per_shift }
}

// Those with no rank come last.
spec fn is_best_first(lines: [Standing]) -> Bool {
  every at in 1..lines.size {
    lines[at].rank is none
      or (lines[at - 1].rank is some(above) and lines[at].rank is some(own) and above <= own)
  }
}

fn rank_all(lab: Records, terms: Terms) -> List<Standing> {
  claim is_permutation(result.map(line => beamline_of(line)), lab.beamlines)
  claim every line in result {
    sums_of(line.totals) == due.output(scope_of(line.id, terms), lab.experiments, lab.papers)
  }

  claim every line in result {
    has_its_score(line, terms.measure) and has_its_rank(line, result, terms.rank_by)
  }

  claim is_best_first(result)
  claim if is_for_all_years(terms) and lists_each_beamline_once(lab) {
    result.sum(line => line.totals.credit.units) == 1_000_000_000 * lab.papers.size
  }

  entries = ledger.entries(lab.experiments, lab.papers)
  spec booked = entries
  covered = entries.filter(entry => terms.covers(entry.year))
  expectations = groups.expectations(lab.beamlines, covered, terms.measure)
  own = by_beamline(covered)
  scored = List.filled_by(
    lab.beamlines.size,
    at => unranked(lab.beamlines[at], own, expectations[at], terms.measure),
  )
  prove every line in scored {
    sums_of(line.totals) == ledger.sum_in(booked, scope_of(line.id, terms))
  } by {
    ledger.only_its_own(
      booked,
      entry => terms.covers(entry.year),
      Scope { beamline_id: line.id },
      scope_of(line.id, terms),
    )
  }

  prove every line in scored { has_its_score(line, terms.measure) }
  prove every at, line in scored { beamline_of(line) == lab.beamlines[at] }
  prove scored.map(line => beamline_of(line)) == lab.beamlines
  prove if is_for_all_years(terms) and lists_each_beamline_once(lab) {
    scored.sum(line => line.totals.credit.units) == booked.sum(entry => entry.totals.credit.units)
  } by {
    prove every at, line in scored { line.id == lab.beamlines[at].id }
    sums.by_keys(
      booked,
      entry => entry.beamline_id,
      entry => entry.totals.credit.units,
      scored,
      line => line.id,
      line => line.totals.credit.units,
    )
  }

  in_order(scored, terms.rank_by)
}

fn by_beamline(entries: [Entry]) -> Map<Int, List<Entry>> {
  claim every id: Int {
    ledger.sum_in(result.get(id) else [], Scope {})
      == ledger.sum_in(entries, Scope { beamline_id: id })
  }

  claim every _, own in result {
    every entry in own { entries.has(entry) }
  }

  booked = entries.group_by(entry => entry.beamline_id)
  prove every id: Int {
    ledger.sum_in(booked.get(id) else [], Scope {})
      == ledger.sum_in(entries, Scope { beamline_id: id })
  } by {
    if not booked.has(id) { filter_none(entries, entry => entry.beamline_id == id) }
    prove (booked.get(id) else []) == entries.filter(entry => entry.beamline_id == id)
    ledger.only_its_own(
      entries,
      entry => entry.beamline_id == id,
      Scope {},
      Scope { beamline_id: id },
    )
  }

  booked
}

fn unranked(
  beamline: Beamline,
  booked: Map<Int, List<Entry>>,
  expectation: Expectation,
  measure: Measure,
) -> Standing {
  spec own = booked.get(beamline.id) else []
  claim beamline_of(result) == beamline and sums_of(result.totals) == ledger.sum_in(own, Scope {})
  claim if every entry in own { ledger.has_no_debt(entry.totals) } {
    has_its_score(result, measure)
  }

  totals = if booked.get(beamline.id) is some(entries) { ledger.add_up(entries) } else { Totals {} }
  Standing {
    rank: none,
    id: beamline.id,
    name: beamline.name,
    per_shift: per_shift_score(totals, measure),
    expected: expectation.expected,
    relative: relative_score(totals.output(measure), expectation.expected),
    shifts_alone: expectation.shifts_alone,
    totals,
  }
}

pub fn Terms.covers(self, year: Int) -> Bool {
  (@from_year else year) <= year <= (@to_year else year)
}

fn per_shift_score(totals: Totals, measure: Measure) -> Score? {
  claim (result is none) == (totals.shifts == 0)
  claim if ledger.has_no_debt(totals) { is_score(result, totals, measure) }

  if totals.shifts == 0 { return none }
  Score.from_ratio(totals.output(measure).units, totals.shifts * 1_000_000_000, :half_up)
    else panic("a score is at most its output")
}

fn relative_score(output: Amount, expected: Amount) -> Score? {
  if expected == 0 { return none }
  Score.from_ratio(output.units, expected.units, :half_up)
    else panic("a relative score is at most twice the laboratory's shifts")
}

// Equal scores share a rank, and the next is skipped, as in 1, 1, 3.
fn in_order(scored: [Standing], rank_by: RankBy) -> List<Standing> {
  claim result.size == scored.size
  claim every line in result {
    has_its_rank(line, scored, rank_by) and has_its_rank(line, result, rank_by)
  }

  claim is_best_first(result)

  // Nothing else about a line changes.
  claim result.sum(line => line.totals.credit.units) == scored.sum(line => line.totals.credit.units)
  claim is_permutation(result.map(line => beamline_of(line)), scored.map(line => beamline_of(line)))
  claim every line in result {
    any given in scored { line == Standing { ..given, rank: line.rank } }
  }

  ranked = scored.map(standing => Standing {
    ..standing,
    rank: standing.score(rank_by)
      .map(own => 1 + scored.count(other => other.score(rank_by) is some(theirs) and theirs > own)),
  })

  ranked.sorted_by(standing => (standing.rank is none, standing.rank else 0))
}

spec fn beats(standing: Standing, other: Score, rank_by: RankBy) -> Bool {
  chosen_score(standing, rank_by) is some(own) and own > other
}

// ## A recent experiment never lowers a rank
// It can enter the records in three ways, and none changes the standings at all.

pub proof fn recording_a_recent_experiment(
  before: Records,
  after: Records,
  at: Size,
  terms: Terms,
) {
  require after.beamlines == before.beamlines and after.papers == before.papers
  require at < after.experiments.size and after.experiments.without(at) == before.experiments
  require is_recent(after.experiments[at], terms.cutoff)

  claim standings(after, terms) == standings(before, terms)

  // The ranking is given the very same records.
  prove maturity.mature_part(after, terms.cutoff) == maturity.mature_part(before, terms.cutoff)
}

pub proof fn adding_its_paper(before: Records, after: Records, at: Size, terms: Terms) {
  require after.beamlines == before.beamlines and after.experiments == before.experiments
  require at < after.papers.size and after.papers.without(at) == before.papers
  require every used in after.papers[at].experiments { is_recent(used, terms.cutoff) }

  claim standings(after, terms) == standings(before, terms)

  // The ranking is given the very same records.
  prove maturity.mature_part(after, terms.cutoff) == maturity.mature_part(before, terms.cutoff)
}

pub proof fn linking_it_to_a_paper(
  before: Records,
  after: Records,
  at: Size,
  link: Size,
  terms: Terms,
) {
  require after.beamlines == before.beamlines and after.experiments == before.experiments
  require at < after.papers.size and after.papers.size == before.papers.size
  require after.papers.without(at) == before.papers.without(at)
  require has_one_more_link(after.papers[at], before.papers[at], link)
  require is_recent(after.papers[at].experiments[link], terms.cutoff)

  claim standings(after, terms) == standings(before, terms)

  maturity.same_mature_papers(before.papers, after.papers, at, terms.cutoff)
}

spec fn has_one_more_link(after: Paper, before: Paper, link: Size) -> Bool {
  after == Paper { ..before, experiments: after.experiments }
    and link < after.experiments.size
    and after.experiments.without(link) == before.experiments
}
