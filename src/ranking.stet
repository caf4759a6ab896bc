// Ranks the beamlines by output per shift or against their groups, from mature experiments alone.
import json { Json }
import ./due { Scope, sums_of }
import ./groups { Expectation }
import ./ledger { Entry, Measure, Totals }
import ./maturity { Cutoff, is_recent }
import ./records { Amount, Beamline, Experiment, Group, Paper, Records }
import ./shares
import ./sums

part proofs/ranking

pub type RankBy = per_shift | relative
pub RankBy is Json

pub type MinShifts = Int where 1 <= it <= 1_000_000

// The years are those of the experiments, and both ends are included.
pub data Terms {
  cutoff: Cutoff,
  measure: Measure,
  rank_by: RankBy = :per_shift,
  from_year: Int? = none,
  to_year: Int? = none,
  min_shifts: MinShifts? = none,
}

// It has fewer places than a credit, so that the spare billionth of a third seldom breaks a tie.
pub type Score = Decimal(6)

// A beamline with too few shifts, or without the score that's ranked by, has no rank. That isn't
// the same as coming last.
pub data Standing {
  rank: Int?,
  id: Int,
  name: Text,
  per_shift: Score?,
  expected: Amount,
  relative: Score?,
  shifts_alone: Int,
  totals: Totals,
}

pub Standing is Json { writes_null = true }

// The score that it competes with. Only mature shifts count towards the minimum, or a recent
// experiment could give this beamline a rank, and so lower another's.
fn Standing.score(self, terms: Terms) -> Score? {
  if terms.min_shifts is some(least) and @totals.shifts < least { return none }
  match terms.rank_by {
    :per_shift => @per_shift
    :relative => @relative
  }
}

pub fn standings(lab: Records, terms: Terms) -> List<Standing> {
  // Each beamline has one line.
  claim is_permutation(result.map(line => beamline_of(line)), lab.beamlines)

  // It holds the output of that beamline's mature experiments in the range of years.
  spec experiments = maturity.without_recent(lab.experiments, terms.cutoff)
  spec papers = maturity.papers_without_recent(lab.papers, terms.cutoff)
  claim every line in result {
    sums_of(line.totals) == due.output(scope_of(line.id, terms), experiments, papers)
  }

  // Its score is that output over those shifts, and its rank and its place follow from the scores.
  claim every line in result {
    has_its_score(line, terms.measure) and has_its_rank(line, result, terms)
  }

  claim is_best_first(result)

  // A beamline with too few shifts has no rank, and only those with a rank push another down.
  claim if terms.min_shifts is some(least) {
    every line in result { line.totals.shifts >= least or line.rank is none }
  }

  claim leaves_no_gaps(result)

  // Over all years, each paper that has a mature experiment counts once across the lines.
  claim if is_for_all_years(terms) and lists_each_beamline_once(lab) {
    result.sum(line => line.totals.credit.units)
      == 1_000_000_000 * lab.papers.count(
        paper => paper.experiments.any(used => not is_recent(used, terms.cutoff))
      )
  }

  // What's expected of it is its shares of its groups, and `relative` is its output over that.
  spec mature = maturity.mature_part(lab, terms.cutoff)
  claim if is_whole(lab) {
    every line in result { has_its_shares(line, mature, terms) }
  }

  claim every line in result { has_its_relative(line, terms.measure) }

  // Exactly as much is expected of the beamlines as they produced.
  claim if is_whole(lab) {
    result.sum(line => line.expected.units) == result.sum(line => output_of(line, terms.measure))
  }

  // A beamline that does as well as its groups isn't punished for being new, or for a slow field.
  claim if is_whole(lab) {
    every line in result {
      if output_of(line, terms.measure) > 0 and matches_its_groups(line.id, mature, terms) {
        line.relative == 1
      }
    }
  }

  prove if is_whole(lab) { is_whole(mature) }
  in_order(score_all(maturity.mature_part(lab, terms.cutoff), terms), terms)
}

spec fn is_for_all_years(terms: Terms) -> Bool { terms.from_year is none and terms.to_year is none }

// The database's keys see to this.
spec fn lists_each_beamline_once(lab: Records) -> Bool {
  lab.beamlines.all_distinct(beamline => beamline.id) and every paper in lab.papers {
    every used in paper.experiments {
      any beamline in lab.beamlines { beamline.id == used.beamline_id }
    }
  }
}

// Whatever is referred to is listed, and no beamline twice. The database's keys see to this too.
spec fn is_whole(lab: Records) -> Bool {
  lab.beamlines.all_distinct(beamline => beamline.id)
    and (every used in lab.experiments {
      any beamline in lab.beamlines { beamline.id == used.beamline_id }
    })
    and every paper in lab.papers {
      every used in paper.experiments { lab.experiments.has(used) }
    }
}

spec fn beamline_of(line: Standing) -> Beamline { Beamline { id: line.id, name: line.name } }

spec fn scope_of(beamline_id: Int, terms: Terms) -> Scope {
  Scope { beamline_id, from_year: terms.from_year, to_year: terms.to_year }
}

spec fn has_its_score(line: Standing, measure: Measure) -> Bool {
  is_score(line.per_shift, line.totals, measure)
}

// It's output / shifts, to the nearest millionth. The output is in billionths.
spec fn is_score(per_shift: Score?, totals: Totals, measure: Measure) -> Bool {
  millionths = per_shift?.units else return totals.shifts == 0
  output = if measure is :credit { totals.credit.units } else { totals.weighted_credit.units }
  totals.shifts > 0 and (millionths * 1_000 * totals.shifts - output).abs() <= 500 * totals.shifts
}

spec fn output_of(line: Standing, measure: Measure) -> Int {
  due.measured(sums_of(line.totals), measure)
}

spec fn groups_in_range(experiments: [Experiment], terms: Terms) -> [Group] {
  years = Scope { from_year: terms.from_year, to_year: terms.to_year }
  due.groups_of(experiments.filter(used => due.is_about(years, used)))
}

spec fn has_its_shares(line: Standing, lab: Records, terms: Terms) -> Bool {
  any at, beamline in lab.beamlines {
    beamline.id == line.id and (line.expected.units, line.shifts_alone) == due_at(at, lab, terms)
  }
}

spec fn due_at(at: Int, lab: Records, terms: Terms) -> (Int, Int) {
  opaque
  pools = groups_in_range(lab.experiments, terms).map(group => due.pool(group, terms.measure, lab))
  (pools.sum(pool => due.share_of(pool, at)), pools.sum(pool => due.shifts_alone(pool, at)))
}

// In each group, its output over its shifts is the group's output over the group's shifts.
spec fn matches_its_groups(beamline_id: Int, lab: Records, terms: Terms) -> Bool {
  opaque
  every group in groups_in_range(lab.experiments, terms) {
    own = due.output(Scope { beamline_id, group }, lab.experiments, lab.papers)
    pool = due.pool(group, terms.measure, lab)
    due.measured(own, terms.measure) * pool.shifts.sum() == pool.output * own.shifts
  }
}

spec fn has_its_relative(line: Standing, measure: Measure) -> Bool {
  is_ratio(line.relative, output_of(line, measure), line.expected.units)
}

// It's output / expected, to the nearest millionth. A half rounds up.
spec fn is_ratio(relative: Score?, output: Int, expected: Int) -> Bool {
  millionths = relative?.units else return expected == 0
  -expected < 2 * (millionths * expected - output * 1_000_000) <= expected
}

spec fn has_its_rank(line: Standing, lines: [Standing], terms: Terms) -> Bool {
  if is_too_small(line, terms) { return line.rank is none }
  own = chosen_score(line, terms.rank_by) else return line.rank is none
  line.rank is some(rank) and rank == 1 + lines.count(other => beats(other, own, terms))
}

spec fn is_too_small(line: Standing, terms: Terms) -> Bool {
  terms.min_shifts is some(least) and line.totals.shifts < least
}

spec fn chosen_score(line: Standing, rank_by: RankBy) -> Score? {
  if rank_by is :relative { line.relative } else { line.per_shift }
}

// Those with no rank come last.
spec fn is_best_first(lines: [Standing]) -> Bool {
  every at in 1..lines.size {
    lines[at].rank is none
      or (lines[at - 1].rank is some(above) and lines[at].rank is some(own) and above <= own)
  }
}

// Each place above a line is held by a line with a better rank.
spec fn leaves_no_gaps(lines: [Standing]) -> Bool {
  every line in lines {
    if line.rank is some(own) {
      own == 1 + lines.count(other => other.rank is some(theirs) and theirs < own)
    }
  }
}

// Every beamline's figures, with no ranks yet.
fn score_all(lab: Records, terms: Terms) -> List<Standing> {
  claim result.map(line => beamline_of(line)) == lab.beamlines
  claim every line in result {
    sums_of(line.totals) == due.output(scope_of(line.id, terms), lab.experiments, lab.papers)
  }

  claim every line in result { has_its_score(line, terms.measure) }
  claim if is_for_all_years(terms) and lists_each_beamline_once(lab) {
    result.sum(line => line.totals.credit.units) == 1_000_000_000 * lab.papers.size
  }

  claim every line in result { has_its_relative(line, terms.measure) }
  claim if is_whole(lab) { is_shared_out(result, lab, terms) }

  entries = ledger.entries(lab.experiments, lab.papers)
  spec booked = entries
  covered = entries.filter(entry => terms.covers(entry.year))
  expectations = groups.expectations(lab.beamlines, covered, terms.measure)
  own = by_beamline(covered)
  scored = List.filled_by(
    lab.beamlines.size,
    at => unranked(lab.beamlines[at], own, expectations[at], terms.measure),
  )
  prove every line in scored {
    sums_of(line.totals) == ledger.sum_in(booked, scope_of(line.id, terms))
  } by {
    ledger.only_its_own(
      booked,
      entry => terms.covers(entry.year),
      Scope { beamline_id: line.id },
      scope_of(line.id, terms),
    )
  }

  prove every line in scored { has_its_score(line, terms.measure) }
  prove every at, line in scored { beamline_of(line) == lab.beamlines[at] }
  prove scored.map(line => beamline_of(line)) == lab.beamlines
  prove if is_for_all_years(terms) and lists_each_beamline_once(lab) {
    scored.sum(line => line.totals.credit.units) == booked.sum(entry => entry.totals.credit.units)
  } by {
    prove every at, line in scored { line.id == lab.beamlines[at].id }
    sums.by_keys(
      booked,
      entry => entry.beamline_id,
      entry => entry.totals.credit.units,
      scored,
      line => line.id,
      line => line.totals.credit.units,
    )
  }

  prove every line in scored { has_its_relative(line, terms.measure) }
  prove if is_whole(lab) { agrees_with_records(covered, lab, terms) } by {
    covered_entries_agree(booked, lab, terms)
  }

  prove every at, line in scored {
    line.id == lab.beamlines[at].id
      and line.expected == expectations[at].expected
      and line.shifts_alone == expectations[at].shifts_alone
      and sums_of(line.totals) == ledger.sum_in(covered, Scope { beamline_id: line.id })
  }

  prove if is_whole(lab) { is_shared_out(scored, lab, terms) } by {
    lines_have_their_shares(scored, expectations, covered, lab, terms)
  }

  scored
}

fn by_beamline(entries: [Entry]) -> Map<Int, List<Entry>> {
  claim every id: Int {
    ledger.sum_in(result.get(id) else [], Scope {})
      == ledger.sum_in(entries, Scope { beamline_id: id })
  }

  claim every _, own in result {
    every entry in own { entries.has(entry) }
  }

  booked = entries.group_by(entry => entry.beamline_id)
  prove every id: Int {
    ledger.sum_in(booked.get(id) else [], Scope {})
      == ledger.sum_in(entries, Scope { beamline_id: id })
  } by {
    ledger.only_its_own(
      entries,
      entry => entry.beamline_id == id,
      Scope {},
      Scope { beamline_id: id },
    )
  }

  booked
}

fn unranked(
  beamline: Beamline,
  booked: Map<Int, List<Entry>>,
  expectation: Expectation,
  measure: Measure,
) -> Standing {
  spec own = booked.get(beamline.id) else []
  claim beamline_of(result) == beamline and sums_of(result.totals) == ledger.sum_in(own, Scope {})
  claim if every entry in own { ledger.has_no_debt(entry.totals) } {
    has_its_score(result, measure)
  }

  claim has_its_relative(result, measure)
  claim result.expected == expectation.expected and result.shifts_alone == expectation.shifts_alone

  totals = if booked.get(beamline.id) is some(entries) { ledger.add_up(entries) } else { Totals {} }
  Standing {
    rank: none,
    id: beamline.id,
    name: beamline.name,
    per_shift: per_shift_score(totals, measure),
    expected: expectation.expected,
    relative: relative_score(totals.output(measure), expectation.expected),
    shifts_alone: expectation.shifts_alone,
    totals,
  }
}

pub fn Terms.covers(self, year: Int) -> Bool {
  (@from_year else year) <= year <= (@to_year else year)
}

fn per_shift_score(totals: Totals, measure: Measure) -> Score? {
  claim (result is none) == (totals.shifts == 0)
  claim if ledger.has_no_debt(totals) { is_score(result, totals, measure) }

  if totals.shifts == 0 { return none }
  Score.from_ratio(totals.output(measure).units, totals.shifts * 1_000_000_000, :half_up)
    else panic("a score is at most its output")
}

fn relative_score(output: Amount, expected: Amount) -> Score? {
  require output >= 0 and expected >= 0
  claim is_ratio(result, output.units, expected.units)

  if expected == 0 { return none }
  Score.from_ratio(output.units, expected.units, :half_up)
    else panic("a relative score is at most twice the laboratory's shifts")
}

// Equal scores share a rank, and the next is skipped, as in 1, 1, 3.
fn in_order(scored: [Standing], terms: Terms) -> List<Standing> {
  claim result.size == scored.size
  claim every line in result {
    has_its_rank(line, scored, terms) and has_its_rank(line, result, terms)
  }

  claim is_best_first(result)
  claim leaves_no_gaps(result) by { ranks_follow_scores(result, terms) }

  // Nothing else about a line changes.
  claim is_permutation(result.map(line => figures_of(line)), scored.map(line => figures_of(line)))
  claim result.sum(line => line.totals.credit.units) == scored.sum(line => line.totals.credit.units)
  claim result.sum(line => line.expected.units) == scored.sum(line => line.expected.units)
  claim every measure: Measure {
    result.sum(line => output_of(line, measure)) == scored.sum(line => output_of(line, measure))
  }

  claim is_permutation(result.map(line => beamline_of(line)), scored.map(line => beamline_of(line)))
  claim every line in result {
    any given in scored { line == Standing { ..given, rank: line.rank } }
  }

  ranked = scored.map(standing => Standing {
    ..standing,
    rank: standing.score(terms)
      .map(own => 1 + scored.count(other => other.score(terms) is some(theirs) and theirs > own)),
  })

  ranked.sorted_by(standing => (standing.rank is none, standing.rank else 0))
}

spec fn beats(standing: Standing, other: Score, terms: Terms) -> Bool {
  not is_too_small(standing, terms)
    and chosen_score(standing, terms.rank_by) is some(own)
    and own > other
}

// ## A minimum of shifts changes no figure but the ranks

pub proof fn asking_for_a_minimum(lab: Records, terms: Terms) {
  spec with_minimum = standings(lab, terms)
  spec without = standings(lab, Terms { ..terms, min_shifts: none })
  claim is_permutation(
    with_minimum.map(line => figures_of(line)),
    without.map(line => figures_of(line)),
  )

  // The same lines are put in order.
  mature = maturity.mature_part(lab, terms.cutoff)
  prove score_all(mature, terms) == score_all(mature, Terms { ..terms, min_shifts: none })
}

spec fn figures_of(line: Standing) -> Standing { Standing { ..line, rank: none } }

// ## A recent experiment never lowers a rank
// It can enter the records in three ways, and none changes the standings at all.

pub proof fn recording_a_recent_experiment(
  before: Records,
  after: Records,
  at: Size,
  terms: Terms,
) {
  require after.beamlines == before.beamlines and after.papers == before.papers
  require at < after.experiments.size and after.experiments.without(at) == before.experiments
  require is_recent(after.experiments[at], terms.cutoff)

  claim standings(after, terms) == standings(before, terms)

  // The ranking is given the very same records.
  prove maturity.mature_part(after, terms.cutoff) == maturity.mature_part(before, terms.cutoff)
}

pub proof fn adding_its_paper(before: Records, after: Records, at: Size, terms: Terms) {
  require after.beamlines == before.beamlines and after.experiments == before.experiments
  require at < after.papers.size and after.papers.without(at) == before.papers
  require every used in after.papers[at].experiments { is_recent(used, terms.cutoff) }

  claim standings(after, terms) == standings(before, terms)

  // The ranking is given the very same records.
  prove maturity.mature_part(after, terms.cutoff) == maturity.mature_part(before, terms.cutoff)
}

pub proof fn linking_it_to_a_paper(
  before: Records,
  after: Records,
  at: Size,
  link: Size,
  terms: Terms,
) {
  require after.beamlines == before.beamlines and after.experiments == before.experiments
  require at < after.papers.size and after.papers.size == before.papers.size
  require after.papers.without(at) == before.papers.without(at)
  require has_one_more_link(after.papers[at], before.papers[at], link)
  require is_recent(after.papers[at].experiments[link], terms.cutoff)

  claim standings(after, terms) == standings(before, terms)

  maturity.same_mature_papers(before.papers, after.papers, at, terms.cutoff)
}

spec fn has_one_more_link(after: Paper, before: Paper, link: Size) -> Bool {
  after == Paper { ..before, experiments: after.experiments }
    and link < after.experiments.size
    and after.experiments.without(link) == before.experiments
}
