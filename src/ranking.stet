// Ranks the beamlines by output per shift or against their groups, from mature experiments alone.
import json { Json }
import ./due { Scope, sums_of }
import ./groups { Expectation }
import ./ledger { Entry, Measure, Totals }
import ./maturity { Cutoff, is_recent }
import ./records { Amount, Beamline, Experiment, Group, Paper, ProposalFields, Records }
import ./shares
import ./sums

part specs/ranking, proofs/ranking

pub type RankBy = per_shift | relative
pub RankBy is Json

pub type MinShifts = Int where 1 <= it <= 1_000_000

// The years are those of the experiments, and both ends are included.
pub data Terms {
  cutoff: Cutoff,
  measure: Measure,
  rank_by: RankBy = :per_shift,
  from_year: Int? = none,
  to_year: Int? = none,
  min_shifts: MinShifts? = none,
}

fn Terms.covers(self, year: Int) -> Bool { (@from_year else year) <= year <= (@to_year else year) }

// It has fewer places than a credit, so that the spare billionth of a third seldom breaks a tie.
pub type Score = Decimal(6)

// A beamline with too few shifts, or without the score that's ranked by, has no rank. That isn't
// the same as coming last.
pub data Standing {
  rank: Int?,
  id: Int,
  name: Text,
  per_shift: Score?,
  expected: Amount,
  relative: Score?,
  shifts_alone: Int,
  totals: Totals,
}

pub Standing is Json { writes_null = true }

// The score that it competes with. Only mature shifts count towards the minimum, or a recent
// experiment could give this beamline a rank, and so lower another's.
fn Standing.score(self, terms: Terms) -> Score? {
  if terms.min_shifts is some(least) and @totals.shifts < least { return none }
  match terms.rank_by {
    :per_shift => @per_shift
    :relative => @relative
  }
}

pub fn standings(lab: Records, terms: Terms) -> List<Standing> {
  // Each beamline has one line.
  claim is_permutation(result.map(line => beamline_of(line)), lab.beamlines)

  // It holds the output of that beamline's mature experiments in the range of years.
  spec experiments = maturity.without_recent(lab.experiments, lab.fields, terms.cutoff)
  spec papers = maturity.papers_without_recent(lab.papers, lab.fields, terms.cutoff)
  claim every line in result {
    sums_of(line.totals) == due.output(scope_of(line.id, terms), experiments, papers)
  }

  // Its score is that output over those shifts, and its rank and its place follow from the scores.
  claim every line in result {
    has_its_score(line, terms.measure) and has_its_rank(line, result, terms)
  }

  claim is_best_first(result)

  // A beamline with too few shifts has no rank, and only those with a rank push another down.
  claim if terms.min_shifts is some(least) {
    every line in result { line.totals.shifts >= least or line.rank is none }
  }

  claim leaves_no_gaps(result)

  // Over all years, each paper that has a mature experiment counts once across the lines.
  claim if is_for_all_years(terms) and has_a_line_for_each_credit(lab) {
    result.sum(line => line.totals.credit.units)
      == 1_000_000_000 * lab.papers.count(
        paper => paper.experiments.any(used => not is_recent(used, lab.fields, terms.cutoff))
      )
  }

  // What's expected of it is its shares of its groups, and `relative` is its output over that.
  spec mature = maturity.mature_part(lab, terms.cutoff)
  claim if is_whole(lab) {
    every line in result { has_its_shares(line, mature, terms) }
  }

  claim every line in result { has_its_relative(line, terms.measure) }

  // Exactly as much is expected of the beamlines as they produced.
  claim if is_whole(lab) {
    result.sum(line => line.expected.units) == result.sum(line => output_of(line, terms.measure))
  }

  // A beamline that does as well as its groups isn't punished for being new, or for a slow field.
  claim if is_whole(lab) {
    every line in result {
      if output_of(line, terms.measure) > 0 and matches_its_groups(line.id, mature, terms) {
        line.relative == 1
      }
    }
  }

  prove if is_whole(lab) { is_whole(mature) }
  in_order(score_all(maturity.mature_part(lab, terms.cutoff), terms), terms)
}

// How many experiments in the range of years `standings` leaves out.
pub fn count_recent(lab: Records, terms: Terms) -> Int {
  lab.experiments.count(
    used => terms.covers(used.ended_on.year) and not terms.cutoff.is_mature(used, lab.fields)
  )
}

// Every beamline's figures, with no ranks yet.
fn score_all(lab: Records, terms: Terms) -> List<Standing> {
  claim are_scored(result, lab, terms)

  entries = ledger.entries(lab.experiments, lab.papers)
  covered = entries.filter(entry => terms.covers(entry.year))
  expectations = groups.expectations(lab, covered, terms.measure)
  own = by_beamline(covered)
  lines = List.filled_by(
    lab.beamlines.size,
    at => unranked(lab.beamlines[at], own, expectations[at], terms.measure),
  )
  proof lines_are_scored(lines, expectations, entries, lab, terms)
  lines
}

fn by_beamline(entries: [Entry]) -> Map<Int, List<Entry>> {
  claim every id: Int {
    ledger.sum_in(result.get(id) else [], Scope {})
      == ledger.sum_in(entries, Scope { beamline_id: id })
  } by {
    a_beamline_has_its_own(entries, id)
  }

  claim every _, own in result {
    every entry in own { entries.has(entry) }
  }

  entries.group_by(entry => entry.beamline_id)
}

fn unranked(
  beamline: Beamline,
  booked: Map<Int, List<Entry>>,
  expectation: Expectation,
  measure: Measure,
) -> Standing {
  spec own = booked.get(beamline.id) else []
  claim beamline_of(result) == beamline and sums_of(result.totals) == ledger.sum_in(own, Scope {})
  claim if ledger.has_no_debt(result.totals) { has_its_score(result, measure) }
  claim has_its_relative(result, measure)
  claim result.expected == expectation.expected and result.shifts_alone == expectation.shifts_alone

  totals = if booked.get(beamline.id) is some(entries) { ledger.add_up(entries) } else { Totals {} }
  Standing {
    rank: none,
    id: beamline.id,
    name: beamline.name,
    per_shift: per_shift_score(totals, measure),
    expected: expectation.expected,
    relative: relative_score(totals.output(measure), expectation.expected),
    shifts_alone: expectation.shifts_alone,
    totals,
  }
}

fn per_shift_score(totals: Totals, measure: Measure) -> Score? {
  claim (result is none) == (totals.shifts == 0)
  claim if ledger.has_no_debt(totals) { is_score(result, totals, measure) }

  if totals.shifts == 0 { return none }
  Score.from_ratio(totals.output(measure).units, totals.shifts * 1_000_000_000, :half_up)
    else panic("a score is at most its output")
}

fn relative_score(output: Amount, expected: Amount) -> Score? {
  require output >= 0 and expected >= 0
  claim is_ratio(result, output.units, expected.units)

  if expected == 0 { return none }
  Score.from_ratio(output.units, expected.units, :half_up)
    else panic("a relative score is at most twice the laboratory's shifts")
}

// Equal scores share a rank, and the next is skipped, as in 1, 1, 3.
fn in_order(scored: [Standing], terms: Terms) -> List<Standing> {
  claim every line in result { has_its_rank(line, result, terms) }
  claim is_best_first(result)
  claim leaves_no_gaps(result) by { ranks_follow_scores(result, terms) }

  // Nothing else about a line changes.
  claim is_permutation(result.map(line => figures_of(line)), scored.map(line => figures_of(line)))

  // These follow from that, but the proof of `standings` needs them spelled out.
  claim is_permutation(result.map(line => beamline_of(line)), scored.map(line => beamline_of(line)))
  claim have_same_totals(result, scored, terms.measure)
  claim every line in result {
    any given in scored { line == Standing { ..given, rank: line.rank } }
  }

  ranked = scored.map(standing => Standing {
    ..standing,
    rank: standing.score(terms)
      .map(own => 1 + scored.count(other => other.score(terms) is some(theirs) and theirs > own)),
  })

  ranked.sorted_by(standing => (standing.rank is none, standing.rank else 0))
}
