// Ranks the beamlines by output per shift, from their mature experiments alone.
import json { Json }
import ./ledger { Entry, Totals }
import ./maturity { Cutoff, is_recent }
import ./records { Amount, Beamline, Experiment, Paper, Records }

pub type Measure = weighted_credit | credit
pub Measure is Json

// The years are those of the experiments, and both ends are included.
pub data Terms { cutoff: Cutoff, measure: Measure, from_year: Int? = none, to_year: Int? = none }

// It has fewer places than a credit, so that the spare billionth of a third seldom breaks a tie.
pub type PerShift = Decimal(6)

// A beamline with no mature shifts has no rank and no score, which isn't the same as coming last.
pub data Standing { rank: Int?, id: Int, name: Text, per_shift: PerShift?, totals: Totals }
pub Standing is Json { writes_null = true }

pub fn standings(lab: Records, terms: Terms) -> List<Standing> {
  rank_all(maturity.mature_part(lab, terms.cutoff), terms)
}

fn rank_all(lab: Records, terms: Terms) -> List<Standing> {
  groups = ledger.entries(lab.experiments, lab.papers)
    .filter(entry => terms.covers(entry.year))
    .group_by(entry => entry.beamline_id)
  in_order(lab.beamlines.map(beamline => {
    totals = if groups.get(beamline.id) is some(group) { ledger.add_up(group) } else { Totals {} }
    per_shift = score(totals, terms.measure)
    Standing { rank: none, id: beamline.id, name: beamline.name, per_shift, totals }
  }))
}

pub fn Terms.covers(self, year: Int) -> Bool {
  (@from_year else year) <= year <= (@to_year else year)
}

fn score(totals: Totals, measure: Measure) -> PerShift? {
  claim (result is none) == (totals.shifts == 0)

  if totals.shifts == 0 { return none }
  output = match measure {
    :weighted_credit => totals.weighted_credit
    :credit => totals.credit
  }

  PerShift.from_ratio(output.units, totals.shifts * 1_000_000_000, :half_up)
    else panic("a score is at most its output")
}

// Equal scores share a rank, and the next is skipped, as in 1, 1, 3.
fn in_order(scored: [Standing]) -> List<Standing> {
  claim result.size == scored.size
  claim every line in result {
    match line.per_shift {
      none => line.rank is none
      some(own) => line.rank is some(rank) and rank == 1 + scored.count(other => beats(other, own))
    }
  }

  ranked = scored.map(standing => Standing {
    ..standing,
    rank: standing.per_shift.map(
      own => 1 + scored.count(other => other.per_shift is some(theirs) and theirs > own)
    ),
  })

  ranked.sorted_by(standing => (standing.rank is none, standing.rank else 0))
}

spec fn beats(standing: Standing, per_shift: PerShift) -> Bool {
  standing.per_shift is some(own) and own > per_shift
}

// ## A recent experiment never lowers a rank
// It can enter the records in three ways, and none changes the standings at all.

pub proof fn recording_a_recent_experiment(
  before: Records,
  after: Records,
  at: Size,
  terms: Terms,
) {
  require after.beamlines == before.beamlines and after.papers == before.papers
  require at < after.experiments.size and after.experiments.without(at) == before.experiments
  require is_recent(after.experiments[at], terms.cutoff)

  claim standings(after, terms) == standings(before, terms)
}

pub proof fn adding_its_paper(before: Records, after: Records, at: Size, terms: Terms) {
  require after.beamlines == before.beamlines and after.experiments == before.experiments
  require at < after.papers.size and after.papers.without(at) == before.papers
  require every used in after.papers[at].experiments { is_recent(used, terms.cutoff) }

  claim standings(after, terms) == standings(before, terms)
}

pub proof fn linking_it_to_a_paper(
  before: Records,
  after: Records,
  at: Size,
  link: Size,
  terms: Terms,
) {
  require after.beamlines == before.beamlines and after.experiments == before.experiments
  require at < after.papers.size and after.papers.size == before.papers.size
  require after.papers.without(at) == before.papers.without(at)
  require has_one_more_link(after.papers[at], before.papers[at], link)
  require is_recent(after.papers[at].experiments[link], terms.cutoff)

  claim standings(after, terms) == standings(before, terms)

  maturity.same_mature_papers(before.papers, after.papers, at, terms.cutoff)
}

spec fn has_one_more_link(after: Paper, before: Paper, link: Size) -> Bool {
  after == Paper { ..before, experiments: after.experiments }
    and link < after.experiments.size
    and after.experiments.without(link) == before.experiments
}
