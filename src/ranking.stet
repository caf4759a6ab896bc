// Ranks the beamlines by output per shift, from their mature experiments alone.
import json { Json }
import ./ledger { Entry, Totals }
import ./maturity { Cutoff, is_recent }
import ./records { Amount, Beamline, Experiment, Paper, Records }

pub type Measure = weighted_credit | credit
pub Measure is Json

// The years are those of the experiments, and both ends are included.
pub data Terms { cutoff: Cutoff, measure: Measure, from_year: Int? = none, to_year: Int? = none }

// It has fewer places than a credit, so that the spare billionth of a third seldom breaks a tie.
pub type PerShift = Decimal(6)

// A beamline with no mature shifts has no rank and no score, which isn't the same as coming last.
pub data Standing { rank: Int?, id: Int, name: Text, per_shift: PerShift?, totals: Totals }
pub Standing is Json { writes_null = true }

pub fn standings(lab: Records, terms: Terms) -> List<Standing> {
  rank_all(maturity.mature_part(lab, terms.cutoff), terms)
}

fn rank_all(lab: Records, terms: Terms) -> List<Standing> {
  groups = ledger.entries(lab.experiments, lab.papers)
    .filter(entry => terms.covers(entry.year))
    .group_by(entry => entry.beamline_id)
  in_order(lab.beamlines.map(beamline => {
    totals = if groups.get(beamline.id) is some(group) { ledger.add_up(group) } else { Totals {} }
    per_shift = score(totals, terms.measure)
    Standing { rank: none, id: beamline.id, name: beamline.name, per_shift, totals }
  }))
}

pub fn Terms.covers(self, year: Int) -> Bool {
  (@from_year else year) <= year <= (@to_year else year)
}

fn score(totals: Totals, measure: Measure) -> PerShift? {
  if totals.shifts == 0 { return none }
  output = match measure {
    :weighted_credit => totals.weighted_credit
    :credit => totals.credit
  }

  PerShift.from_ratio(output.units, totals.shifts * 1_000_000_000, :half_up)
    else panic("a score is at most its output")
}

// Equal scores share a rank, and the next is skipped, as in 1, 1, 3.
fn in_order(scored: [Standing]) -> List<Standing> {
  scores = scored.filter_map(standing => standing.per_shift)
  ranked = scored.map(standing => Standing {
    ..standing,
    rank: standing.per_shift.map(own => 1 + scores.count(other => other > own)),
  })

  ranked.sorted_by(standing => (standing.rank is none, standing.rank else 0))
}
