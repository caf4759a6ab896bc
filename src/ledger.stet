// Books shifts and credits to their experiment's proposal, beamline and year. Reports add these up.
import json { Json }
import ./credit
import ./due { Scope }
import ./impact
import ./records { Amount, Experiment, Paper }

// `weighted_credit` is each credit multiplied by its paper's impact.
pub data Totals is Json {
  experiments: Int = 0,
  shifts: Int = 0,
  credit: Amount = 0,
  weighted_credit: Amount = 0,
}

pub type Measure = weighted_credit | credit
pub Measure is Json

pub fn Totals.output(self, measure: Measure) -> Amount {
  match measure {
    :weighted_credit => @weighted_credit
    :credit => @credit
  }
}

pub data Entry { proposal_id: Int, beamline_id: Int, year: Int, totals: Totals }

pub fn entries(experiments: [Experiment], papers: [Paper]) -> List<Entry> {
  // Each paper counts once, and so does each shift.
  claim result.sum(entry => entry.totals.credit).units == papers.size * 1_000_000_000
  claim result.sum(entry => entry.totals.shifts) == experiments.sum(used => used.shifts)

  // Credit only goes to the beamline and the year of an experiment that's behind a paper.
  claim every entry in result {
    entry.totals.credit == 0
      or any paper in papers { is_booked_to_one_of(entry, paper.experiments) }
  }

  claim every entry in result {
    is_booked_to_one_of(entry, experiments)
      or any paper in papers { is_booked_to_one_of(entry, paper.experiments) }
  }

  // No paper takes anything away from a beamline.
  claim every entry in result { has_no_debt(entry.totals) }

  // Any beamline, in any range of years, has exactly the output of its own experiments.
  claim every scope: Scope {
    sum_in(result, scope) == due.output(scope, experiments, papers)
  }

  claim every used in experiments {
    any entry in result {
      entry.beamline_id == used.beamline_id and entry.year == used.ended_on.year
    }
  }

  var booked = experiments.map(used => book(used, Totals { experiments: 1, shifts: used.shifts }))
  impacts = impact.of_each(papers)
  for at, paper in papers {
    invariant every scope: Scope {
      sum_in(booked, scope) == due.output_of_some(scope, experiments, papers[..at], papers)
    }

    booked.append(paper_entries(paper, impacts[at]))
  }

  booked
}

fn paper_entries(paper: Paper, paper_impact: Amount) -> List<Entry> {
  claim result.sum(entry => entry.totals.credit) == 1
  claim if paper_impact >= 0 {
    every entry in result { has_no_debt(entry.totals) }
  }

  claim every entry in result {
    entry.totals.shifts == 0 and is_booked_to_one_of(entry, paper.experiments)
  }

  claim every scope: Scope {
    sum_in(result, scope) == due.Sums {
      experiments: 0,
      shifts: 0,
      credit: due.credit_from(paper, scope),
      weighted_credit: due.weighted_from(paper, paper_impact.units, scope),
    }
  }

  credit.divide(paper.experiments).map(share => {
    weighted_credit = weigh(share.credit, paper_impact)
    book(share.experiment, Totals { credit: share.credit, weighted_credit })
  })
}

fn weigh(share: Amount, paper_impact: Amount) -> Amount {
  claim result.units == due.product(share.units, paper_impact.units)

  share.mul(paper_impact, :half_even)
    else panic("a share is at most one, so this is at most the impact")
}

fn book(experiment: Experiment, totals: Totals) -> Entry {
  Entry {
    proposal_id: experiment.proposal_id,
    beamline_id: experiment.beamline_id,
    year: experiment.ended_on.year,
    totals,
  }
}

pub spec fn has_no_debt(totals: Totals) -> Bool {
  totals.shifts >= 0 and totals.credit >= 0 and totals.weighted_credit >= 0
}

pub spec fn is_booked_to_one_of(entry: Entry, experiments: [Experiment]) -> Bool {
  any used in experiments {
    entry.beamline_id == used.beamline_id
      and entry.proposal_id == used.proposal_id
      and entry.year == used.ended_on.year
  }
}

pub fn add_up(entries: [Entry]) -> Totals {
  claim due.sums_of(result) == sum_in(entries, Scope {})
  claim if every entry in entries { has_no_debt(entry.totals) } { has_no_debt(result) }

  Totals {
    experiments: entries.sum(entry => entry.totals.experiments),
    shifts: entries.sum(entry => entry.totals.shifts),
    credit: entries.sum(entry => entry.totals.credit),
    weighted_credit: entries.sum(entry => entry.totals.weighted_credit),
  }
}

pub spec fn sum_in(booked: [Entry], scope: Scope) -> due.Sums {
  own = booked.filter(entry => due.is_in(scope, entry.beamline_id, entry.proposal_id, entry.year))
  due.Sums {
    experiments: own.sum(entry => entry.totals.experiments),
    shifts: own.sum(entry => entry.totals.shifts),
    credit: own.sum(entry => entry.totals.credit.units),
    weighted_credit: own.sum(entry => entry.totals.weighted_credit.units),
  }
}

// Leaving out the entries that are outside a scope makes no difference to it.
pub proof fn only_its_own(booked: [Entry], keep: fn(Entry) -> Bool, inner: Scope, scope: Scope) {
  require every entry in booked {
    (keep(entry) and due.is_in(inner, entry.beamline_id, entry.proposal_id, entry.year))
      == due.is_in(scope, entry.beamline_id, entry.proposal_id, entry.year)
  }

  claim sum_in(booked.filter(keep), inner) == sum_in(booked, scope)

  prove booked
      .filter(keep)
      .filter(entry => due.is_in(inner, entry.beamline_id, entry.proposal_id, entry.year))
    == booked.filter(entry => due.is_in(scope, entry.beamline_id, entry.proposal_id, entry.year))
}
