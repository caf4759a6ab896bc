// What a line of a report should hold, worked out straight from the records. Only claims use this.
import ./credit
import ./impact
import ./ledger { Measure, Totals }
import ./records { Experiment, Group, Paper, ProposalFields, Records }
import ./shares

// The experiments that a line is about. None means any, and the range includes both of its ends.
pub data Scope {
  beamline_id: Int? = none,
  from_year: Int? = none,
  to_year: Int? = none,
  members: Members? = none,
}

// The experiments that those fields put in that group.
pub data Members { group: Group, fields: ProposalFields }

pub spec fn whole_group(group: Group, lab: Records) -> Scope {
  Scope { members: Members { group, fields: lab.fields } }
}

pub spec fn part_of_group(beamline_id: Int, group: Group, lab: Records) -> Scope {
  Scope { ..whole_group(group, lab), beamline_id }
}

pub spec fn is_in(scope: Scope, beamline_id: Int, proposal_id: Int, year: Int) -> Bool {
  (scope.beamline_id is none or scope.beamline_id == beamline_id)
    and not (scope.from_year is some(first) and year < first)
    and not (scope.to_year is some(last) and year > last)
    and not (scope.members is some(only)
      and only.group != group_for(proposal_id, year, only.fields))
}

// It goes by the year of the experiment, and never by the year of a paper.
pub spec fn is_about(scope: Scope, used: Experiment) -> Bool {
  is_in(scope, used.beamline_id, used.proposal_id, used.ended_on.year)
}

// These are Totals with no limit on their size, and with the credits in billionths.
pub spec data Sums { experiments: Int, shifts: Int, credit: Int, weighted_credit: Int }

pub spec fn sums_of(totals: Totals) -> Sums {
  Sums {
    experiments: totals.experiments,
    shifts: totals.shifts,
    credit: totals.credit.units,
    weighted_credit: totals.weighted_credit.units,
  }
}

pub spec fn measured(sums: Sums, measure: Measure) -> Int {
  if measure is :credit { sums.credit } else { sums.weighted_credit }
}

pub spec fn output(scope: Scope, experiments: [Experiment], papers: [Paper]) -> Sums {
  output_of_some(scope, experiments, papers, papers)
}

// Only the `counted` papers give credit, but each is compared with its peers among all of them.
pub spec fn output_of_some(
  scope: Scope,
  experiments: [Experiment],
  counted: [Paper],
  all_papers: [Paper],
) -> Sums {
  own = experiments.filter(used => is_about(scope, used))
  Sums {
    experiments: own.size,
    shifts: own.sum(used => used.shifts),
    credit: counted.sum(paper => credit_from(paper, scope)),
    weighted_credit: counted.sum(
      paper => weighted_from(paper, impact.billionths(paper, all_papers), scope)
    ),
  }
}

pub spec fn credit_from(paper: Paper, scope: Scope) -> Int {
  shares_in(paper, scope).sum(share => share.credit.units)
}

pub spec fn weighted_from(paper: Paper, paper_impact: Int, scope: Scope) -> Int {
  shares_in(paper, scope).sum(share => product(share.credit.units, paper_impact))
}

spec fn shares_in(paper: Paper, scope: Scope) -> [credit.Share] {
  credit.due_shares(paper.experiments).filter(share => is_about(scope, share.experiment))
}

// Of two numbers in billionths, to the nearest billionth. A half goes to the even one.
pub spec fn product(a: Int, b: Int) -> Int {
  (whole, rest) = ((a * b).floor_div(1_000_000_000), (a * b).floor_mod(1_000_000_000))
  if rest > 500_000_000 or (rest == 500_000_000 and whole % 2 != 0) { whole + 1 } else { whole }
}

// ## Groups

spec fn group_for(proposal_id: Int, year: Int, fields: ProposalFields) -> Group {
  Group { field_id: fields.get(proposal_id)?.id, year }
}

pub spec fn group_of(used: Experiment, fields: ProposalFields) -> Group {
  group_for(used.proposal_id, used.ended_on.year, fields)
}

pub spec fn groups_of(experiments: [Experiment], fields: ProposalFields) -> [Group] {
  claim result.size <= experiments.size and result.all_distinct(group => group)
  claim every used in experiments { result.has(group_of(used, fields)) }
  claim every group in result {
    any used in experiments { group_of(used, fields) == group }
  }

  last = experiments.last() else return []
  earlier = groups_of(experiments[..experiments.size - 1], fields)
  if earlier.has(group_of(last, fields)) { earlier } else { earlier + [group_of(last, fields)] }
}

// A group's output, and each beamline's shifts in it.
pub spec data Pool { output: Int, shifts: List<Int> }

pub spec fn pool(group: Group, measure: Measure, lab: Records) -> Pool {
  opaque
  Pool {
    output: measured(output(whole_group(group, lab), lab.experiments, lab.papers), measure),
    shifts: lab.beamlines.map(beamline => {
      output(part_of_group(beamline.id, group, lab), lab.experiments, lab.papers).shifts
    }),
  }
}

// Here and below, `at` is the beamline's place in the list.
pub spec fn share_of(of: Pool, at: Int) -> Int { shares.due(of.output, of.shifts, at) }

pub spec fn shifts_alone(of: Pool, at: Int) -> Int {
  own = of.shifts.get(at) else return 0
  if own == of.shifts.sum() { own } else { 0 }
}
