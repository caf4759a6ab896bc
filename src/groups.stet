// Compares like with like. A group is the experiments of one field and year, on all beamlines.
import ./due { Pool, Scope }
import ./ledger { Entry, Measure, sum_in }
import ./records { Amount, Beamline, Group, ProposalFields, Records }
import ./shares
import ./sums

part proofs/groups

// `expected` is a beamline's shares of its groups' output. `shifts_alone` is its shifts in groups
// that have no other beamline, where it can only be compared with itself.
pub data Expectation { expected: Amount = 0, shifts_alone: Int = 0 }

// Returns each beamline's, in the records' order, which also decides who gets the spare billionths.
pub fn expectations(lab: Records, entries: [Entry], measure: Measure) -> List<Expectation> {
  claim result.size == lab.beamlines.size and every own in result { own.expected >= 0 }

  // All of the output is shared out, and no more.
  claim result.sum(own => own.expected.units) == entries.sum(entry => output_of(entry, measure))

  // Each beamline has just what it's due from each group.
  claim are_due(result, entries, lab, measure)

  booked = entries.group_by(entry => group_of(entry, lab.fields))
  groups = booked.keys()
  var found = List.filled(lab.beamlines.size, Expectation {})
  for done, next in groups {
    invariant found.size == lab.beamlines.size and every own in found { own.expected >= 0 }
    invariant found.sum(own => own.expected.units)
      == groups[..done].sum(group => pool_in(entries, group, lab, measure).output)
    invariant every at, own in found {
      (own.expected.units, own.shifts_alone) == due_from(groups[..done], entries, lab, measure, at)
    }

    prove booked[next] == entries_of(entries, next, lab.fields)
    found = add_each(found, in_group(lab.beamlines, booked[next], measure))
  }

  prove lists_each_group_once(groups, entries, lab.fields)
  proof pools_hold_all_output(groups, entries, lab, measure)
  prove every listed: [Group] {
    every at in 0..lab.beamlines.size {
      if lists_each_group_once(listed, entries, lab.fields) {
        due_from(groups, entries, lab, measure, at) == due_from(listed, entries, lab, measure, at)
      }
    }
  } by {
    if lists_each_group_once(listed, entries, lab.fields) {
      any_list_will_do(groups, listed, entries, lab, measure, at)
    }
  }

  found
}

fn group_of(entry: Entry, fields: ProposalFields) -> Group {
  Group { field_id: fields.get(entry.proposal_id)?.id, year: entry.year }
}

fn add_each(earlier: [Expectation], more: [Expectation]) -> List<Expectation> {
  require earlier.size == more.size
  claim result.size == more.size
  claim every at, own in result {
    own.expected.units == earlier[at].expected.units + more[at].expected.units
      and own.shifts_alone == earlier[at].shifts_alone + more[at].shifts_alone
  }

  claim result.sum(own => own.expected.units)
    == earlier.sum(own => own.expected.units) + more.sum(own => own.expected.units)

  List.filled_by(more.size, at => Expectation {
    expected: earlier[at].expected + more[at].expected,
    shifts_alone: earlier[at].shifts_alone + more[at].shifts_alone,
  })
}

fn in_group(beamlines: [Beamline], group: [Entry], measure: Measure) -> List<Expectation> {
  spec pool = pool_of(group, beamlines, measure)
  claim result.size == beamlines.size and result.sum(own => own.expected.units) == pool.output
  claim every at, own in result {
    own.expected >= 0
      and own.expected.units == due.share_of(pool, at)
      and own.shifts_alone == due.shifts_alone(pool, at)
  }

  shifts = shifts_of_each(beamlines, group)
  output = ledger.add_up(group).output(measure)
  expected = shares.by_shifts(output, shifts)
  total = shifts.sum()
  List.filled_by(beamlines.size, at => Expectation {
    expected: expected[at],
    shifts_alone: if shifts[at] == total { total } else { 0 },
  })
}

fn shifts_of_each(beamlines: [Beamline], group: [Entry]) -> List<Int> {
  claim result == beamlines.map(beamline => shifts_on(group, beamline.id))

  var shifts = Map<Int, Int>()
  for at, entry in group {
    invariant every id: Int { (shifts.get(id) else 0) == shifts_on(group[..at], id) }

    shifts.get_or_insert(entry.beamline_id, 0) += entry.totals.shifts
  }

  beamlines.map(beamline => shifts.get(beamline.id) else 0)
}

// ## What each beamline is due

pub spec fn are_due(
  found: [Expectation],
  entries: [Entry],
  lab: Records,
  measure: Measure,
) -> Bool {
  every listed: [Group] {
    if lists_each_group_once(listed, entries, lab.fields) {
      every at, own in found {
        (own.expected.units, own.shifts_alone) == due_from(listed, entries, lab, measure, at)
      }
    }
  }
}

pub spec fn lists_each_group_once(
  listed: [Group],
  entries: [Entry],
  fields: ProposalFields,
) -> Bool {
  listed.all_distinct(group => group)
    and every entry in entries { listed.has(group_of(entry, fields)) }
}

// The expected billionths and the shifts alone, for the beamline in place `at`.
pub spec fn due_from(
  listed: [Group],
  entries: [Entry],
  lab: Records,
  measure: Measure,
  at: Int,
) -> (Int, Int) {
  (
    listed.sum(group => due.share_of(pool_in(entries, group, lab, measure), at)),
    listed.sum(group => due.shifts_alone(pool_in(entries, group, lab, measure), at)),
  )
}

pub spec fn output_of(entry: Entry, measure: Measure) -> Int {
  due.measured(due.sums_of(entry.totals), measure)
}

pub spec fn pool_in(entries: [Entry], group: Group, lab: Records, measure: Measure) -> Pool {
  pool_of(entries_of(entries, group, lab.fields), lab.beamlines, measure)
}

spec fn entries_of(entries: [Entry], group: Group, fields: ProposalFields) -> [Entry] {
  entries.filter(entry => group_of(entry, fields) == group)
}

spec fn pool_of(group: [Entry], beamlines: [Beamline], measure: Measure) -> Pool {
  opaque
  Pool {
    output: due.measured(sum_in(group, Scope {}), measure),
    shifts: beamlines.map(beamline => shifts_on(group, beamline.id)),
  }
}

spec fn shifts_on(group: [Entry], beamline_id: Int) -> Int {
  sum_in(group, Scope { beamline_id }).shifts
}
