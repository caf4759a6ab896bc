part of groups

proof fn pools_hold_all_output(listed: [Group], entries: [Entry], lab: Records, measure: Measure) {
  require lists_each_group_once(listed, entries, lab.fields)

  claim listed.sum(group => pool_in(entries, group, lab, measure).output)
    == entries.sum(entry => output_of(entry, measure))

  // Each pool has the output of its own entries.
  prove every group in listed {
    pool_in(entries, group, lab, measure).output
      == entries.sum(entry => if group_of(entry, lab.fields) == group {
        output_of(entry, measure)
      } else {
        0
      })
  } by {
    ledger.only_its_own(
      entries,
      entry => group_of(entry, lab.fields) == group,
      Scope {},
      due.whole_group(group, lab),
    )
    output_in(entries, due.whole_group(group, lab), measure)
  }

  sums.by_keys(
    entries,
    entry => group_of(entry, lab.fields),
    entry => output_of(entry, measure),
    listed,
    group => group,
    group => pool_in(entries, group, lab, measure).output,
  )
}

pub proof fn output_in(entries: [Entry], scope: Scope, measure: Measure) {
  claim due.measured(sum_in(entries, scope), measure)
    == entries.sum(entry => if due.is_in(scope, entry.beamline_id, entry.proposal_id, entry.year) {
      output_of(entry, measure)
    } else {
      0
    })
}

// The order of the groups makes no difference, and nor does one that has no entries.
proof fn any_list_will_do(
  some_groups: [Group],
  others: [Group],
  entries: [Entry],
  lab: Records,
  measure: Measure,
  at: Int,
) {
  require lists_each_group_once(some_groups, entries, lab.fields)
    and lists_each_group_once(others, entries, lab.fields)

  claim due_from(some_groups, entries, lab, measure, at)
    == due_from(others, entries, lab, measure, at)

  prove every group: Group {
    (some_groups.has(group) and others.has(group))
      or pool_in(entries, group, lab, measure).shifts.sum() == 0
  } by {
    if not (some_groups.has(group) and others.has(group)) {
      filter_none(entries, entry => group_of(entry, lab.fields) == group)
    }
  }

  sums.over_either(
    some_groups,
    others,
    group => due.share_of(pool_in(entries, group, lab, measure), at),
  )
  sums.over_either(
    some_groups,
    others,
    group => due.shifts_alone(pool_in(entries, group, lab, measure), at),
  )
}

pub proof fn pool_is_due(entries: [Entry], group: Group, lab: Records, measure: Measure) {
  require sum_in(entries, due.whole_group(group, lab))
    == due.output(due.whole_group(group, lab), lab.experiments, lab.papers)
  require every beamline in lab.beamlines {
    scope = due.part_of_group(beamline.id, group, lab)
    sum_in(entries, scope) == due.output(scope, lab.experiments, lab.papers)
  }

  claim pool_in(entries, group, lab, measure) == due.pool(group, measure, lab)

  ledger.only_its_own(
    entries,
    entry => group_of(entry, lab.fields) == group,
    Scope {},
    due.whole_group(group, lab),
  )
  prove every beamline in lab.beamlines {
    shifts_on(entries_of(entries, group, lab.fields), beamline.id)
      == due.output(due.part_of_group(beamline.id, group, lab), lab.experiments, lab.papers).shifts
  } by {
    ledger.only_its_own(
      entries,
      entry => group_of(entry, lab.fields) == group,
      Scope { beamline_id: beamline.id },
      due.part_of_group(beamline.id, group, lab),
    )
  }
}

// A beamline's output in each group adds up to all of its output.
pub proof fn hold_all_output_of(
  beamline_id: Int,
  listed: [Group],
  entries: [Entry],
  lab: Records,
  measure: Measure,
) {
  require lists_each_group_once(listed, entries, lab.fields)

  claim listed.sum(
    group => due.measured(sum_in(entries, due.part_of_group(beamline_id, group, lab)), measure)
  ) == due.measured(sum_in(entries, Scope { beamline_id }), measure)

  prove every group in listed {
    due.measured(sum_in(entries, due.part_of_group(beamline_id, group, lab)), measure)
      == entries.sum(entry => if group_of(entry, lab.fields) == group {
        output_on(entry, beamline_id, measure)
      } else {
        0
      })
  }

  output_in(entries, Scope { beamline_id }, measure)
  sums.by_keys(
    entries,
    entry => group_of(entry, lab.fields),
    entry => output_on(entry, beamline_id, measure),
    listed,
    group => group,
    group => due.measured(sum_in(entries, due.part_of_group(beamline_id, group, lab)), measure),
  )
}

spec fn output_on(entry: Entry, beamline_id: Int, measure: Measure) -> Int {
  if entry.beamline_id == beamline_id { output_of(entry, measure) } else { 0 }
}

// Only the fields of the entries' own proposals matter.
pub proof fn unused_fields_change_nothing(
  before: Records,
  after: Records,
  entries: [Entry],
  measure: Measure,
) {
  require after.beamlines == before.beamlines
  require every entry in entries {
    after.fields.get(entry.proposal_id) == before.fields.get(entry.proposal_id)
  }

  claim if expectations(before, entries, measure) returns was
      and expectations(after, entries, measure) returns now {
    now == was
  }

  if expectations(before, entries, measure) returns was
      and expectations(after, entries, measure) returns now {
    listed = groups_in(entries, before.fields)
    prove lists_each_group_once(listed, entries, after.fields)
    prove every group in listed {
      pool_in(entries, group, after, measure) == pool_in(entries, group, before, measure)
    } by {
      filter_same(
        entries,
        entry => group_of(entry, after.fields) == group,
        entry => group_of(entry, before.fields) == group,
      )
    }

    prove every at in 0..before.beamlines.size {
      due_from(listed, entries, after, measure, at)
        == due_from(listed, entries, before, measure, at)
    }

    prove are_due(was, entries, before, measure) and are_due(now, entries, after, measure)

    // So both lists hold what's due from the same pools.
    prove every at, own in was {
      (own.expected.units, own.shifts_alone) == due_from(listed, entries, before, measure, at)
    }

    prove every at, own in now {
      (own.expected.units, own.shifts_alone) == due_from(listed, entries, after, measure, at)
    }
  }
}

spec fn groups_in(entries: [Entry], fields: ProposalFields) -> [Group] {
  claim result.size <= entries.size and lists_each_group_once(result, entries, fields)

  last = entries.last() else return []
  group = group_of(last, fields)
  earlier = groups_in(entries[..entries.size - 1], fields)
  if earlier.has(group) { earlier } else { earlier + [group] }
}
