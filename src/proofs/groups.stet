part of groups

proof fn pools_hold_all_output(
  listed: [Group],
  entries: [Entry],
  beamlines: [Beamline],
  measure: Measure,
) {
  require lists_each_group_once(listed, entries)

  claim listed.sum(group => pool_in(entries, group, beamlines, measure).output)
    == entries.sum(entry => output_of(entry, measure))

  prove every group in listed {
    pool_in(entries, group, beamlines, measure).output
      == entries.sum(entry => if group_of(entry) == group { output_of(entry, measure) } else { 0 })
  } by {
    ledger.only_its_own(entries, entry => group_of(entry) == group, Scope {}, Scope { group })
    output_in(entries, Scope { group }, measure)
  }

  sums.by_keys(
    entries,
    entry => group_of(entry),
    entry => output_of(entry, measure),
    listed,
    group => group,
    group => pool_in(entries, group, beamlines, measure).output,
  )
}

pub proof fn output_in(entries: [Entry], scope: Scope, measure: Measure) {
  claim due.measured(sum_in(entries, scope), measure)
    == entries.sum(entry => if due.is_in(scope, entry.beamline_id, entry.field_id, entry.year) {
      output_of(entry, measure)
    } else {
      0
    })
}

// The order of the groups makes no difference, and nor does one that has no entries.
proof fn any_list_will_do(
  some_groups: [Group],
  others: [Group],
  entries: [Entry],
  beamlines: [Beamline],
  measure: Measure,
  at: Int,
) {
  require lists_each_group_once(some_groups, entries) and lists_each_group_once(others, entries)

  claim due_from(some_groups, entries, beamlines, measure, at)
    == due_from(others, entries, beamlines, measure, at)

  prove every group: Group {
    (some_groups.has(group) and others.has(group))
      or pool_in(entries, group, beamlines, measure).shifts.sum() == 0
  } by {
    if not (some_groups.has(group) and others.has(group)) {
      filter_none(entries, entry => group_of(entry) == group)
    }
  }

  sums.over_either(
    some_groups,
    others,
    group => due.share_of(pool_in(entries, group, beamlines, measure), at),
  )
  sums.over_either(
    some_groups,
    others,
    group => due.shifts_alone(pool_in(entries, group, beamlines, measure), at),
  )
}

pub proof fn pool_is_due(entries: [Entry], group: Group, lab: Records, measure: Measure) {
  require sum_in(entries, Scope { group })
    == due.output(Scope { group }, lab.experiments, lab.papers)
  require every beamline in lab.beamlines {
    scope = Scope { beamline_id: beamline.id, group }
    sum_in(entries, scope) == due.output(scope, lab.experiments, lab.papers)
  }

  claim pool_in(entries, group, lab.beamlines, measure) == due.pool(group, measure, lab)

  ledger.only_its_own(entries, entry => group_of(entry) == group, Scope {}, Scope { group })
  prove every beamline in lab.beamlines {
    shifts_on(entries_of(entries, group), beamline.id)
      == due.output(Scope { beamline_id: beamline.id, group }, lab.experiments, lab.papers).shifts
  } by {
    ledger.only_its_own(
      entries,
      entry => group_of(entry) == group,
      Scope { beamline_id: beamline.id },
      Scope { beamline_id: beamline.id, group },
    )
  }
}

// A beamline's output in each group adds up to all of its output.
pub proof fn hold_all_output_of(
  beamline_id: Int,
  listed: [Group],
  entries: [Entry],
  measure: Measure,
) {
  require lists_each_group_once(listed, entries)

  claim listed.sum(group => due.measured(sum_in(entries, Scope { beamline_id, group }), measure))
    == due.measured(sum_in(entries, Scope { beamline_id }), measure)

  prove every group in listed {
    due.measured(sum_in(entries, Scope { beamline_id, group }), measure)
      == entries.sum(entry => if group_of(entry) == group {
        output_on(entry, beamline_id, measure)
      } else {
        0
      })
  }

  output_in(entries, Scope { beamline_id }, measure)
  sums.by_keys(
    entries,
    entry => group_of(entry),
    entry => output_on(entry, beamline_id, measure),
    listed,
    group => group,
    group => due.measured(sum_in(entries, Scope { beamline_id, group }), measure),
  )
}

spec fn output_on(entry: Entry, beamline_id: Int, measure: Measure) -> Int {
  if entry.beamline_id == beamline_id { output_of(entry, measure) } else { 0 }
}
