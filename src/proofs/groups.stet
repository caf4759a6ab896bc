part of groups

proof fn pools_hold_all_output(
  listed: [Group],
  entries: [Entry],
  beamlines: [Beamline],
  measure: Measure,
) {
  require lists_each_group_once(listed, entries)

  claim listed.sum(group => pool_in(entries, group, beamlines, measure).output)
    == entries.sum(entry => output_of(entry, measure))

  prove every group in listed {
    pool_in(entries, group, beamlines, measure).output
      == entries.sum(entry => if group_of(entry) == group { output_of(entry, measure) } else { 0 })
  } by {
    ledger.only_its_own(entries, entry => group_of(entry) == group, Scope {}, Scope { group })
    output_in(entries, Scope { group }, measure)
  }

  sums.by_keys(
    entries,
    entry => group_of(entry),
    entry => output_of(entry, measure),
    listed,
    group => group,
    group => pool_in(entries, group, beamlines, measure).output,
  )
}

pub proof fn output_in(entries: [Entry], scope: Scope, measure: Measure) {
  claim due.measured(sum_in(entries, scope), measure)
      == entries.sum(entry => if due.is_in(scope, entry.beamline_id, entry.field_id, entry.year) {
        output_of(entry, measure)
      } else {
        0
      }) by {
    cases measure
  }
}

spec fn are_due_the_same(
  some_groups: [Group],
  others: [Group],
  entries: [Entry],
  beamlines: [Beamline],
  measure: Measure,
  at: Int,
) -> Bool {
  some_groups.sum(group => due.share_of(pool_in(entries, group, beamlines, measure), at))
      == others.sum(group => due.share_of(pool_in(entries, group, beamlines, measure), at))
    and some_groups.sum(group => due.shifts_alone(pool_in(entries, group, beamlines, measure), at))
      == others.sum(group => due.shifts_alone(pool_in(entries, group, beamlines, measure), at))
}

// The order of the groups makes no difference, and nor does one that has no entries.
proof fn any_list_will_do(
  some_groups: [Group],
  others: [Group],
  entries: [Entry],
  beamlines: [Beamline],
  measure: Measure,
  at: Int,
) {
  require lists_each_group_once(some_groups, entries) and lists_each_group_once(others, entries)

  claim are_due_the_same(some_groups, others, entries, beamlines, measure, at)

  prove every group: Group {
    (some_groups.has(group) and others.has(group))
      or pool_in(entries, group, beamlines, measure).shifts.sum() == 0
  } by {
    if not (some_groups.has(group) and others.has(group)) {
      filter_none(entries, entry => group_of(entry) == group)
    }
  }

  sums.over_either(
    some_groups,
    others,
    group => due.share_of(pool_in(entries, group, beamlines, measure), at),
  )
  sums.over_either(
    some_groups,
    others,
    group => due.shifts_alone(pool_in(entries, group, beamlines, measure), at),
  )
}
