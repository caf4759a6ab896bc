// The lemmas behind a ranking's claims.
part of ranking

// All that `standings` claims of the lines, apart from their ranks and their order.
spec fn are_scored(lines: [Standing], lab: Records, terms: Terms) -> Bool {
  lines.map(line => beamline_of(line)) == lab.beamlines
    and (every line in lines {
      sums_of(line.totals) == due.output(scope_of(line.id, terms), lab.experiments, lab.papers)
    })
    and (every line in lines {
      has_its_score(line, terms.measure) and has_its_relative(line, terms.measure)
    })
    and (if is_for_all_years(terms) and has_a_line_for_each_credit(lab) {
      lines.sum(line => line.totals.credit.units) == 1_000_000_000 * lab.papers.size
    })
    and if is_whole(lab) { is_shared_out(lines, lab, terms) }
}

spec fn is_shared_out(lines: [Standing], lab: Records, terms: Terms) -> Bool {
  lines.sum(line => line.expected.units) == lines.sum(line => output_of(line, terms.measure))
    and (every line in lines { has_its_shares(line, lab, terms) })
    and every line in lines {
      if matches_its_groups(line.id, lab, terms) {
        line.expected.units == output_of(line, terms.measure)
      }
    }
}

// The steps of `score_all` give lines that are right for the records.
proof fn lines_are_scored(
  lines: [Standing],
  expectations: [Expectation],
  booked: [Entry],
  lab: Records,
  terms: Terms,
) {
  spec covered = booked.filter(entry => terms.covers(entry.year))

  require is_ledger_of(booked, lab)
  require are_expectations_of(expectations, covered, lab, terms)
  require are_lines_of(lines, expectations, covered, lab)
  require every line in lines { has_its_relative(line, terms.measure) }
  require every line in lines {
    if ledger.has_no_debt(line.totals) { has_its_score(line, terms.measure) }
  }

  claim are_scored(lines, lab, terms)

  prove every line in lines {
    sums_of(line.totals) == ledger.sum_in(booked, scope_of(line.id, terms))
  } by {
    ledger.only_its_own(
      booked,
      entry => terms.covers(entry.year),
      Scope { beamline_id: line.id },
      scope_of(line.id, terms),
    )
  }

  prove every line in lines { ledger.has_no_debt(line.totals) } by {
    a_sum_has_no_debt(booked, scope_of(line.id, terms))
  }

  prove lines.map(line => beamline_of(line)) == lab.beamlines
  prove if is_for_all_years(terms) and has_a_line_for_each_credit(lab) {
    lines.sum(line => line.totals.credit.units) == booked.sum(entry => entry.totals.credit.units)
  } by {
    prove every at, line in lines { line.id == lab.beamlines[at].id }
    sums.by_keys(
      booked,
      entry => entry.beamline_id,
      entry => entry.totals.credit.units,
      lines,
      line => line.id,
      line => line.totals.credit.units,
    )
  }

  prove if is_whole(lab) { is_shared_out(lines, lab, terms) } by {
    covered_entries_agree(booked, lab, terms)
    lines_have_their_shares(lines, expectations, covered, lab, terms)
  }
}

// This and the next two are what `ledger.entries`, `groups.expectations` and `unranked` claim.
spec fn is_ledger_of(booked: [Entry], lab: Records) -> Bool {
  booked.sum(entry => entry.totals.credit.units) == 1_000_000_000 * lab.papers.size
    and (every entry in booked { ledger.has_no_debt(entry.totals) })
    and (every scope: Scope {
      ledger.sum_in(booked, scope) == due.output(scope, lab.experiments, lab.papers)
    })
    and (every entry in booked {
      entry.totals.credit == 0
        or any paper in lab.papers { ledger.is_booked_to_one_of(entry, paper.experiments) }
    })
    and every entry in booked {
      ledger.is_booked_to_one_of(entry, lab.experiments)
        or any paper in lab.papers { ledger.is_booked_to_one_of(entry, paper.experiments) }
    }
}

spec fn are_expectations_of(
  expectations: [Expectation],
  covered: [Entry],
  lab: Records,
  terms: Terms,
) -> Bool {
  groups.are_due(expectations, covered, lab, terms.measure)
    and expectations.sum(own => own.expected.units)
      == covered.sum(entry => groups.output_of(entry, terms.measure))
}

spec fn are_lines_of(
  lines: [Standing],
  expectations: [Expectation],
  covered: [Entry],
  lab: Records,
) -> Bool {
  lines.size == lab.beamlines.size and expectations.size == lines.size and every at, line in lines {
    beamline_of(line) == lab.beamlines[at]
      and line.expected == expectations[at].expected
      and line.shifts_alone == expectations[at].shifts_alone
      and sums_of(line.totals) == ledger.sum_in(covered, Scope { beamline_id: line.id })
  }
}

proof fn a_sum_has_no_debt(booked: [Entry], scope: Scope) {
  require every entry in booked { ledger.has_no_debt(entry.totals) }

  spec sum = ledger.sum_in(booked, scope)
  claim sum.shifts >= 0 and sum.credit >= 0 and sum.weighted_credit >= 0
}

proof fn a_beamline_has_its_own(entries: [Entry], beamline_id: Int) {
  claim ledger.sum_in(entries.filter(entry => entry.beamline_id == beamline_id), Scope {})
    == ledger.sum_in(entries, Scope { beamline_id })

  ledger.only_its_own(
    entries,
    entry => entry.beamline_id == beamline_id,
    Scope {},
    Scope { beamline_id },
  )
}

// What `groups.expectations` claims of the entries also holds of the records that they came from.
proof fn lines_have_their_shares(
  lines: [Standing],
  expectations: [Expectation],
  covered: [Entry],
  lab: Records,
  terms: Terms,
) {
  require is_whole(lab) and agrees_with_records(covered, lab, terms)
  require are_expectations_of(expectations, covered, lab, terms)
  require are_lines_of(lines, expectations, covered, lab)

  claim is_shared_out(lines, lab, terms)

  prove every at, line in lines {
    (line.expected.units, line.shifts_alone) == due_at(at, lab, terms)
  } by {
    due_from_entries(covered, lab, terms, at)
  }

  prove every at, line in lines {
    if matches_its_groups(line.id, lab, terms) {
      line.expected.units == output_of(line, terms.measure)
    }
  } by {
    if matches_its_groups(line.id, lab, terms) {
      matching_is_due_its_output(covered, lab, terms, at)
    }
  }

  lines_hold_all_output(lines, covered, terms.measure)
}

// The entries have just the beamlines, groups, output and shifts that the records give for the
// range of years.
spec fn agrees_with_records(covered: [Entry], lab: Records, terms: Terms) -> Bool {
  listed = groups_in_range(lab, terms)
  groups.lists_each_group_once(listed, covered, lab.fields)
    and (every entry in covered {
      any beamline in lab.beamlines { beamline.id == entry.beamline_id }
    })
    and (every group in listed {
      groups.pool_in(covered, group, lab, terms.measure) == due.pool(group, terms.measure, lab)
    })
    and every group in listed {
      every beamline in lab.beamlines {
        scope = due.part_of_group(beamline.id, group, lab)
        ledger.sum_in(covered, scope) == due.output(scope, lab.experiments, lab.papers)
      }
    }
}

proof fn covered_entries_agree(booked: [Entry], lab: Records, terms: Terms) {
  require is_whole(lab) and is_ledger_of(booked, lab)

  claim agrees_with_records(booked.filter(entry => terms.covers(entry.year)), lab, terms)

  covered = booked.filter(entry => terms.covers(entry.year))
  listed = groups_in_range(lab, terms)
  prove every entry in booked { ledger.is_booked_to_one_of(entry, lab.experiments) }
  prove groups.lists_each_group_once(listed, covered, lab.fields)
  prove every group in listed {
    every beamline in lab.beamlines {
      ledger.sum_in(covered, due.part_of_group(beamline.id, group, lab))
        == due.output(due.part_of_group(beamline.id, group, lab), lab.experiments, lab.papers)
    }
  } by {
    scope = due.part_of_group(beamline.id, group, lab)
    ledger.only_its_own(booked, entry => terms.covers(entry.year), scope, scope)
  }

  prove every group in listed {
    groups.pool_in(covered, group, lab, terms.measure) == due.pool(group, terms.measure, lab)
  } by {
    ledger.only_its_own(
      booked,
      entry => terms.covers(entry.year),
      due.whole_group(group, lab),
      due.whole_group(group, lab),
    )
    groups.pool_is_due(covered, group, lab, terms.measure)
  }
}

proof fn due_from_entries(covered: [Entry], lab: Records, terms: Terms, at: Int) {
  require agrees_with_records(covered, lab, terms)

  spec listed = groups_in_range(lab, terms)
  claim due_at(at, lab, terms) == groups.due_from(listed, covered, lab, terms.measure, at)
}

// None of its shares is rounded, so each is its own output in that group.
proof fn matching_is_due_its_output(covered: [Entry], lab: Records, terms: Terms, at: Int) {
  require 0 <= at < lab.beamlines.size
    and is_whole(lab)
    and agrees_with_records(covered, lab, terms)
  require matches_its_groups(lab.beamlines[at].id, lab, terms)

  spec beamline_id = lab.beamlines[at].id
  claim due_at(at, lab, terms).0
    == due.measured(ledger.sum_in(covered, Scope { beamline_id }), terms.measure)

  listed = groups_in_range(lab, terms)
  prove every group in listed {
    due.share_of(due.pool(group, terms.measure, lab), at) == due.measured(
      ledger.sum_in(covered, due.part_of_group(beamline_id, group, lab)),
      terms.measure,
    )
  } by {
    pool = due.pool(group, terms.measure, lab)
    own = due.output(due.part_of_group(beamline_id, group, lab), lab.experiments, lab.papers)
    a_group_has_shifts(group, lab, terms)
    prove pool.shifts.size == lab.beamlines.size and pool.shifts[at] == own.shifts
    shares.matching_is_exact(pool.output, pool.shifts, at, due.measured(own, terms.measure))
  }

  groups.hold_all_output_of(beamline_id, listed, covered, lab, terms.measure)
}

proof fn a_group_has_shifts(group: Group, lab: Records, terms: Terms) {
  require is_whole(lab) and any used in lab.experiments { due.group_of(used, lab.fields) == group }

  claim due.pool(group, terms.measure, lab).shifts.sum() > 0

  prove any beamline in lab.beamlines {
    due.output(due.part_of_group(beamline.id, group, lab), lab.experiments, lab.papers).shifts > 0
  }
}

proof fn lines_hold_all_output(lines: [Standing], covered: [Entry], measure: Measure) {
  require lines.all_distinct(line => line.id)
  require every entry in covered {
    any line in lines { line.id == entry.beamline_id }
  }

  require every line in lines {
    sums_of(line.totals) == ledger.sum_in(covered, Scope { beamline_id: line.id })
  }

  claim lines.sum(line => output_of(line, measure))
    == covered.sum(entry => groups.output_of(entry, measure))

  prove every line in lines {
    output_of(line, measure) == covered.sum(entry => if entry.beamline_id == line.id {
      groups.output_of(entry, measure)
    } else {
      0
    })
  } by {
    groups.output_in(covered, Scope { beamline_id: line.id }, measure)
  }

  sums.by_keys(
    covered,
    entry => entry.beamline_id,
    entry => groups.output_of(entry, measure),
    lines,
    line => line.id,
    line => output_of(line, measure),
  )
}

spec fn have_same_totals(lines: [Standing], others: [Standing], measure: Measure) -> Bool {
  lines.sum(line => line.totals.credit.units) == others.sum(line => line.totals.credit.units)
    and lines.sum(line => line.expected.units) == others.sum(line => line.expected.units)
    and lines.sum(line => output_of(line, measure)) == others.sum(line => output_of(line, measure))
}

// One line has a better rank than another just if it beats it.
proof fn ranks_follow_scores(lines: [Standing], terms: Terms) {
  require every line in lines { has_its_rank(line, lines, terms) }

  claim leaves_no_gaps(lines)

  prove every line in lines {
    if line.rank is some(own) {
      own == 1 + lines.count(other => other.rank is some(theirs) and theirs < own)
    }
  } by {
    if line.rank is some(own) and chosen_score(line, terms.rank_by) is some(score) {
      prove every other in lines {
        (other.rank is some(theirs) and theirs < own) == beats(other, score, terms)
      }
    }
  }
}

proof fn unused_fields_change_no_score(before: Records, after: Records, terms: Terms) {
  require after.beamlines == before.beamlines and keeps_its_fields(before, after.fields)
  require after.experiments == before.experiments and after.papers == before.papers

  claim if score_all(before, terms) returns was and score_all(after, terms) returns now {
    now == was
  }

  if ledger.entries(before.experiments, before.papers) returns booked {
    covered = booked.filter(entry => terms.covers(entry.year))
    groups.unused_fields_change_nothing(before, after, covered, terms.measure)
  }
}
