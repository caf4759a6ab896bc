// Compares like with like. A group is the experiments of one field and year, on all beamlines.
import ./ledger { Entry, Measure }
import ./records { Amount, Beamline }
import ./shares

// Experiments with no field form one group for each year.
pub data Group { field_id: Int?, year: Int }

// `expected` is a beamline's shares of its groups' output. `shifts_alone` is its shifts in groups
// that have no other beamline, where it can only be compared with itself.
pub data Expectation { expected: Amount = 0, shifts_alone: Int = 0 }

// Returns each beamline's, in the same order, which also decides who gets the spare billionths.
pub fn expectations(
  beamlines: [Beamline],
  entries: [Entry],
  measure: Measure,
) -> List<Expectation> {
  var found = List.filled(beamlines.size, Expectation {})
  for _, group in entries.group_by(entry => Group { field_id: entry.field_id, year: entry.year }) {
    parts = in_group(beamlines, group, measure)
    found = List.filled_by(beamlines.size, at => Expectation {
      expected: found[at].expected + parts[at].expected,
      shifts_alone: found[at].shifts_alone + parts[at].shifts_alone,
    })
  }

  found
}

fn in_group(beamlines: [Beamline], group: [Entry], measure: Measure) -> List<Expectation> {
  shifts = shifts_of_each(beamlines, group)
  expected = shares.by_shifts(ledger.add_up(group).output(measure), shifts)
  is_alone = shifts.count(own => own > 0) == 1
  List.filled_by(beamlines.size, at => Expectation {
    expected: expected[at],
    shifts_alone: if is_alone { shifts[at] } else { 0 },
  })
}

fn shifts_of_each(beamlines: [Beamline], group: [Entry]) -> List<Int> {
  var shifts = Map<Int, Int>()
  for entry in group {
    shifts.get_or_insert(entry.beamline_id, 0) += entry.totals.shifts
  }

  beamlines.map(beamline => shifts.get(beamline.id) else 0)
}
