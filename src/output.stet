// The report for funders: what has come from the laboratory and each beamline, year by year.
import json { Json }
import ./due { Scope, sums_of }
import ./ledger { Entry, Totals, sum_in }
import ./records { Experiment, Paper }

pub data Year is Json { year: Int, totals: Totals }
pub data Beamline is Json { id: Int, name: Text, totals: Totals, years: List<Year> }

pub data Report is Json {
  papers: Int,
  totals: Totals,
  years: List<Year>,
  beamlines: List<Beamline>,
}

pub fn report(beamlines: [records.Beamline], experiments: [Experiment], papers: [Paper]) -> Report {
  // Each paper counts once, whether the report is added up as a whole, by year or by beamline.
  claim result.papers == papers.size
  claim result.totals.credit.units == papers.size * 1_000_000_000
  claim result.years.sum(line => line.totals.credit) == result.totals.credit
  claim result.beamlines.sum(line => line.totals.credit) == result.totals.credit
  claim every beamline in result.beamlines {
    beamline.years.sum(line => line.totals.credit) == beamline.totals.credit
  }

  // Every line holds the output of its own experiments, and of no others.
  claim holds(result.totals, Scope {}, experiments, papers)
  claim every line in result.years {
    holds(line.totals, in_year(none, line.year), experiments, papers)
  }

  claim every beamline in result.beamlines {
    holds(beamline.totals, Scope { beamline_id: beamline.id }, experiments, papers)
      and every line in beamline.years {
        holds(line.totals, in_year(beamline.id, line.year), experiments, papers)
      }
  }

  // A beamline's line has its name, and no experiment is without its lines.
  claim every line in result.beamlines {
    any beamline in beamlines { beamline.id == line.id and beamline.name == line.name }
  }

  claim every used in experiments {
    has_year(result.years, used.ended_on.year)
      and has_line(result.beamlines, used.beamline_id, used.ended_on.year)
  }

  // No beamline or year has two lines.
  claim result.beamlines.all_distinct(line => line.id)
    and result.years.all_distinct(line => line.year)
  claim every beamline in result.beamlines { beamline.years.all_distinct(line => line.year) }

  entries = ledger.entries(experiments, papers)
  Report {
    papers: papers.size,
    totals: ledger.add_up(entries),
    years: by_year(entries),
    beamlines: by_beamline(entries, Map.of(beamlines, each => (each.id, copy each.name))),
  }
}

spec fn holds(totals: Totals, scope: Scope, experiments: [Experiment], papers: [Paper]) -> Bool {
  sums_of(totals) == due.output(scope, experiments, papers)
}

spec fn in_year(beamline_id: Int?, year: Int) -> Scope {
  Scope { beamline_id, from_year: year, to_year: year }
}

spec fn has_year(lines: [Year], year: Int) -> Bool {
  any line in lines { line.year == year }
}

spec fn has_line(lines: [Beamline], id: Int, year: Int) -> Bool {
  any line in lines { line.id == id and has_year(line.years, year) }
}

fn by_beamline(entries: [Entry], names: Map<Int, Text>) -> List<Beamline> {
  claim result.sum(line => line.totals.credit) == entries.sum(entry => entry.totals.credit)
  claim every beamline in result {
    beamline.years.sum(line => line.totals.credit) == beamline.totals.credit
  }

  claim every beamline in result {
    sums_of(beamline.totals) == sum_in(entries, Scope { beamline_id: beamline.id })
      and every line in beamline.years {
        sums_of(line.totals) == sum_in(entries, in_year(beamline.id, line.year))
      }
  }

  claim result.all_distinct(line => line.id)
  claim every beamline in result { beamline.years.all_distinct(line => line.year) }
  claim every line in result { names.get(line.id) == line.name }
  claim every entry in entries { has_line(result, entry.beamline_id, entry.year) }

  groups = entries.group_by(entry => entry.beamline_id)
  proof sum_by_groups(
    entries,
    entry => entry.beamline_id,
    groups,
    entry => entry.totals.credit.units,
  )
  lines = groups.map((id, group) => Beamline {
    id,
    name: names.get(id) else panic("every experiment's beamline is in the records"),
    totals: ledger.add_up(group),
    years: by_year(group),
  })

  prove lines.sum(line => line.totals.credit.units)
    == groups.entry_list().sum(group => group.value.sum(entry => entry.totals.credit.units))
  prove every line in lines {
    sums_of(line.totals) == sum_in(entries, Scope { beamline_id: line.id })
  } by {
    ledger.only_its_own(
      entries,
      entry => entry.beamline_id == line.id,
      Scope {},
      Scope { beamline_id: line.id },
    )
  }

  prove every beamline in lines {
    every line in beamline.years {
      sums_of(line.totals) == sum_in(entries, in_year(beamline.id, line.year))
    }
  } by {
    ledger.only_its_own(
      entries,
      entry => entry.beamline_id == beamline.id,
      in_year(none, line.year),
      in_year(beamline.id, line.year),
    )
  }

  prove every at, line in lines { line.id == groups.entry_list()[at].key }
  prove lines.all_distinct(line => line.id)
  lines.sorted_by(line => line.id)
}

fn by_year(entries: [Entry]) -> List<Year> {
  claim result.sum(line => line.totals.credit) == entries.sum(entry => entry.totals.credit)

  // A line has all that was booked to its year, and nothing else.
  claim every line in result {
    sums_of(line.totals) == sum_in(entries, in_year(none, line.year))
  }

  claim every entry in entries { has_year(result, entry.year) }
  claim result.all_distinct(line => line.year)

  groups = entries.group_by(entry => entry.year)
  proof sum_by_groups(entries, entry => entry.year, groups, entry => entry.totals.credit.units)
  lines = groups.map((year, group) => Year { year, totals: ledger.add_up(group) })
  prove lines.sum(line => line.totals.credit.units)
    == groups.entry_list().sum(group => group.value.sum(entry => entry.totals.credit.units))
  prove every line in lines {
    sums_of(line.totals) == sum_in(entries, in_year(none, line.year))
  } by {
    ledger.only_its_own(
      entries,
      entry => entry.year == line.year,
      Scope {},
      in_year(none, line.year),
    )
  }

  prove lines.sum(line => line.totals.credit) == entries.sum(entry => entry.totals.credit)
  prove every at, line in lines { line.year == groups.entry_list()[at].key }
  prove lines.all_distinct(line => line.year)
  lines.sorted_by(line => line.year)
}
