// The report for funders: what has come from the laboratory and each beamline, year by year.
import json { Json }
import ./ledger { Entry, Totals }
import ./records { Records }

pub data Year is Json { year: Int, totals: Totals }
pub data Beamline is Json { id: Int, name: Text, totals: Totals, years: List<Year> }

pub data Report is Json {
  papers: Int,
  totals: Totals,
  years: List<Year>,
  beamlines: List<Beamline>,
}

pub fn report(lab: Records) -> Report {
  // Each paper counts once, whether the report is added up as a whole, by year or by beamline.
  claim result.papers == lab.papers.size
  claim result.totals.credit.units == lab.papers.size * 1_000_000_000
  claim result.years.sum(line => line.totals.credit) == result.totals.credit
  claim result.beamlines.sum(line => line.totals.credit) == result.totals.credit
  claim every beamline in result.beamlines {
    beamline.years.sum(line => line.totals.credit) == beamline.totals.credit
  }

  entries = ledger.entries(lab.experiments, lab.papers)
  Report {
    papers: lab.papers.size,
    totals: ledger.add_up(entries),
    years: by_year(entries),
    beamlines: by_beamline(entries, Map.of(lab.beamlines, each => (each.id, copy each.name))),
  }
}

fn by_beamline(entries: [Entry], names: Map<Int, Text>) -> List<Beamline> {
  claim result.sum(line => line.totals.credit) == entries.sum(entry => entry.totals.credit)
  claim every beamline in result {
    beamline.years.sum(line => line.totals.credit) == beamline.totals.credit
  }

  groups = entries.group_by(entry => entry.beamline_id)
  proof sum_by_groups(
    entries,
    entry => entry.beamline_id,
    groups,
    entry => entry.totals.credit.units,
  )
  lines = groups.map((id, group) => Beamline {
    id,
    name: names.get(id) else panic("every experiment's beamline is in the records"),
    totals: ledger.add_up(group),
    years: by_year(group),
  })

  prove lines.sum(line => line.totals.credit.units)
    == groups.entry_list().sum(group => group.value.sum(entry => entry.totals.credit.units))
  lines.sorted_by(line => line.id)
}

fn by_year(entries: [Entry]) -> List<Year> {
  claim result.sum(line => line.totals.credit) == entries.sum(entry => entry.totals.credit)

  // A line has the credit that was booked to its year, and no other.
  claim every line in result {
    line.totals.credit
      == entries.filter(entry => entry.year == line.year).sum(entry => entry.totals.credit)
  }

  groups = entries.group_by(entry => entry.year)
  proof sum_by_groups(entries, entry => entry.year, groups, entry => entry.totals.credit.units)
  lines = groups.map((year, group) => Year { year, totals: ledger.add_up(group) })
  prove lines.sum(line => line.totals.credit.units)
    == groups.entry_list().sum(group => group.value.sum(entry => entry.totals.credit.units))
  prove lines.sum(line => line.totals.credit) == entries.sum(entry => entry.totals.credit)
  lines.sorted_by(line => line.year)
}
