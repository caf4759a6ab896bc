import ./samples { date, experiment, paper }

fn terms(measure: Measure = :weighted_credit) -> Terms {
  Terms { cutoff: Cutoff { today: date("2027-03-01"), allowed_years: 3 }, measure }
}

fn lab_of(experiments: [Experiment], papers: [Paper]) -> Records {
  beamlines = List.filled_by(4, at => Beamline { id: at + 1, name: "ID{at + 1}" })
  Records { beamlines, experiments, papers }
}

// Each beamline's id and rank, in the ranking's order.
fn ranks(lab: Records, by: Terms = terms()) -> Text {
  standings(lab, by).map(line => "{line.id}:{line.rank.map(rank => "{rank}") else "-"}").join(" ")
}

test "a beamline is ranked by output per shift, and not by output" {
  (large, small) = (experiment(1, 1, "2020-01-01", 30), experiment(2, 3, "2020-01-01", 10))
  idle = experiment(3, 4, "2020-01-01")
  papers = [large, large, small].map(used => paper(1, "2021-01-01", 5, [used]))
  lab = lab_of([large, small, idle], papers)
  expect ranks(lab) == "3:1 1:2 4:3 2:-"
  expect standings(lab, terms()).map(line => line.per_shift) == [0.1, 0.066667, 0, none]
}

test "beamlines that share a paper in thirds are tied" {
  used = List.filled_by(4, at => experiment(at, at + 1, "2020-01-01"))
  expect ranks(lab_of(used, [paper(1, "2021-01-01", 5, used[1..])])) == "2:1 3:1 4:1 1:4"
}

test "citations count against a paper's own field, unless the measure is plain credit" {
  used = List.filled_by(4, at => experiment(at, at + 1, "2020-01-01"))
  lab = lab_of(used, [
    paper(1, "2021-01-01", 400, [used[0]]),
    paper(1, "2021-01-01", 600, [used[1]]),
    paper(2, "2021-01-01", 3, [used[2]]),
    paper(2, "2021-01-01", 1, [used[3]]),
  ])
  expect ranks(lab) == "3:1 2:2 1:3 4:4"
  expect ranks(lab, terms(:credit)) == "1:1 2:1 3:1 4:1"
}

test "a range of years takes the part of a paper that's from those years" {
  (early, late) = (experiment(1, 1, "2018-12-31"), experiment(2, 2, "2019-01-01"))
  lab = lab_of([early, late], [paper(1, "2022-01-01", 5, [early, late])])
  expect ranks(lab, Terms { ..terms(), to_year: 2018 }) == "1:1 2:- 3:- 4:-"

  first = standings(lab, Terms { ..terms(), from_year: 2019, to_year: 2019 })[0]
  expect first.id == 2 and first.per_shift == 0.5
}

// ## A plain model, in floats, written from the words in NOTES.md

type Few = Int where 0 <= it <= 3
type Place = Int where 0 <= it <= 11

data DrawnExperiment { beamline: Few, year: Few, is_spring: Bool, extra_shifts: Few }
data DrawnPaper { field: Bool, is_new: Bool, citations: Few, link: Place, more_links: [Place; 3] }

// They end from 2022 to 2025, so on 2027-03-01 those that ended after March 2024 are recent.
fn drawn_lab(runs: [DrawnExperiment], drawn: [DrawnPaper]) -> Records {
  experiments = List.filled_by(runs.size, id => {
    run = runs[id]
    ended_on = "{2022 + run.year}-{if run.is_spring { "03" } else { "09" }}-01"
    experiment(id, 1 + run.beamline, ended_on, 1 + run.extra_shifts)
  })

  papers = drawn.filter_map(one => {
    used = experiments.filter(run => run.id == one.link or one.more_links.any(id => id == run.id))
    if used.is_empty() { return none }
    published_on = if one.is_new { "2027-01-01" } else { "2026-01-01" }
    paper(if one.field { 1 } else { 2 }, published_on, one.citations, used)
  })

  lab_of(experiments, papers)
}

fn model_score(lab: Records, beamline_id: Int, from_year: Int) -> F64? {
  last_day = date("2024-03-01")
  counted = lab.papers.filter(one => one.experiments.any(used => used.ended_on <= last_day))
  var shifts = 0, output = 0.0
  for run in lab.experiments {
    if run.beamline_id != beamline_id or run.ended_on > last_day or run.ended_on.year < from_year {
      continue
    }

    shifts += run.shifts
    for one in counted.filter(one => one.experiments.has(run)) {
      sharing =
        one.experiments.filter(used => used.ended_on <= last_day).map(used => used.beamline_id)
      share = 1.0 / F64(Set.of(sharing).size) / F64(sharing.count(id => id == beamline_id))
      peers = counted.filter(other => {
        other.field_id == one.field_id and other.published_on.year == one.published_on.year
      })

      average = F64(peers.sum(other => other.citations)) / F64(peers.size)
      output += if average == 0.0 { share } else { share * F64(one.citations) / average }
    }
  }

  if shifts == 0 { none } else { output / F64(shifts) }
}

test "scores match a plain model" (
  runs: List<DrawnExperiment>,
  drawn: List<DrawnPaper>,
  skip: Few,
) {
  lab = drawn_lab(runs, drawn)
  lines = standings(lab, Terms { ..terms(), from_year: 2021 + skip })
  expect lines.map(line => line.id).sorted() == [1, 2, 3, 4]
  for line in lines {
    match (line.per_shift, model_score(lab, line.id, 2021 + skip)) {
      (some(found), some(expected)) => expect (F64(found) - expected).abs() < 0.000001
      (found, expected) => expect found is none and expected is none
    }
  }
}
