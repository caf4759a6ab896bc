import ./samples { date, experiment, paper }

fn terms(measure: Measure = :weighted_credit) -> Terms {
  Terms { cutoff: Cutoff { today: date("2027-03-01"), allowed_years: 3 }, measure }
}

fn lab_of(experiments: [Experiment], papers: [Paper]) -> Records {
  beamlines = List.filled_by(4, at => Beamline { id: at + 1, name: "ID{at + 1}" })
  Records { beamlines, experiments, papers }
}

// Each beamline's id and rank, in the ranking's order.
fn ranks(lab: Records, by: Terms = terms()) -> Text {
  standings(lab, by).map(line => "{line.id}:{line.rank.map(rank => "{rank}") else "-"}").join(" ")
}

test "a beamline is ranked by output per shift, and not by output" {
  (large, small) = (experiment(1, 1, "2020-01-01", 30), experiment(2, 3, "2020-01-01", 10))
  idle = experiment(3, 4, "2020-01-01")
  papers = [large, large, small].map(used => paper(1, "2021-01-01", 5, [used]))
  lab = lab_of([large, small, idle], papers)
  expect ranks(lab) == "3:1 1:2 4:3 2:-"
  expect standings(lab, terms()).map(line => line.per_shift) == [0.1, 0.066667, 0, none]
}

test "beamlines that share a paper in thirds are tied" {
  used = List.filled_by(4, at => experiment(at, at + 1, "2020-01-01"))
  expect ranks(lab_of(used, [paper(1, "2021-01-01", 5, used[1..])])) == "2:1 3:1 4:1 1:4"
}

test "citations count against a paper's own field, unless the measure is plain credit" {
  used = List.filled_by(4, at => experiment(at, at + 1, "2020-01-01"))
  lab = lab_of(used, [
    paper(1, "2021-01-01", 400, [used[0]]),
    paper(1, "2021-01-01", 600, [used[1]]),
    paper(2, "2021-01-01", 3, [used[2]]),
    paper(2, "2021-01-01", 1, [used[3]]),
  ])
  expect ranks(lab) == "3:1 2:2 1:3 4:4"
  expect ranks(lab, terms(:credit)) == "1:1 2:1 3:1 4:1"
}

test "a range of years takes the part of a paper that's from those years" {
  (early, late) = (experiment(1, 1, "2018-12-31"), experiment(2, 2, "2019-01-01"))
  lab = lab_of([early, late], [paper(1, "2022-01-01", 5, [early, late])])
  expect ranks(lab, Terms { ..terms(), to_year: 2018 }) == "1:1 2:- 3:- 4:-"

  first = standings(lab, Terms { ..terms(), from_year: 2019, to_year: 2019 })[0]
  expect first.id == 2 and first.per_shift == 0.5
}
