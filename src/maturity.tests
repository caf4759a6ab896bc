import ./samples { date, experiment, paper }

fn is_mature_on(today: Str, ended_on: Str) -> Bool {
  Cutoff { today: date(today), allowed_years: 3 }.is_mature(experiment(1, 1, ended_on), Map())
}

test "an experiment is mature on its anniversary, and not a day sooner" {
  expect is_mature_on("2027-03-01", "2024-03-01") and not is_mature_on("2027-02-28", "2024-03-01")
  expect is_mature_on("2027-03-01", "2024-02-29") and not is_mature_on("2027-02-28", "2024-02-29")
  expect is_mature_on("2028-01-01", "2024-12-31") and not is_mature_on("2027-01-01", "2024-12-31")
  expect not is_mature_on("2027-03-01", "9999-01-01")
}

test "a paper keeps only its mature experiments, and is left out if it has none" {
  (mature, recent) = (experiment(1, 1, "2020-01-01"), experiment(2, 2, "2026-01-01"))
  lab = Records {
    beamlines: [],
    fields: Map(),
    experiments: [mature, recent],
    papers: [paper(1, "2027-01-01", 5, [recent]), paper(1, "2027-01-01", 9, [mature, recent])],
  }

  part = mature_part(lab, Cutoff { today: date("2027-03-01"), allowed_years: 3 })
  expect part.experiments == [mature] and part.papers == [paper(1, "2027-01-01", 9, [mature])]
}

test "an experiment has its field's time, or three years, unless one is asked for" {
  cases: List<(AllowedYears?, AllowedYears?, Int)> = [
    (1, none, 2026),
    (100, none, 1927),
    (none, none, 2024),
    (1, 5, 2022),
    (100, 5, 2022),
    (none, 5, 2022),
  ]
  for (own, asked, year) in cases {
    cutoff = Cutoff { today: date("2027-03-01"), allowed_years: asked }
    var fields: ProposalFields = Map()
    if own is some(allowed_years) { fields[1] = records.Field { id: 7, allowed_years } }
    expect cutoff.is_mature(experiment(1, 1, "{year}-03-01"), fields)
    expect not cutoff.is_mature(experiment(1, 1, "{year}-03-02"), fields)
  }
}
