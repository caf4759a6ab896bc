import ./samples { date, experiment, paper }

fn published(steps: [Step]) -> Text {
  steps.map(step => "{step.published}/{step.experiments}").join(" ")
}

test "an experiment counts once, from the anniversary on or after its first paper" {
  used = List.filled_by(4, id => experiment(id, 1, "2022-06-15"))
  papers = [
    paper(1, "2026-01-01", 0, [used[0]]),
    paper(1, "2023-06-15", 0, [used[0]]),
    paper(1, "2023-06-16", 0, [used[0], used[1]]),
    paper(1, "2027-01-01", 0, [used[2]]),
  ]
  [only] = tabulate(used, papers, date("2027-03-01")).cohorts else panic("they're of one year")
  expect only.year == 2022 and only.published_so_far == 3
  expect published(only.after) == "1/4 2/4 2/4 2/4"
}

test "an experiment of February 29 has until February 28, or the 29th in a leap year" {
  used = [experiment(1, 1, "2020-02-29")]
  for (published_on, steps) in [
    ("2020-02-29", "1/1 1/1 1/1 1/1 1/1"),
    ("2021-02-28", "1/1 1/1 1/1 1/1 1/1"),
    ("2021-03-01", "0/1 1/1 1/1 1/1 1/1"),
    ("2024-02-29", "0/1 0/1 0/1 1/1 1/1"),
    ("2024-03-01", "0/1 0/1 0/1 0/1 1/1"),
  ] {
    found = tabulate(used, [paper(1, published_on, 0, used)], date("2026-01-01"))
    expect published(found.overall) == steps
  }
}

test "a paper of February 29 is a day late for an experiment of February 28" {
  used = [experiment(1, 1, "2023-02-28"), experiment(2, 1, "2023-03-01")]
  found = tabulate(used, [paper(1, "2024-02-29", 0, used)], date("2026-01-01"))
  expect published(found.overall) == "1/2 2/2"
}

test "years that haven't passed are left out, and aren't counted as unpublished" {
  used = [
    experiment(1, 1, "2026-01-01"),
    experiment(2, 1, "2024-12-31"),
    experiment(3, 1, "2025-05-05"),
  ]
  papers = [paper(1, "2026-12-31", 0, used)]
  found = tabulate(used, papers, date("2027-01-01"))
  expect found.cohorts.map(each => published(each.after)) == ["0/1 1/1", "0/1", ""]
  expect published(found.overall) == "0/2 1/1"
  expect published(tabulate(used, papers, date("2026-12-31")).overall) == "0/1"
}

expect tabulate([], [], date("2027-03-01")) == Table { cohorts: [], overall: [] }
