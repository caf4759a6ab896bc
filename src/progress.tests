import ./samples { date, experiment, paper }

fn published(steps: [Step]) -> Text {
  steps.map(step => "{step.published}/{step.experiments}").join(" ")
}

test "an experiment counts once, from the anniversary on or after its first paper" {
  used = List.filled_by(4, id => experiment(id, 1, "2022-06-15"))
  papers = [
    paper(1, "2026-01-01", 0, [used[0]]),
    paper(1, "2023-06-15", 0, [used[0]]),
    paper(1, "2023-06-16", 0, [used[0], used[1]]),
    paper(1, "2027-01-01", 0, [used[2]]),
  ]
  [only] = tabulate(used, papers, date("2027-03-01")).cohorts else panic("they're of one year")
  expect only.year == 2022 and only.published_so_far == 3
  expect published(only.after) == "1/4 2/4 2/4 2/4"
}

test "years that haven't passed are left out, and aren't counted as unpublished" {
  used = [
    experiment(1, 1, "2026-01-01"),
    experiment(2, 1, "2024-12-31"),
    experiment(3, 1, "2025-05-05"),
  ]
  papers = [paper(1, "2026-12-31", 0, used)]
  found = tabulate(used, papers, date("2027-01-01"))
  expect found.cohorts.map(each => published(each.after)) == ["0/1 1/1", "0/1", ""]
  expect published(found.overall) == "0/2 1/1"
  expect published(tabulate(used, papers, date("2026-12-31")).overall) == "0/1"
}

expect tabulate([], [], date("2027-03-01")) == Table { cohorts: [], overall: [] }
