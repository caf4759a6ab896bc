import ./samples

fn cited(field_id: Int, published_on: Str, citations: Citations) -> Paper {
  samples.paper(field_id, published_on, citations, [samples.experiment(1, 1, "2000-01-01")])
}

test "a field that cites more, or an older year, has no advantage" {
  papers = [
    cited(1, "2020-01-01", 300),
    cited(1, "2020-12-31", 100),
    cited(2, "2020-06-01", 3),
    cited(2, "2020-06-01", 1),
    cited(1, "2021-01-01", 6),
    cited(1, "2021-06-01", 2),
  ]
  expect of_each(papers) == [1.5, 0.5, 1.5, 0.5, 1.5, 0.5]
}

test "a paper is average if it has no peers, or none has been cited" {
  expect of_each([cited(1, "2020-01-01", 70)]) == [1]
  expect of_each([cited(1, "2020-01-01", 0), cited(1, "2020-01-01", 0)]) == [1, 1]
  expect of_each([cited(1, "2020-01-01", 0), cited(1, "2020-01-01", 10_000_000)]) == [0, 2]
}

expect of_each([]) == []
