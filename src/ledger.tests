import ./samples { experiment, paper }

test "a paper goes to the years of its experiments, weighted by its impact" {
  (first, second) = (experiment(1, 7, "2018-12-31", 6), experiment(2, 8, "2019-01-01", 9))
  papers = [paper(1, "2022-01-01", 30, [first, second]), paper(1, "2022-01-01", 10, [second])]
  booked = entries([first, second], papers)

  expect add_up(booked.filter(entry => entry.beamline_id == 7 and entry.year == 2018))
    == Totals { experiments: 1, shifts: 6, credit: 0.5, weighted_credit: 0.75 }
  expect add_up(booked.filter(entry => entry.beamline_id == 8 and entry.year == 2019))
    == Totals { experiments: 1, shifts: 9, credit: 1.5, weighted_credit: 1.25 }
  expect not booked.any(entry => entry.year == 2022)
}
