import ./samples

fn on_beamlines(beamlines: [Int]) -> List<Experiment> {
  List.filled_by(beamlines.size, at => samples.experiment(at, beamlines[at], "2020-01-01"))
}

fn credits(beamlines: [Int]) -> List<Amount> {
  divide(on_beamlines(beamlines)).sorted_by(share => share.experiment.id).map(share => share.credit)
}

expect credits([7]) == [1]
expect credits([1, 2, 3]) == [0.333333334, 0.333333333, 0.333333333]

test "a beamline gets no more of a paper for having run more of its experiments" {
  expect credits([1, 2, 1]) == [0.25, 0.5, 0.25]
}

type Beamline = Int where 1 <= it <= 7

test "every beamline gets an equal part, and every experiment one share" (
  first: Beamline,
  others: List<Beamline>,
) {
  beamlines: List<Int> = [first] + others.map(id => Int(id))
  shares = divide(on_beamlines(beamlines))
  expect shares.map(share => share.experiment).sorted_by(used => used.id) == on_beamlines(beamlines)

  used = Set.of(beamlines)
  for id in used {
    credit = shares.filter(share => share.experiment.beamline_id == id).sum(share => share.credit)
    expect (credit.units * used.size - 1_000_000_000).abs() < used.size
  }
}
