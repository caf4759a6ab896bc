import ./samples { date, experiment, paper }

fn terms(measure: Measure = :weighted_credit) -> Terms {
  Terms { cutoff: Cutoff { today: date("2027-03-01"), allowed_years: 3 }, measure }
}

type FieldId = Int where 1 <= it <= 2

// `field_ids` has each experiment's field, in order. Field 1 is allowed two years, and field 2
// four.
fn lab_of(experiments: [Experiment], papers: [Paper], field_ids: [FieldId?] = []) -> Records {
  beamlines = List.filled_by(4, at => Beamline { id: at + 1, name: "ID{at + 1}" })
  var fields: records.ProposalFields = Map()
  for at, field_id in field_ids {
    id = field_id else continue
    fields[experiments[at].proposal_id] = records.Field { id, allowed_years: 2 * id }
  }

  Records { beamlines, fields, experiments, papers }
}

// Each beamline's id and rank, in the ranking's order.
fn ranks(lab: Records, by: Terms = terms()) -> Text {
  standings(lab, by).map(line => "{line.id}:{line.rank.map(rank => "{rank}") else "-"}").join(" ")
}

test "a beamline is ranked by output per shift, and not by output" {
  (large, small) = (experiment(1, 1, "2020-01-01", 30), experiment(2, 3, "2020-01-01", 10))
  idle = experiment(3, 4, "2020-01-01")
  papers = [large, large, small].map(used => paper(1, "2021-01-01", 5, [used]))
  lab = lab_of([large, small, idle], papers)
  expect ranks(lab) == "3:1 1:2 4:3 2:-"
  expect standings(lab, terms()).map(line => line.per_shift) == [0.1, 0.066667, 0, none]
}

test "beamlines that share a paper in thirds are tied" {
  used = List.filled_by(4, at => experiment(at, at + 1, "2020-01-01"))
  expect ranks(lab_of(used, [paper(1, "2021-01-01", 5, used[1..])])) == "2:1 3:1 4:1 1:4"
}

test "citations count against a paper's own field, unless the measure is plain credit" {
  used = List.filled_by(4, at => experiment(at, at + 1, "2020-01-01"))
  lab = lab_of(used, [
    paper(1, "2021-01-01", 400, [used[0]]),
    paper(1, "2021-01-01", 600, [used[1]]),
    paper(2, "2021-01-01", 3, [used[2]]),
    paper(2, "2021-01-01", 1, [used[3]]),
  ])
  expect ranks(lab) == "3:1 2:2 1:3 4:4"
  expect ranks(lab, terms(:credit)) == "1:1 2:1 3:1 4:1"
}

test "a range of years takes the part of a paper that's from those years" {
  (early, late) = (experiment(1, 1, "2018-12-31"), experiment(2, 2, "2019-01-01"))
  lab = lab_of([early, late], [paper(1, "2022-01-01", 5, [early, late])])
  expect ranks(lab, Terms { ..terms(), to_year: 2018 }) == "1:1 2:- 3:- 4:-"

  first = standings(lab, Terms { ..terms(), from_year: 2019, to_year: 2019 })[0]
  expect first.id == 2 and first.per_shift == 0.5
}

expect relative_score(0.000001, 2) == 0.000001 and relative_score(0.000000999, 2) == 0

test "beamlines that match their groups score 1, however new they are or slow their field" {
  (early, late) = (experiment(1, 1, "2010-01-01", 1), experiment(2, 1, "2023-01-01", 14))
  (new, slow) = (experiment(3, 2, "2023-01-01", 7), experiment(4, 3, "2023-01-01", 900))
  papers = [early, early, late, late, new, slow].map(used => paper(1, "2024-01-01", 5, [used]))
  lines = standings(lab_of([early, late, new, slow], papers, [1, 1, 1, 2]), terms())
  expect lines.map(line => line.per_shift) == [0.266667, 0.142857, 0.001111, none]
  expect lines.map(line => line.relative) == [1, 1, 1, none]
  expect lines.map(line => line.shifts_alone) == [1, 0, 900, 0]
}

test "a beamline of which nothing is expected has no relative rank, even if it has shifts" {
  (barren, idle) = (experiment(1, 2, "2020-01-01", 1), experiment(2, 3, "2020-01-01", 1))
  fruitful = experiment(3, 4, "2020-01-01", 1)
  lab = lab_of([barren, idle, fruitful], [paper(1, "2021-01-01", 5, [fruitful])], [1, 2, 2])
  expect ranks(lab) == "4:1 2:2 3:2 1:-"
  expect ranks(lab, Terms { ..terms(), rank_by: :relative }) == "4:1 3:2 1:- 2:-"
}

test "lines with too few shifts and lines with no score come last together, in order of id" {
  (idle, lucky) = (experiment(1, 1, "2020-01-01", 2), experiment(2, 3, "2020-01-01", 2))
  large = experiment(3, 4, "2020-01-01", 3)
  lab = lab_of([idle, lucky, large], [lucky, large].map(used => paper(1, "2021-01-01", 5, [used])))
  expect ranks(lab, Terms { ..terms(), min_shifts: 2 }) == "3:1 4:2 1:3 2:-"
  expect ranks(lab, Terms { ..terms(), min_shifts: 3 }) == "4:1 1:- 2:- 3:-"
}

test "a beamline with too few shifts still takes its part of a paper and of its group" {
  (small, large) = (experiment(1, 1, "2020-01-01", 1), experiment(2, 2, "2020-01-01", 9))
  lab = lab_of([small, large], [paper(1, "2021-01-01", 5, [small, large])])
  lines = standings(lab, Terms { ..terms(), min_shifts: 2 })[..2]
  expect lines.map(line => (line.id, line.rank)) == [(2, 1), (1, none)]
  expect lines.map(line => line.totals.credit) == [0.5, 0.5]
  expect lines.map(line => line.expected) == [0.9, 0.1]
  expect lines.map(line => line.shifts_alone) == [0, 0]
}

test "a recent experiment doesn't lift a beamline over the minimum, and so lower another's rank" {
  (large, lucky) = (experiment(1, 1, "2020-01-01", 20), experiment(2, 2, "2020-01-01", 2))
  papers = [large, lucky].map(used => paper(1, "2021-01-01", 5, [used]))
  for (ended_on, due) in [("2024-03-02", "1:1 2:- 3:- 4:-"), ("2024-03-01", "2:1 1:2 3:- 4:-")] {
    latest = experiment(3, 2, ended_on, 18)
    lab = lab_of([large, lucky, latest], papers + [paper(1, "2025-01-01", 5, [latest])])
    expect ranks(lab, Terms { ..terms(), min_shifts: 20 }) == due
  }
}

// ## A plain model, in floats, written from the words in README.md

type Few = Int where 0 <= it <= 3
type Place = Int where 0 <= it <= 11

data DrawnExperiment {
  beamline: Few,
  year: Few,
  is_spring: Bool,
  extra_shifts: Few,
  field_id: FieldId?,
}

data DrawnPaper { field: Bool, is_new: Bool, citations: Few, link: Place, more_links: [Place; 3] }

// They end from 2022 to 2025, so on 2027-03-01 each field has both mature and recent ones.
fn drawn_lab(runs: [DrawnExperiment], drawn: [DrawnPaper]) -> Records {
  experiments = List.filled_by(runs.size, id => {
    run = runs[id]
    ended_on = "{2022 + run.year}-{if run.is_spring { "03" } else { "09" }}-01"
    experiment(id, 1 + run.beamline, ended_on, 1 + run.extra_shifts)
  })

  papers = drawn.filter_map(one => {
    used = experiments.filter(run => run.id == one.link or one.more_links.any(id => id == run.id))
    if used.is_empty() { return none }
    published_on = if one.is_new { "2027-01-01" } else { "2026-01-01" }
    paper(if one.field { 1 } else { 2 }, published_on, one.citations, used)
  })

  lab_of(experiments, papers, runs.map(run => run.field_id))
}

fn drawn_terms(measure: Measure, from_year: Int) -> Terms {
  Terms { cutoff: Cutoff { today: date("2027-03-01") }, measure, from_year }
}

fn field_of(run: Experiment, lab: Records) -> Int? { lab.fields.get(run.proposal_id)?.id }

fn has_had_its_time(run: Experiment, lab: Records) -> Bool {
  field = field_of(run, lab)
  last_year = if field == 1 { 2025 } else if field == 2 { 2023 } else { 2024 }
  run.ended_on <= date("{last_year}-03-01")
}

fn model_output(lab: Records, run: Experiment, measure: Measure) -> F64 {
  counted = lab.papers.filter(one => one.experiments.any(used => has_had_its_time(used, lab)))
  var output = 0.0
  for one in counted.filter(one => one.experiments.has(run)) {
    sharing =
      one.experiments.filter(used => has_had_its_time(used, lab)).map(used => used.beamline_id)
    share = 1.0 / F64(Set.of(sharing).size) / F64(sharing.count(id => id == run.beamline_id))
    peers = counted.filter(other => {
      other.field_id == one.field_id and other.published_on.year == one.published_on.year
    })

    average = F64(peers.sum(other => other.citations)) / F64(peers.size)
    is_plain = measure is :credit or average == 0.0
    output += if is_plain { share } else { share * F64(one.citations) / average }
  }

  output
}

data ModelLine { shifts: Int = 0, output: F64 = 0.0, expected: F64 = 0.0, shifts_alone: Int = 0 }

fn model_line(lab: Records, beamline_id: Int, measure: Measure, from_year: Int) -> ModelLine {
  runs =
    lab.experiments.filter(run => has_had_its_time(run, lab) and run.ended_on.year >= from_year)
  outputs = Map.of(runs, run => (run.id, model_output(lab, run, measure)))
  var line = ModelLine {}
  for run in runs.filter(run => run.beamline_id == beamline_id) {
    group = runs.filter(other => {
      field_of(other, lab) == field_of(run, lab) and other.ended_on.year == run.ended_on.year
    })

    line.shifts += run.shifts
    line.output += outputs[run.id]
    part = F64(run.shifts) / F64(group.sum(other => other.shifts))
    for other in group { line.expected += part * outputs[other.id] }
    if group.all(other => other.beamline_id == beamline_id) { line.shifts_alone += run.shifts }
  }

  line
}

fn is_near(found: Score?, above: F64, below: F64) -> Bool {
  shown = found else return below == 0.0
  (F64(shown) - above / below).abs() < 0.000001
}

test "scores match a plain model" (
  runs: List<DrawnExperiment>,
  drawn: List<DrawnPaper>,
  skip: Few,
) {
  lab = drawn_lab(runs, drawn)
  for measure in Measure.all {
    lines = standings(lab, drawn_terms(measure, 2021 + skip))
    expect lines.map(line => line.id).sorted() == [1, 2, 3, 4]
    expect lines.sum(line => line.expected) == lines.sum(line => line.totals.output(measure))
    for line in lines {
      model = model_line(lab, line.id, measure, 2021 + skip)
      expect is_near(line.per_shift, model.output, F64(model.shifts))
      expect line.shifts_alone == model.shifts_alone

      // Each credit and each share is rounded by up to a billionth.
      expect (F64(line.expected) - model.expected).abs() < 0.000001
      expect is_near(line.relative, F64(line.totals.output(measure)), F64(line.expected))
    }
  }
}

// This is how directors did it by hand, starting from the ranking with no minimum.
fn strike_out_and_renumber(lines: [Standing], is_small: fn(Int) -> Bool) -> List<Standing> {
  kept = lines.filter(line => line.rank is not none and not is_small(line.id))
  struck = lines.filter(line => not kept.has(line)).sorted_by(line => line.id)
  kept.map(line => Standing {
    ..line,
    rank: kept.find_where(tied => tied.rank == line.rank).map(at => at + 1),
  }) + struck.map(line => Standing { ..line, rank: none })
}

test "a minimum of shifts strikes out the small beamlines and renumbers the rest" (
  runs: List<DrawnExperiment>,
  drawn: List<DrawnPaper>,
  skip: Few,
  measure: Measure,
  rank_by: RankBy,
) {
  lab = drawn_lab(runs, drawn)
  plain = Terms { ..drawn_terms(measure, 2021 + skip), rank_by }
  shifts =
    Map.of(lab.beamlines, one => (one.id, model_line(lab, one.id, measure, 2021 + skip).shifts))

  // Try each beamline with exactly enough shifts, and with one too few.
  for least in shifts.values().flat_map(own => [own, own + 1]).filter(least => least > 0) {
    expect standings(lab, Terms { ..plain, min_shifts: MinShifts(least) })
      == strike_out_and_renumber(standings(lab, plain), id => shifts[id] < least)
  }
}
