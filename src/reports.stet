// The routes for directors. Each works its report out afresh, so none can be out of date.
import json { Json }
import sql { Row }
import time { Date }
import server/db { Tx }
import server/http
import server/verbs { Verbs }
import ./access { Director }
import ./experiments
import ./inputs { NoOptions, Only }
import ./ledger { Measure }
import ./maturity { Cutoff }
import ./output
import ./progress
import ./ranking { MinShifts, RankBy, Standing, Terms }
import ./records { AllowedYears, Beamline, Citations, Experiment, Paper, Records }
import ./references

pub fn add_routes(edit router: http.Router<Text>) {
  // A report reads every experiment and paper, which takes about a second for 100,000 of them.
  router.with(http.Options { cpu: 10s, memory: 1 << 30 }, group => {
    group.read("GET /reports/output", show_output)
    group.read("GET /reports/ranking", show_ranking)
    group.read("GET /reports/progress", show_progress)
  })
}

fn show_output(_: Director, request: http.Request, _: Only<NoOptions>) -> output.Report {
  rows = db.snapshot(tx => load(edit tx, needs_fields: false))
  request.compute(() => output.report(rows.records()))
}

data RankingQuery is http.Query {
  measure: Measure = :weighted_credit,
  rank_by: RankBy = :per_shift,
  from_year: Int? = none,
  to_year: Int? = none,
  allowed_years: AllowedYears? = none,
  min_shifts: MinShifts? = none,
}

data Ranking {
  as_of: Date,
  allowed_years: AllowedYears?,
  measure: Measure,
  rank_by: RankBy,
  min_shifts: MinShifts?,
  recent_experiments: Int,  // Those in the range of years that were left out.
  beamlines: List<Standing>,
}

Ranking is Json { writes_null = true }

fn show_ranking(
  _: Director,
  request: http.Request,
  query: RankingQuery,
  _: Only<RankingQuery>,
) -> Ranking {
  RankingQuery { measure, rank_by, from_year, to_year, allowed_years, min_shifts } = query
  if from_year is some(first) and to_year is some(last) and first > last {
    fail inputs.invalid("to_year", "can't be before from_year")
  }

  cutoff = Cutoff { today: inputs.today(), allowed_years }
  terms = Terms { cutoff, measure, rank_by, from_year, to_year, min_shifts }
  rows = db.snapshot(tx => load(edit tx, needs_fields: true))
  request.compute(() => {
    lab = rows.records()
    Ranking {
      as_of: cutoff.today,
      allowed_years,
      measure,
      rank_by,
      min_shifts,
      recent_experiments: ranking.count_recent(lab, terms),
      beamlines: ranking.standings(lab, terms),
    }
  })
}

data ProgressQuery is http.Query { beamline_id: Int? = none, field_id: Int? = none }

fn show_progress(
  _: Director,
  request: http.Request,
  query: ProgressQuery,
  _: Only<ProgressQuery>,
) -> progress.Table {
  rows = db.snapshot(tx => {
    if query.beamline_id is some(id) { references.check_beamline(edit tx, id) }
    if query.field_id is some(id) { references.check_field(edit tx, id) }
    load(edit tx, needs_fields: query.field_id is not none)
  })

  today = inputs.today()
  request.compute(() => {
    lab = rows.records()
    filter = progress.Filter { beamline_id: query.beamline_id, field_id: query.field_id }
    progress.tabulate(filter.applied_to(lab.experiments), lab.papers, today)
  })
}

data PaperRow is Row {
  field_id: Int,
  published_on: Date,
  citations: Citations,
  experiment_ids: List<Int>,
}

data Rows { beamlines: List<Beamline>, experiments: List<Experiment>, papers: List<PaperRow> }

fn load(edit tx: Tx, needs_fields: Bool) -> Rows {
  source = if needs_fields { experiments.with_fields() } else { experiments.without_fields() }
  Rows {
    beamlines: tx.all<Beamline>("select id, name from {access.beamlines()} order by id"),
    experiments: tx.all<Experiment>("select * from {source} order by id"),
    papers: tx.all<PaperRow>("""
      select field_id, published_on, citations, array(
        select experiment_id from {access.links()}
        where link.paper_id = paper.id order by experiment_id) as experiment_ids
      from {access.papers()} order by id
      """),
  }
}

// This is apart from `load`, so that it doesn't hold a connection or keep other requests waiting.
fn Rows.records(self) -> Records {
  by_id = Map.of(@experiments, experiment => (experiment.id, experiment))
  papers = @papers.map(row => Paper {
    field_id: row.field_id,
    published_on: row.published_on,
    citations: row.citations,
    experiments: row.experiment_ids.map(id => by_id.get(id) else panic("a link is a foreign key")),
  })

  Records { beamlines: @beamlines, experiments: @experiments, papers }
}
