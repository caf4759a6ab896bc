// The routes for directors. Each works its report out afresh, so none can be out of date.
import sql { Row }
import time { Date }
import server/db { Tx }
import server/http
import server/verbs { Verbs }
import ./access { Director }
import ./output
import ./records { Beamline, Citations, Experiment, Paper, Records }

pub fn add_routes(edit router: http.Router<Text>) {
  router.read("GET /reports/output", show_output)
}

fn show_output(_: Director, request: http.Request) -> output.Report {
  lab = db.snapshot(tx => load(edit tx))
  request.compute(() => output.report(lab))
}

data PaperRow is Row {
  field_id: Int,
  published_on: Date,
  citations: Citations,
  experiment_ids: List<Int>,
}

fn load(edit tx: Tx) -> Records {
  beamlines = tx.all<Beamline>("select id, name from {access.beamlines()} order by id")
  experiments = tx.all<Experiment>(
    "select id, beamline_id, ended_on, shifts from {access.experiments()} order by id"
  )
  rows = tx.all<PaperRow>("""
    select field_id, published_on, citations, array(
      select experiment_id from {access.links()}
      where link.paper_id = paper.id order by experiment_id) as experiment_ids
    from {access.papers()} order by id
    """)

  by_id = Map.of(experiments, experiment => (experiment.id, experiment))
  papers = rows.map(row => Paper {
    field_id: row.field_id,
    published_on: row.published_on,
    citations: row.citations,
    experiments: row.experiment_ids.map(id => by_id.get(id) else panic("a link is a foreign key")),
  })

  Records { beamlines, experiments, papers }
}
