// The routes for directors. Each works its report out afresh, so none can be out of date.
import json { Json }
import sql { Row }
import time { Date }
import server/db { Tx }
import server/http
import server/verbs { Verbs }
import ./access { Director }
import ./inputs { NoOptions, Only }
import ./ledger { Measure }
import ./maturity { Cutoff }
import ./output
import ./progress
import ./ranking { MinShifts, RankBy, Standing, Terms }
import ./records {
  AllowedYears, Beamline, Citations, Experiment, Field, Paper, ProposalFields, Records,
}
import ./references

pub fn add_routes(edit router: http.Router<Text>) {
  // A report reads every experiment and paper, which takes about a second for 100,000 of them.
  router.with(http.Options { cpu: 10s, memory: 1 << 30 }, group => {
    group.read("GET /reports/output", show_output)
    group.read("GET /reports/ranking", show_ranking)
    group.read("GET /reports/progress", show_progress)
  })
}

fn show_output(_: Director, request: http.Request, _: Only<NoOptions>) -> output.Report {
  rows = db.snapshot(tx => load(edit tx))
  request.compute(() => output.report(rows.beamlines, rows.experiments, rows.linked_papers()))
}

data RankingQuery is http.Query {
  measure: Measure = :weighted_credit,
  rank_by: RankBy = :per_shift,
  from_year: Int? = none,
  to_year: Int? = none,
  allowed_years: AllowedYears? = none,
  min_shifts: MinShifts? = none,
}

data Ranking {
  as_of: Date,
  allowed_years: AllowedYears?,
  measure: Measure,
  rank_by: RankBy,
  min_shifts: MinShifts?,
  recent_experiments: Int,  // Those in the range of years that were left out.
  beamlines: List<Standing>,
}

Ranking is Json { writes_null = true }

fn show_ranking(
  _: Director,
  request: http.Request,
  query: RankingQuery,
  _: Only<RankingQuery>,
) -> Ranking {
  RankingQuery { measure, rank_by, from_year, to_year, allowed_years, min_shifts } = query
  if from_year is some(first) and to_year is some(last) and first > last {
    fail inputs.invalid("to_year", "can't be before from_year")
  }

  cutoff = Cutoff { today: inputs.today(), allowed_years }
  terms = Terms { cutoff, measure, rank_by, from_year, to_year, min_shifts }
  (rows, fields) = db.snapshot(tx => (load(edit tx), load_fields(edit tx)))
  request.compute(() => {
    lab = rows.records(fields)
    Ranking {
      as_of: cutoff.today,
      allowed_years,
      measure,
      rank_by,
      min_shifts,
      recent_experiments: ranking.count_recent(lab, terms),
      beamlines: ranking.standings(lab, terms),
    }
  })
}

data ProgressQuery is http.Query { beamline_id: Int? = none, field_id: Int? = none }

fn show_progress(
  _: Director,
  request: http.Request,
  query: ProgressQuery,
  _: Only<ProgressQuery>,
) -> progress.Table {
  ProgressQuery { beamline_id, field_id } = query
  (rows, proposal_ids) = db.snapshot(tx => {
    if beamline_id is some(id) { references.check_beamline(edit tx, id) }
    if field_id is some(id) { references.check_field(edit tx, id) }
    (load(edit tx), field_id.map(id => proposals_in_field(edit tx, id)))
  })

  filter = progress.Filter { beamline_id, proposal_ids }
  today = inputs.today()
  request.compute(
    () => progress.tabulate(filter.applied_to(rows.experiments), rows.linked_papers(), today)
  )
}

// ## Reading the records

data PaperRow is Row {
  field_id: Int,
  published_on: Date,
  citations: Citations,
  experiment_ids: List<Int>,
}

data Rows { beamlines: List<Beamline>, experiments: List<Experiment>, papers: List<PaperRow> }

fn load(edit tx: Tx) -> Rows {
  Rows {
    beamlines: tx.all<Beamline>("select id, name from {access.beamlines()} order by id"),
    experiments: tx.all<Experiment>("select * from {access.experiments()} order by id"),
    papers: tx.all<PaperRow>("""
      select field_id, published_on, citations, array(
        select experiment_id from {access.links()}
        where link.paper_id = paper.id order by experiment_id) as experiment_ids
      from {access.papers()} order by id
      """),
  }
}

data FieldProposals is Row { id: Int, allowed_years: AllowedYears, proposal_ids: List<Int> }

// This is slow, so it isn't part of `load`, and it skips the proposals that have no experiment.
fn load_fields(edit tx: Tx) -> List<FieldProposals> {
  tx.all<FieldProposals>("""
    select field.id, allowed_years, array_agg(proposal.id) as proposal_ids
    from {access.fields()} join {access.proposals()} on proposal.field_id = field.id
    where proposal.id in (select proposal_id from {access.experiments()})
    group by field.id, allowed_years
    """)
}

fn proposals_in_field(edit tx: Tx, field_id: Int) -> Set<Int> {
  Set.of(tx.all<Int>("select id from {access.proposals()} where field_id = {field_id}"))
}

// This is apart from `load`, so that it doesn't hold a connection or keep other requests waiting.
fn Rows.linked_papers(self) -> List<Paper> {
  by_id = Map.of(@experiments, experiment => (experiment.id, experiment))
  @papers.map(row => Paper {
    field_id: row.field_id,
    published_on: row.published_on,
    citations: row.citations,
    experiments: row.experiment_ids.map(id => by_id.get(id) else panic("a link is a foreign key")),
  })
}

fn Rows.records(self, field_rows: [FieldProposals]) -> Records {
  var fields: ProposalFields = Map()
  fields.reserve(field_rows.sum(row => row.proposal_ids.size))
  for row in field_rows {
    for id in row.proposal_ids {
      fields[id] = Field { id: row.id, allowed_years: row.allowed_years }
    }
  }

  Records { beamlines: @beamlines, fields, experiments: @experiments, papers: @linked_papers() }
}
