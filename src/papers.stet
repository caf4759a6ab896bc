// Papers, their citation counts and their links to experiments. Scientists record them.
import error
import format
import json { Json }
import sql { Row }
import time { Date }
import server/db { Page, Tx }
import server/http { Created, SignedIn }
import server/row_ids { Id }
import server/verbs { Verbs }
import ./access { Papers }
import ./doi
import ./inputs { Paging, Title }
import ./records { Citations }

pub fn add_routes(edit router: http.Router<Text>) {
  router.read("GET /papers", list_papers)
  router.query("GET /papers/:id", show_paper)
  router.change("POST /papers", create_paper)
}

data Paper is Json, Row {
  id: Id<Papers>,
  doi: Text,
  title: Title,
  field_id: Int,
  published_on: Date,
  citations: Citations,
  experiment_ids: List<Int>,
}

fn with_links(papers: sql.Rows<Papers>) -> sql.Rows<Paper> {
  """
    select id, doi, title, field_id, published_on, citations, array(
      select experiment_id from {access.links()}
      where link.paper_id = paper.id order by experiment_id) as experiment_ids
    from {papers}
    """
}

data Filter is http.Query { doi: Text? = none, experiment_id: Int? = none }

fn list_papers(_: SignedIn<Text>, filter: Filter, paging: Paging) -> Page<Paper> {
  var rows = access.papers()
  if filter.doi is some(written) { rows = rows.where("doi = {read_doi(written)}") }
  if filter.experiment_id is some(id) {
    rows = rows.where("id in (select paper_id from {access.links()} where experiment_id = {id})")
  }

  db.page<Paper>(with_links(rows), "id", paging.page())
}

fn show_paper(_: SignedIn<Text>, edit tx: Tx, id: Int) -> Paper {
  error.found(tx.find<Paper>(with_links(access.papers()), id))
}

data Details is Json {
  doi: Text,
  title: Title,
  field_id: Int,
  published_on: Date,
  citations: Citations = 0,
}

type ExperimentIds = List<Int> where 1 <= it.size <= 500, "must name 1 to 500 experiments"

data NewPaper is Json { details: format.Flat<Details>, experiment_ids: ExperimentIds }

fn create_paper(user: SignedIn<Text>, edit tx: Tx, body: NewPaper) -> Created<Paper> {
  new = checked(edit tx, body.details.value)
  known = tx.all<Int>("select id from {access.experiments()} where id = any({body.experiment_ids})")
  if not body.experiment_ids.all(id => known.has(id)) {
    fail inputs.invalid("experiment_ids", "names an unknown experiment")
  }

  added = tx.execute_one<Int>("""
    insert into {access.papers_changed_by(user)} (doi, title, field_id, published_on, citations)
    values ({new.doi}, {new.title}, {new.field_id}, {new.published_on}, {new.citations})
    on conflict do nothing returning id
    """)
  paper_id = added else fail error.conflict(
    "that paper is already recorded, so link your experiments to it",
    code: "doi_taken",
  )

  links = known.map(experiment_id => Link { paper_id, experiment_id })
  _ = tx.insert_all(access.links_changed_by(user), links)
  Created(show_paper(user, edit tx, paper_id))
}

data Link is Row { paper_id: Int, experiment_id: Int }

// Returns the details as they're stored.
fn checked(edit tx: Tx, details: Details) -> Details {
  inputs.check_has_come("published_on", details.published_on)
  if tx.one<Int>("select id from {access.fields()} where id = {details.field_id}") is none {
    fail inputs.invalid("field_id", "names an unknown field")
  }

  Details { ..details, doi: read_doi(details.doi) }
}

fn read_doi(written: Str) -> Text {
  doi.normalize(written) else fail inputs.invalid("doi", "must be like 10.5555/example")
}
