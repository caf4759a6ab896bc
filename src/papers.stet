// Papers, their citation counts and their links to experiments. Scientists record them.
import error
import format
import json { Json }
import sql { Row }
import time { Date }
import server/db { Page, Tx }
import server/http { Created, SignedIn }
import server/row
import server/row_ids { Id }
import server/verbs { Verbs }
import ./access { Papers }
import ./changes { Action }
import ./credit
import ./doi
import ./inputs { Only, Paging, Title }
import ./records { Amount, Citations, Experiment }
import ./references

pub fn add_routes(edit router: http.Router<Text>) {
  router.read("GET /papers", list_papers)
  router.query("GET /papers/:id", show_paper)
  router.query("GET /papers/:id/credits", show_credits)
  router.change("POST /papers", create_paper)
  router.change("PATCH /papers/:id", change_paper)
  router.change("DELETE /papers/:id", delete_paper)
  router.change("PUT /papers/:id/experiments/:experiment_id", link_experiment)
  router.change("DELETE /papers/:id/experiments/:experiment_id", unlink_experiment)
}

data Paper is Json, Row {
  id: Id<Papers>,
  doi: Text,
  title: Title,
  field_id: Int,
  published_on: Date,
  citations: Citations,
  experiment_ids: List<Int>,
}

fn with_links(papers: sql.Rows<Papers>) -> sql.Rows<Paper> {
  """
    select id, doi, title, field_id, published_on, citations, array(
      select experiment_id from {access.links()}
      where link.paper_id = paper.id order by experiment_id) as experiment_ids
    from {papers}
    """
}

data Filter is http.Query { doi: Text? = none, experiment_id: Int? = none }

fn list_papers(
  _: SignedIn<Text>,
  filter: Filter,
  paging: Paging,
  _: Only<Filter, Paging>,
) -> Page<Paper> {
  var rows = access.papers()
  if filter.doi is some(written) { rows = rows.where("doi_key = {doi.key(read_doi(written))}") }
  if filter.experiment_id is some(id) {
    rows = rows.where("id in (select paper_id from {access.links()} where experiment_id = {id})")
  }

  db.page<Paper>(with_links(rows), "id", paging.page())
}

fn show_paper(_: SignedIn<Text>, edit tx: Tx, id: Int) -> Paper {
  error.found(tx.find<Paper>(with_links(access.papers()), id))
}

data Credit is Json { experiment_id: Int, beamline_id: Int, year: Int, credit: Amount }
data Credits is Json { credits: List<Credit> }

fn show_credits(user: SignedIn<Text>, edit tx: Tx, id: Int) -> Credits {
  ids = show_paper(user, edit tx, id).experiment_ids
  used =
    tx.all<Experiment>("select * from {access.experiments()} where id = any({ids}) order by id")
  Credits {
    credits: credit.divide(used).map(share => Credit {
      experiment_id: share.experiment.id,
      beamline_id: share.experiment.beamline_id,
      year: share.experiment.ended_on.year,
      credit: share.credit,
    }),
  }
}

data Details is Json {
  doi: Text,
  title: Title,
  field_id: Int,
  published_on: Date,
  citations: Citations = 0,
}

fn Paper.details(self) -> Details {
  Details {
    doi: @doi,
    title: @title,
    field_id: @field_id,
    published_on: @published_on,
    citations: @citations,
  }
}

type ExperimentIds = List<Int> where 1 <= it.size <= 500, "must name 1 to 500 experiments"

data NewPaper is Json { details: format.Flat<Details>, experiment_ids: ExperimentIds }
data Used is Row { id: Int, proposal_id: Int }

fn create_paper(user: SignedIn<Text>, edit tx: Tx, body: NewPaper) -> Created<Paper> {
  claim if succeeds { changes.add called }

  check_details(edit tx, body.details.value)
  new = Details { ..body.details.value, doi: read_doi(body.details.value.doi) }
  known = tx.all<Used>(
    "select id, proposal_id from {access.experiments()} where id = any({body.experiment_ids})"
  )
  if not body.experiment_ids.all(id => known.any(used => used.id == id)) {
    fail inputs.invalid("experiment_ids", "names an unknown experiment")
  }

  check_doi_is_free(edit tx, new.doi)
  added = tx.execute_one<Int>("""
    insert into {access.papers_changed_by(user)} (doi, title, field_id, published_on, citations)
    values ({new.doi}, {new.title}, {new.field_id}, {new.published_on}, {new.citations})
    on conflict do nothing returning id
    """)
  paper_id = added else fail doi_taken()

  links = known.map(used => Link { paper_id, experiment_id: used.id, given_to: used.proposal_id })
  _ = tx.insert_all(access.links_changed_by(user), links)
  paper = show_paper(user, edit tx, paper_id)
  changes.add(user, edit tx, :recorded, paper_id, none, some(paper))
  Created(paper)
}

// Every write to a stored paper or its links goes through this, so that it gets its entry. `write`
// is lent the request's transaction, and the paper as it was. Returns the paper as it then is, or
// fails with 404 if there wasn't one. Transactions are serializable, so no other write comes
// between the two reads.
fn with_entry(
  user: SignedIn<Text>,
  edit tx: Tx,
  action: Action,
  id: Int,
  write: fn(edit Tx, Paper) fails error.Error,
) -> Paper? {
  claim if succeeds { changes.add called }

  before = show_paper(user, edit tx, id)
  write(edit tx, before)
  after = tx.find<Paper>(with_links(access.papers()), id)
  changes.add(user, edit tx, action, id, some(before), after)
  after
}

// As for a new paper, a bad value gets 400 before the caller's rights are looked at. But 403 comes
// before 409, since no other DOI would help someone who can't edit the paper.
fn change_paper(
  user: SignedIn<Text>,
  edit request_tx: Tx,
  id: Int,
  patch: http.Patch<Details>,
) -> Paper {
  row.required(with_entry(user, edit request_tx, :corrected, id, (tx, before) => {
    new = patch.applied_to(before.details())
    check_details(edit tx, new)
    new_doi = changed_doi(before.doi, new.doi)
    check_may_edit(user, edit tx, id)
    if new_doi is some(wanted) { check_doi_is_free(edit tx, wanted, own: before.doi) }

    tx.execute("""
      update {access.papers_changed_by(user)}
      set doi = {new_doi else before.doi}, title = {new.title}, field_id = {new.field_id},
        published_on = {new.published_on}, citations = {new.citations}
      where id = {id}
      """)
  }))
}

fn delete_paper(user: SignedIn<Text>, edit request_tx: Tx, id: Int) {
  _ = with_entry(user, edit request_tx, :deleted, id, (tx, _) => {
    deleted = tx.execute_and_count("delete from {access.papers_deleted_by(user)} where id = {id}")
    if deleted == 0 {
      fail error.forbidden("that paper has another team's experiment")
    }
  })
}

data Link is Row { paper_id: Int, experiment_id: Int, given_to: Int }

fn link_experiment(
  user: SignedIn<Text>,
  edit request_tx: Tx,
  id: Int,
  experiment_id: Int,
) -> Paper {
  row.required(with_entry(user, edit request_tx, :linked, id, (tx, _) => {
    proposal_id = error.found(
      tx.one<Int>(
        "select proposal_id from {access.experiments_seen_by(user)} where id = {experiment_id}"
      )
    )
    tx.execute("""
      insert into {access.links_changed_by(user)} (paper_id, experiment_id)
      values ({id}, {experiment_id}) on conflict do nothing
      """)
    tx.execute("""
      update {access.links_given_by(user)} set given_to = {proposal_id}
      where paper_id = {id} and experiment_id = {experiment_id}
      """)
  }))
}

// The database refuses to remove a paper's last link, since its credit would have nowhere to go.
fn unlink_experiment(user: SignedIn<Text>, edit request_tx: Tx, id: Int, experiment_id: Int) {
  _ = with_entry(user, edit request_tx, :unlinked, id, (tx, _) => {
    tx.must_change("""
      delete from {access.links_changed_by(user)}
      where paper_id = {id} and experiment_id = {experiment_id}
      """)
  })
}

fn check_details(edit tx: Tx, details: Details) {
  inputs.check_has_come("published_on", details.published_on)
  references.check_field(edit tx, details.field_id)
}

// In a reply, a team that was given the right to edit a paper is said to keep it.
fn check_may_edit(user: SignedIn<Text>, edit tx: Tx, id: Int) {
  if tx.one<Int>("select id from {access.papers_changed_by(user)} where id = {id}") is none {
    fail error.forbidden("another team keeps that paper")
  }
}

fn read_doi(written: Str) -> Text {
  doi.normalize(written) else fail inputs.invalid("doi", "must be like 10.5555/example")
}

// Returns none if the DOI stays as it's stored. That one isn't read again, since it may be one that
// would be refused today.
fn changed_doi(stored: Str, written: Str) -> Text? {
  if written == stored { return none }
  wanted = read_doi(written)
  if wanted == stored { none } else { wanted }
}

// Fails with 409 if that paper is recorded, in any spelling. But the paper that has `own` may take
// another spelling of it, unless an old duplicate has exactly that one.
fn check_doi_is_free(edit tx: Tx, wanted: Str, own: Str? = none) {
  taken = tx.all<Text>("select doi from {access.papers()} where doi_key = {doi.key(wanted)}")
  is_respelled = own is some(stored) and taken.has(stored) and not taken.has(wanted)
  if not taken.is_empty() and not is_respelled { fail doi_taken() }
}

fn doi_taken() -> error.Error {
  error.conflict(
    "that paper is already recorded, so link your experiments to it",
    code: "doi_taken",
  )
}
