// Experiments: the shifts that a beamline delivered to a proposal. Staff record them.
import error
import format
import json { Json }
import sql { Row }
import time { Date }
import server/db { Page, Tx }
import server/http { Created, SignedIn, Staff }
import server/row_ids { Id }
import server/verbs { Verbs }
import ./access { Experiments }
import ./inputs { Only, Paging }
import ./records { Shifts }
import ./references

pub fn add_routes(edit router: http.Router<Text>) {
  router.read("GET /experiments", list_experiments)
  router.query("GET /experiments/:id", show_experiment)
  router.change("POST /experiments", create_experiment)
  router.change("PATCH /experiments/:id", change_experiment)
  router.change("DELETE /experiments/:id", delete_experiment)
}

data Details is Json, Row { proposal_id: Int, beamline_id: Int, ended_on: Date, shifts: Shifts }
data Stored is Json, Row { id: Id<Experiments>, details: format.Flat<Details> }

data Filter is http.Query { proposal_id: Int? = none, beamline_id: Int? = none }

fn list_experiments(
  user: SignedIn<Text>,
  filter: Filter,
  paging: Paging,
  _: Only<Filter, Paging>,
) -> Page<Stored> {
  var rows = access.experiments_seen_by(user)
  if filter.proposal_id is some(id) { rows = rows.where("proposal_id = {id}") }
  if filter.beamline_id is some(id) { rows = rows.where("beamline_id = {id}") }
  db.page<Stored>(rows, "id", paging.page())
}

fn show_experiment(user: SignedIn<Text>, edit tx: Tx, id: Int) -> Stored {
  error.found(tx.find<Stored>(access.experiments_seen_by(user), id))
}

fn create_experiment(staff: Staff<Text>, edit tx: Tx, new: Details) -> Created<Stored> {
  check_details(edit tx, new)
  added = tx.execute_one<Stored>("""
    insert into {access.experiments_for_staff(staff)} (proposal_id, beamline_id, ended_on, shifts)
    values ({new.proposal_id}, {new.beamline_id}, {new.ended_on}, {new.shifts})
    on conflict do nothing returning *
    """)
  Created(added else fail error.conflict("those shifts are already recorded", code: "duplicate"))
}

fn change_experiment(
  staff: Staff<Text>,
  edit tx: Tx,
  id: Int,
  patch: http.Patch<Details>,
) -> Stored {
  rows = access.experiments_for_staff(staff)
  before = error.found(tx.find<Stored>(rows, id))
  details = patch.applied_to(before.details.value)
  check_details(edit tx, details)

  after = Stored { id: before.id, details: format.Flat(details) }
  tx.save(rows, before, after)
  after
}

fn delete_experiment(staff: Staff<Text>, edit tx: Tx, id: Int) {
  tx.must_change("delete from {access.experiments_for_staff(staff)} where id = {id}")
}

fn check_details(edit tx: Tx, details: Details) {
  inputs.check_has_come("ended_on", details.ended_on)
  references.check_proposal(edit tx, details.proposal_id)
  references.check_beamline(edit tx, details.beamline_id)
}
