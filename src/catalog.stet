// The laboratory's beamlines and the fields of research. Staff keep both lists, so that a scientist
// can't put a paper in a field of its own, with nothing to be compared with.
import error
import json { Json }
import sql { Row }
import server/db { Page, Tx }
import server/http { Created, SignedIn, Staff }
import server/row
import server/row_ids { Id }
import server/verbs { Verbs }
import ./access { Beamlines, Fields }
import ./inputs { Name, Only, Paging }
import ./maturity
import ./names
import ./records { AllowedYears }

pub fn add_routes(edit router: http.Router<Text>) {
  router.read("GET /beamlines", list_beamlines)
  router.change("POST /beamlines", create_beamline)
  router.change("PATCH /beamlines/:id", rename_beamline)
  router.read("GET /fields", list_fields)
  router.change("POST /fields", create_field)
  router.change("PATCH /fields/:id", change_field)
}

data BeamlineDetails is Json { name: Name }
data Beamline is Json, Row { id: Id<Beamlines>, name: Text }

fn list_beamlines(_: SignedIn<Text>, paging: Paging, _: Only<Paging>) -> Page<Beamline> {
  db.page<Beamline>(access.beamlines(), "id", paging.page())
}

fn create_beamline(staff: Staff<Text>, edit tx: Tx, new: BeamlineDetails) -> Created<Beamline> {
  name = names.for_new(edit tx, :beamline, new.name)
  added = tx.execute_one<Beamline>("""
    insert into {access.beamlines_for_staff(staff)} (name, name_key)
    values ({name.text}, {name.key}) returning *
    """)
  Created(row.required(added))
}

fn rename_beamline(staff: Staff<Text>, edit tx: Tx, id: Int, new: BeamlineDetails) -> Beamline {
  name = names.for_change(edit tx, :beamline, id, new.name)
  error.found(tx.execute_one<Beamline>("""
    update {access.beamlines_for_staff(staff)}
    set name = {name.text}, name_key = {name.key} where id = {id} returning *
    """))
}

data NewField is Json { name: Name, allowed_years: AllowedYears = maturity.usual_years }
data Field is Json, Row { id: Id<Fields>, name: Text, allowed_years: AllowedYears }

fn list_fields(_: SignedIn<Text>, paging: Paging, _: Only<Paging>) -> Page<Field> {
  db.page<Field>(access.fields(), "id", paging.page())
}

fn create_field(staff: Staff<Text>, edit tx: Tx, new: NewField) -> Created<Field> {
  name = names.for_new(edit tx, :field, new.name)
  added = tx.execute_one<Field>("""
    insert into {access.fields_for_staff(staff)} (name, name_key, allowed_years)
    values ({name.text}, {name.key}, {new.allowed_years}) returning *
    """)
  Created(row.required(added))
}

// This isn't an `http.Patch`, which is only read once its record has been found. Here a bad body
// gets 400 before a missing field gets 404, as for a beamline. So the update keeps what's left out.
data FieldChanges { name: Name? = none, allowed_years: AllowedYears? = none }
FieldChanges is Json { null_is_none = false }

fn change_field(staff: Staff<Text>, edit tx: Tx, id: Int, new: FieldChanges) -> Field {
  name = new.name.map(sent => names.for_change(edit tx, :field, id, sent))
  error.found(tx.execute_one<Field>("""
    update {access.fields_for_staff(staff)}
    set name = coalesce({name?.text}, name), name_key = coalesce({name?.key}, name_key),
      allowed_years = coalesce({new.allowed_years}, allowed_years)
    where id = {id} returning *
    """))
}
