// The laboratory's beamlines and the fields of research. Staff keep both lists, so that a scientist
// can't put a paper in a field of its own, with nothing to be compared with.
import error
import json { Json }
import sql { Row }
import unicode { name_key }
import server/db { Page, Tx }
import server/http { Created, SignedIn, Staff }
import server/row
import server/row_ids { Id }
import server/verbs { Verbs }
import ./access { Beamlines, Fields }
import ./inputs { Name, Only, Paging }
import ./maturity
import ./names
import ./records { AllowedYears }

pub fn add_routes(edit router: http.Router<Text>) {
  router.read("GET /beamlines", list_beamlines)
  router.change("POST /beamlines", create_beamline)
  router.change("PATCH /beamlines/:id", rename_beamline)
  router.read("GET /fields", list_fields)
  router.change("POST /fields", create_field)
  router.change("PATCH /fields/:id", change_field)
}

data Named is Json { name: Name }
data Beamline is Json, Row { id: Id<Beamlines>, name: Text }

fn list_beamlines(_: SignedIn<Text>, paging: Paging, _: Only<Paging>) -> Page<Beamline> {
  db.page<Beamline>(access.beamlines(), "id", paging.page())
}

fn create_beamline(staff: Staff<Text>, edit tx: Tx, new: Named) -> Created<Beamline> {
  names.check_free(edit tx, :beamline, new.name)
  added = tx.execute_one<Beamline>("""
    insert into {access.beamlines_for_staff(staff)} (name, name_key)
    values ({new.name}, {name_key(new.name)}) returning *
    """)
  Created(row.required(added))
}

fn rename_beamline(staff: Staff<Text>, edit tx: Tx, id: Int, new: Named) -> Beamline {
  names.check_rename(edit tx, :beamline, id, new.name)
  error.found(tx.execute_one<Beamline>("""
    update {access.beamlines_for_staff(staff)}
    set name = {new.name}, name_key = {name_key(new.name)} where id = {id} returning *
    """))
}

data NewField is Json { name: Name, allowed_years: AllowedYears = maturity.usual_years }
data Field is Json, Row { id: Id<Fields>, name: Text, allowed_years: AllowedYears }

fn list_fields(_: SignedIn<Text>, paging: Paging, _: Only<Paging>) -> Page<Field> {
  db.page<Field>(access.fields(), "id", paging.page())
}

fn create_field(staff: Staff<Text>, edit tx: Tx, new: NewField) -> Created<Field> {
  names.check_free(edit tx, :field, new.name)
  added = tx.execute_one<Field>("""
    insert into {access.fields_for_staff(staff)} (name, name_key, allowed_years)
    values ({new.name}, {name_key(new.name)}, {new.allowed_years}) returning *
    """)
  Created(row.required(added))
}

data FieldChanges { name: Name? = none, allowed_years: AllowedYears? = none }
FieldChanges is Json { null_is_none = false }

fn change_field(staff: Staff<Text>, edit tx: Tx, id: Int, new: FieldChanges) -> Field {
  if new.name is some(name) { names.check_rename(edit tx, :field, id, name) }
  key = new.name.map(name => name_key(name))
  error.found(tx.execute_one<Field>("""
    update {access.fields_for_staff(staff)}
    set name = coalesce({new.name}, name), name_key = coalesce({key}, name_key),
      allowed_years = coalesce({new.allowed_years}, allowed_years)
    where id = {id} returning *
    """))
}

pub fn check_field(edit tx: Tx, id: Int) {
  if tx.one<Int>("select id from {access.fields()} where id = {id}") is none {
    fail inputs.invalid("field_id", "names an unknown field")
  }
}
