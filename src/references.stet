// Checks an id that a request sends as its `beamline_id`, `field_id` or `proposal_id`. An unknown
// one gets 400, which names that field.
import sql
import server/db { Tx }
import ./access
import ./inputs

pub fn check_beamline(edit tx: Tx, id: Int) {
  check_exists(edit tx, access.beamlines(), id, "beamline_id", "names an unknown beamline")
}

pub fn check_field(edit tx: Tx, id: Int) {
  check_exists(edit tx, access.fields(), id, "field_id", "names an unknown field")
}

pub fn check_proposal(edit tx: Tx, id: Int) {
  check_exists(edit tx, access.proposals(), id, "proposal_id", "names an unknown proposal")
}

fn check_exists(edit tx: Tx, rows: sql.Rows<any sql.Named>, id: Int, field: Str, reason: Literal) {
  if tx.one<Int>("select id from {rows} where id = {id}") is none {
    fail inputs.invalid(field, reason)
  }
}
