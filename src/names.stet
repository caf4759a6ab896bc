// Names of beamlines and fields, and codes of proposals, are compared by `unicode.name_key`. An
// early build stored some twice, and those stay, but no new duplicate is accepted.
import error
import sql { Row }
import unicode { name_key }
import server/db { Tx }
import ./access

pub type Kind = beamline | field | proposal

data Named is Row { id: Int, name: Text, name_key: Text? }

fn Kind.rows(self) -> sql.Rows<Named> {
  match self {
    :beamline => "select id, name, name_key from {access.beamlines()}"
    :field => "select id, name, name_key from {access.fields()}"
    :proposal => "select id, code as name, code_key as name_key from {access.proposals()}"
  }
}

// A name that a record may have, with the key to store beside it. Only this module makes one, so a
// handler can't get the key and forget the check.
pub type Checked { pub readonly text: Text, pub readonly key: Text }

// Fails with 409 if the name is taken.
pub fn for_new(edit tx: Tx, kind: Kind, name: Str) -> Checked {
  check_free(edit tx, kind, name)
  Checked { text: name, key: name_key(name) }
}

// The same, but a record may always keep its name exactly as it's stored. Fails with 404 if there's
// no record.
pub fn for_change(edit tx: Tx, kind: Kind, id: Int, name: Str) -> Checked {
  stored = error.found(tx.find<Named>(kind.rows(), id))
  if name != stored.name { check_free(edit tx, kind, name, own_id: id) }
  Checked { text: name, key: name_key(name) }
}

// Fails with 409 if any record but `own_id` has the name. The tables are also unique by `lower`,
// which in some locales joins names that have different keys, such as İ and i.
fn check_free(edit tx: Tx, kind: Kind, name: Str, own_id: Int? = none) {
  holders = tx.all<Int>("""
    select id from {kind.rows()} named
    where name_key = {name_key(name)} or lower(name) = lower({name})
    """)
  if holders.all(id => own_id == id) { return }

  fail match kind {
    :beamline => error.conflict("a beamline has that name", code: "name_taken")
    :field => error.conflict("a field has that name", code: "name_taken")
    :proposal => error.conflict("a proposal has that code", code: "code_taken")
  }
}

// Gives a key to each name that has none, which a migration can't, since SQL has no `name_key`. It
// carries on from where it was stopped, and copies of the server may run it at once.
pub fn add_missing_keys() {
  for kind in Kind.all {
    loop {
      batch = db.all<Named>("select * from {kind.rows()} named where name_key is null limit 1000")
      if batch.is_empty() { break }
      kind.add_keys(batch)
    }
  }
}

fn Kind.add_keys(self, batch: [Named]) {
  (ids, keys) = (batch.map(named => named.id), batch.map(named => name_key(named.name)))
  key: sql.Fragment<Named> = "({keys}::text[])[array_position({ids}::bigint[], id)]"
  _ = db.execute(match self {
    :beamline =>
      "update {access.beamlines_without_keys()} set name_key = {key} where id = any({ids})"
    :field => "update {access.fields_without_keys()} set name_key = {key} where id = any({ids})"
    :proposal =>
      "update {access.proposals_without_keys()} set code_key = {key} where id = any({ids})"
  })
}
