// Who changed each paper, when and how. Only staff read the entries, and nobody alters one.
import json { AsText, Json, RawJson }
import sql { Row }
import server/db { Page, Tx }
import server/http { SignedIn, Staff }
import server/verbs { Verbs }
import ./access
import ./inputs { Only, Paging }

pub fn add_routes(edit router: http.Router<Text>) { router.read("GET /changes", list_changes) }

pub type Action = recorded | corrected | linked | unlinked | deleted
pub Action is Json
pub Action is Row

// A paper's JSON, or null where it didn't exist. It's kept as it was written, so that a later
// change to what a paper shows can't alter an entry.
type Snapshot = AsText<RawJson>

data Entry is Json, Row {
  id: Int,
  at: Moment,
  account_id: Int,
  paper_id: Int,
  action: Action,
  before: Snapshot,
  after: Snapshot,
}

data Filter is http.Query { paper_id: Int? = none, account_id: Int? = none }

fn list_changes(
  staff: Staff<Text>,
  filter: Filter,
  paging: Paging,
  _: Only<Filter, Paging>,
) -> Page<Entry> {
  var rows = access.changes_for_staff(staff)
  if filter.paper_id is some(id) { rows = rows.where("paper_id = {id}") }
  if filter.account_id is some(id) { rows = rows.where("account_id = {id}") }
  db.page<Entry>(rows, "id", paging.page())
}

// Adds an entry, unless the paper shows what it did before.
pub fn add<Paper: Json + Equal>(
  user: SignedIn<Text>,
  edit tx: Tx,
  action: Action,
  paper_id: Int,
  before: Paper?,
  after: Paper?,
) {
  if before == after { return }
  tx.execute("""
    insert into {access.changes_added_by(user)} (paper_id, action, before, after)
    values ({paper_id}, {action}, {AsText(json.encode_raw(before))}, {AsText(json.encode_raw(after))})
    """)
}
