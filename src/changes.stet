// Who changed each paper, when and how. Only staff read the entries, and nobody alters one.
import json { AsText, Json, RawJson }
import sql { Row }
import server/db { Page, Tx }
import server/http { SignedIn, Staff }
import server/row
import server/verbs { Verbs }
import ./access
import ./inputs { Only, Paging }

pub fn add_routes(edit router: http.Router<Text>) { router.read("GET /changes", list_changes) }

pub type Action = recorded | corrected | linked | unlinked | deleted
pub Action is Json
pub Action is Row

// A paper's JSON, or null where it didn't exist. It's kept as it was written, so that a later
// change to what a paper shows can't alter an entry.
type Snapshot = AsText<RawJson>

data Entry is Json, Row {
  id: Int,
  at: Moment,
  account_id: Int,
  paper_id: Int,
  action: Action,
  before: Snapshot,
  after: Snapshot,
}

data Filter is http.Query { paper_id: Int? = none, account_id: Int? = none }

fn list_changes(
  staff: Staff<Text>,
  filter: Filter,
  paging: Paging,
  _: Only<Filter, Paging>,
) -> Page<Entry> {
  var rows = access.changes_for_staff(staff).where("id <= {last_settled_id(staff)}")
  if filter.paper_id is some(id) { rows = rows.where("paper_id = {id}") }
  if filter.account_id is some(id) { rows = rows.where("account_id = {id}") }
  db.page<Entry>(rows, "id", paging.page())
}

// Entries aren't committed in order of id, so a page could pass one that's still on its way. Each
// writer holds this lock from before its entry gets an id until it commits. They share it, so they
// don't wait for each other, as they would for a counter in a row.
const numbering_lock = 0x6de_a53e_1945_1419  // Any number that no other app locks will do.

// Returns an id that no entry can still turn up behind, and that no answered change comes after.
// The statement finds the newest entry as of its start, and waits for the writers that hold the
// lock. Any writer that takes it later gets a higher id.
fn last_settled_id(staff: Staff<Text>) -> Int {
  row.required(db.one<Int>("""
    select (select coalesce(max(id), 0) from {access.changes_for_staff(staff)})
    from (select pg_advisory_xact_lock({numbering_lock})) waited
    """))
}

// Adds an entry, unless the paper shows what it did before.
pub fn add<Paper: Json + Equal>(
  user: SignedIn<Text>,
  edit tx: Tx,
  action: Action,
  paper_id: Int,
  before: Paper?,
  after: Paper?,
) {
  if before == after { return }
  tx.execute("select pg_advisory_xact_lock_shared({numbering_lock})")
  tx.execute("""
    insert into {access.changes_added_by(user)} (paper_id, action, before, after)
    values ({paper_id}, {action}, {AsText(json.encode_raw(before))}, {AsText(json.encode_raw(after))})
    """)
}
