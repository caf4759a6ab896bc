// Proposals, and the team of scientists on each. Staff record them.
import error
import json { Json }
import sql { Row }
import server/db { Page, Tx }
import server/http { Created, SignedIn, Staff }
import server/row
import server/row_ids { Id }
import server/verbs { Verbs }
import ./access { Proposals }
import ./inputs { Name, Only, Paging, Title }
import ./names
import ./references

pub fn add_routes(edit router: http.Router<Text>) {
  router.read("GET /proposals", list_proposals)
  router.query("GET /proposals/:id", show_proposal)
  router.change("POST /proposals", create_proposal)
  router.change("PATCH /proposals/:id", change_proposal)
}

type Team = List<Int> where it.size <= 500

data Details is Json { code: Name, title: Title, team: Team, field_id: Int? = none }
data Proposal is Row { id: Id<Proposals>, code: Name, title: Title, team: Team, field_id: Int? }
Proposal is Json { writes_null = true }

fn Proposal.details(self) -> Details {
  Details { code: @code, title: @title, team: @team, field_id: @field_id }
}

fn seen_by(user: SignedIn<Text>) -> sql.Rows<Proposal> {
  """
    select id, code, title, field_id, array(
      select account_id from {access.team_members()}
      where team_member.proposal_id = proposal.id order by account_id) as team
    from {access.proposals_seen_by(user)}
    """
}

fn list_proposals(user: SignedIn<Text>, paging: Paging, _: Only<Paging>) -> Page<Proposal> {
  db.page<Proposal>(seen_by(user), "id", paging.page())
}

fn show_proposal(user: SignedIn<Text>, edit tx: Tx, id: Int) -> Proposal {
  error.found(tx.find<Proposal>(seen_by(user), id))
}

fn create_proposal(staff: Staff<Text>, edit tx: Tx, new: Details) -> Created<Proposal> {
  if new.field_id is some(field) { references.check_field(edit tx, field) }
  code = names.for_new(edit tx, :proposal, new.code)
  added = tx.execute_one<Int>("""
    insert into {access.proposals_for_staff(staff)} (code, code_key, title, field_id)
    values ({code.text}, {code.key}, {new.title}, {new.field_id}) returning id
    """)
  id = row.required(added)
  set_team(staff, edit tx, id, new.team)
  Created(show_proposal(http.caller_of_staff(staff), edit tx, id))
}

fn change_proposal(
  staff: Staff<Text>,
  edit tx: Tx,
  id: Int,
  patch: http.Patch<Details>,
) -> Proposal {
  user = http.caller_of_staff(staff)
  changed = patch.applied_to(show_proposal(user, edit tx, id).details())
  if changed.field_id is some(field) { references.check_field(edit tx, field) }
  code = names.for_change(edit tx, :proposal, id, changed.code)
  tx.must_change("""
    update {access.proposals_for_staff(staff)}
    set code = {code.text}, code_key = {code.key}, title = {changed.title},
      field_id = {changed.field_id}
    where id = {id}
    """)
  set_team(staff, edit tx, id, changed.team)
  show_proposal(user, edit tx, id)
}

data Member is Row { proposal_id: Int, account_id: Int }

fn set_team(staff: Staff<Text>, edit tx: Tx, proposal_id: Int, team: [Int]) {
  known = tx.all<Int>("select id from {access.accounts_for_staff(staff)} where id = any({team})")
  if not team.all(id => known.has(id)) { fail inputs.invalid("team", "names an unknown account") }

  members = access.team_members_for_staff(staff)
  tx.execute("delete from {members} where proposal_id = {proposal_id}")
  _ = tx.insert_all(members, known.map(account_id => Member { proposal_id, account_id }))
}
