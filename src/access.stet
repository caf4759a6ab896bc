// Who is calling, and which rows they may reach. A statement takes each table from one of these
// functions, and the library adds the owner's condition, so a handler can't forget it.

import json { Json }
import keys
import sql { Row }
import server/auth
import server/http { MaybeStaff, SignedIn, Staff }
import server/row_ids { Id }
import server/tables
import server/verbs

// ## Callers

// In order of rank, since the library knows a role by its number. Each role may do all that the one
// before it may: directors also read everything, and staff also change everything.
pub type Role = scientist | director | staff
pub Role is Json
pub Role is Row

// A director, or staff.
pub type Director = verbs.HasRole<Text, 1>

// The first migration adds this account, which is staff.
pub const admin_id = 1

data TokenOwner is Row { id: Int, role: Role }

// The admin's token is a setting. Every other is stored, as its hash.
pub fn sign_in(request: http.SignInRequest, admin_token: keys.Key) -> auth.SignIn<Text> {
  proof = auth.verify_key("ADMIN_TOKEN", request.bearer(), admin_token) catch e {
    return auth.key_unavailable(e)
  }

  if proof is not none {
    return auth.by_proof_lookup(proof, _ => :found("{admin_id}", Int(Role.staff)))
  }

  auth.by_hash(request.bearer(), hash => {
    owner = Accounts.whole().find_by_token<TokenOwner>("token_hash", hash) else return :unknown
    :found("{owner.id}", Int(owner.role))
  })
}

fn account_id(user: SignedIn<Text>) -> Int {
  user.id.to_int() else panic("sign_in names a caller by their account's number")
}

fn reads_everything(user: SignedIn<Text>) -> Bool { user.role >= Int(Role.director) }
fn changes_everything(user: SignedIn<Text>) -> Bool { user.role >= Int(Role.staff) }

// ## Tables

pub type Accounts {}

Accounts is tables.OfMember {
  name = "account"
  member_column = "id"
}

pub fn accounts_for_staff(staff: Staff<Text>) -> sql.Writable<Accounts, sql.Everyone> {
  Accounts.whole().for_staff(staff)
}

pub type Beamlines {}
Beamlines is tables.Shared { name = "beamline" }

pub Beamlines is row_ids.Table {
  Key = Int
  fn column() -> row_ids.Column { Beamlines.whole().ids_in("id") }
}

pub fn beamlines() -> sql.Rows<Beamlines> { Beamlines.rows().read_only() }

pub fn beamlines_for_staff(_: Staff<Text>) -> sql.Writable<Beamlines, sql.Everyone> {
  Beamlines.rows()
}

// This and its like for fields and proposals are for startup, which has no caller.
pub fn beamlines_without_keys() -> sql.Writable<Beamlines, sql.Everyone> {
  Beamlines.rows().where("name_key is null")
}

pub type Fields {}
Fields is tables.Shared { name = "field" }

pub Fields is row_ids.Table {
  Key = Int
  fn column() -> row_ids.Column { Fields.whole().ids_in("id") }
}

pub fn fields() -> sql.Rows<Fields> { Fields.rows().read_only() }

pub fn fields_for_staff(_: Staff<Text>) -> sql.Writable<Fields, sql.Everyone> { Fields.rows() }

pub fn fields_without_keys() -> sql.Writable<Fields, sql.Everyone> {
  Fields.rows().where("name_key is null")
}

pub type Proposals {}
Proposals is tables.Shared { name = "proposal" }

pub Proposals is row_ids.Table {
  Key = Int
  fn column() -> row_ids.Column { Proposals.whole().ids_in("id") }
}

// Everyone's, for the fields of their experiments.
pub fn proposals() -> sql.Rows<Proposals> { Proposals.rows().read_only() }

pub fn proposals_seen_by(user: SignedIn<Text>) -> sql.Rows<Proposals> {
  all = proposals()
  if reads_everything(user) { return all }
  all.where("id in (select proposal_id from {places_of(user)})")
}

pub fn proposals_for_staff(_: Staff<Text>) -> sql.Writable<Proposals, sql.Everyone> {
  Proposals.rows()
}

pub fn proposals_without_keys() -> sql.Writable<Proposals, sql.Everyone> {
  Proposals.rows().where("code_key is null")
}

pub type TeamMembers {}
TeamMembers is tables.Shared { name = "team_member" }

pub fn team_members() -> sql.Rows<TeamMembers> { TeamMembers.rows().read_only() }

pub fn team_members_for_staff(_: Staff<Text>) -> sql.Writable<TeamMembers, sql.Everyone> {
  TeamMembers.rows()
}

fn places_of(user: SignedIn<Text>) -> sql.Rows<TeamMembers> {
  team_members().where("account_id = {account_id(user)}")
}

pub type Experiments {}
Experiments is tables.Shared { name = "experiment" }

pub Experiments is row_ids.Table {
  Key = Int
  fn column() -> row_ids.Column { Experiments.whole().ids_in("id") }
}

// Everyone's, for credits and reports. Those mustn't show a scientist another team's proposal.
pub fn experiments() -> sql.Rows<Experiments> { Experiments.rows().read_only() }

pub fn experiments_seen_by(user: SignedIn<Text>) -> sql.Rows<Experiments> {
  if reads_everything(user) { experiments() } else { own_experiments(user) }
}

fn own_experiments(user: SignedIn<Text>) -> sql.Rows<Experiments> {
  experiments().where("proposal_id in (select proposal_id from {places_of(user)})")
}

pub fn experiments_for_staff(_: Staff<Text>) -> sql.Writable<Experiments, sql.Everyone> {
  Experiments.rows()
}

pub type Papers {}
Papers is tables.Shared { name = "paper" }

pub Papers is row_ids.Table {
  Key = Int
  fn column() -> row_ids.Column { Papers.whole().ids_in("id") }
}

// A paper has been published, so everyone may read it.
pub fn papers() -> sql.Rows<Papers> { Papers.rows().read_only() }

// Those with a link that was given to the user's team. Not every link is, or anyone could link
// to a rival's paper and then lower its citations. Anyone can add a paper through these rows, but
// the database only keeps it if they also link it.
pub fn papers_changed_by(user: SignedIn<Text>) -> sql.Writable<Papers, sql.Everyone> {
  if changes_everything(user) { return Papers.rows() }
  Papers.rows().where("""
    id in (
      select paper_id from {editors()}
      where proposal_id in (select proposal_id from {places_of(user)}))
    """)
}

// Those that have no other team's experiment, so that nobody can take away another's output.
pub fn papers_deleted_by(user: SignedIn<Text>) -> sql.Writable<Papers, sql.Everyone> {
  if changes_everything(user) { return Papers.rows() }
  Papers.rows().where("""
    not exists (
      select 1 from {links()}
      where link.paper_id = paper.id
        and link.experiment_id not in (select id from {own_experiments(user)}))
    """)
}

pub type Links {}
Links is tables.Shared { name = "link" }

pub fn links() -> sql.Rows<Links> { Links.rows().read_only() }

data Editor is Row { paper_id: Int, proposal_id: Int }

// A link lets the team that it was last given to edit its paper, while the experiment is theirs.
fn editors() -> sql.Rows<Editor> {
  """
    select link.paper_id, experiment.proposal_id
    from {links()} join {experiments()} on experiment.id = link.experiment_id
    where link.given_to = experiment.proposal_id
    """
}

// Adding a link to another team's experiment fails with 403.
pub fn links_changed_by(user: SignedIn<Text>) -> sql.Writable<Links, sql.Everyone> {
  if changes_everything(user) { return Links.rows() }
  Links.rows().restrict_to("experiment_id in (select id from {own_experiments(user)})")
}

// Those that the user can give to their experiment's team, which then has the right to edit the
// paper. Staff can give any. Anyone else can only give their own, to a team that has that right.
pub fn links_given_by(user: SignedIn<Text>) -> sql.Writable<Links, sql.Everyone> {
  if changes_everything(user) { return Links.rows() }
  links_changed_by(user).where("""
    exists (
      select 1 from {editors()} editor
      join {experiments()} added on added.proposal_id = editor.proposal_id
      where editor.paper_id = link.paper_id and added.id = link.experiment_id)
    """)
}

pub type Changes {}

Changes is tables.OfMember {
  name = "paper_change"
  member_column = "account_id"
}

pub fn changes_for_staff(staff: Staff<Text>) -> sql.Rows<Changes> {
  Changes.whole().for_staff(staff).read_only()
}

// An entry that's added through these has the user's account. None can be read or changed.
pub fn changes_added_by(user: SignedIn<Text>) -> sql.Writable<Changes> {
  Changes.writable(user.owner()).where("false")
}
