// For tests that run the real server beside an empty database, on a simulated network and clock.
// The clock starts on 2027-03-01.
import json
import keys { FakeKeys }
import sql
import server/db { Schema }
import server/scenarios { Reply, TestClient, as_user, move_clock }
import server/test_db
import ./database
import ./main

const admin_token: Str = "the admin's token for tests"

// The test database accepts any client, so its password is empty.
pub fn test_keys() -> FakeKeys {
  FakeKeys.with_keys([("DATABASE_URL", "".bytes), ("ADMIN_TOKEN", admin_token.bytes)])
}

pub fn with_server(scene: fn()) { test_db.run(main.main, database.Migrations.steps, scene) }

// The early builds whose databases are upgraded in tests. Each lacks the migration that has this
// text, and all those after it.
pub table OldBuild        | lacks: Str {
  with_stored_admin_token | "add constraint admin_has_no_stored_token"
  before_name_keys        | "beamline add column name_key"
  before_doi_keys         | "paper add column doi_key"
  before_allowed_years    | "field add column allowed_years"
  before_given_links      | "link add column given_to"
}

// Runs today's server on a database in which that build stored these rows.
pub fn with_upgrade_from(build: OldBuild, inserts: [Sql], scene: fn()) {
  steps = database.Migrations.steps
  count = steps.find_where(step => step.statement().with_placeholders().contains(build.lacks))
    else panic("a migration is never edited")
  test_db.run(main.main, steps[..count], inserts: inserts, scene)
}

// Upgrades a database from when a DOI's ending made another paper. Its papers have these DOIs, and
// are all on experiment 1.
pub fn with_old_papers(dois: [Text], scene: fn()) {
  rows: Sql = """
    insert into beamline (name) values ('ID1');
    insert into field (name) values ('Physics');
    insert into proposal (code, title) values ('P-1', 'Ice');
    insert into experiment (proposal_id, beamline_id, ended_on, shifts)
    values (1, 1, '2020-05-04', 10)
    """
  papers: Sql = """
    with added as (
      insert into paper (doi, title, field_id, published_on, citations)
      select unnest({dois}::text[]), 'Ice', 1, '2022-03-01', 0 returning id)
    insert into link (paper_id, experiment_id) select id, 1 from added
    """
  with_upgrade_from(:before_doi_keys, [rows, papers], scene)
}

pub fn with_token(name: Str, token: Str) -> TestClient {
  as_user(name).with_header("authorization", "Bearer {token}")
}

pub fn admin() -> TestClient { with_token("admin", admin_token) }

pub fn created_id(reply: Reply) -> Int {
  expect reply.status() == 201
  reply.int_at("id")
}

pub data Person { id: Int, client: TestClient }

pub fn add_person(name: Str, role: Str = "scientist") -> Person {
  body = json.object().put("name", name).put("role", role).finish()
  id = created_id(admin().post("/accounts", body))
  token = admin().post("/accounts/{id}/token", "").text_at("token")
  Person { id, client: with_token(name, token) }
}

pub fn named(name: Str) -> Text { json.object().put("name", name).finish() }

pub fn add_beamline(name: Str) -> Int { created_id(admin().post("/beamlines", named(name))) }

pub fn add_field(name: Str) -> Int { created_id(admin().post("/fields", named(name))) }

pub fn add_proposal(code: Str, team: [Int]) -> Int {
  body = json.object().put("code", code).put("title", "About {code}").put("team", team).finish()
  created_id(admin().post("/proposals", body))
}

pub fn experiment_body(proposal: Int, beamline: Int, ended_on: Str, shifts: Int) -> Text {
  json.object()
    .put("proposal_id", proposal)
    .put("beamline_id", beamline)
    .put("ended_on", ended_on)
    .put("shifts", shifts)
    .finish()
}

pub fn add_experiment(proposal: Int, beamline: Int, ended_on: Str, shifts: Int = 1) -> Int {
  created_id(admin().post("/experiments", experiment_body(proposal, beamline, ended_on, shifts)))
}

pub fn paper_body(
  doi: Str,
  field: Int,
  published_on: Str,
  citations: Int,
  experiments: [Int],
) -> Text {
  json.object()
    .put("doi", doi)
    .put("title", "On {doi}")
    .put("field_id", field)
    .put("published_on", published_on)
    .put("citations", citations)
    .put("experiment_ids", experiments)
    .finish()
}

// Staff record it, with the DOI 10.5555/name.
pub fn add_paper(name: Str, field: Int, published_on: Str, citations: Int, experiments: [Int]) {
  body = paper_body("10.5555/{name}", field, published_on, citations, experiments)
  _ = created_id(admin().post("/papers", body))
}

// Asks to give the paper a citation count that it doesn't have yet, and returns the status.
pub fn Person.edit_paper(self, id: Int) -> Int {
  citations = @client.get("/papers/{id}").int_at("citations") + 1
  @client.patch("/papers/{id}", json.object().put("citations", citations).finish()).status()
}

// Each entry's action and account, as in "recorded by 2".
pub fn story(query: Str = "") -> List<Text> {
  page = admin().get("/changes{query}")
  List.filled_by(page.int_at("items.size"), at => {
    "{page.text_at("items.{at}.action")} by {page.int_at("items.{at}.account_id")}"
  })
}

// ## Two teams

// Ann is the team of proposal PA, and Bob of PB. The beamlines are A, B and C, and the field is
// Biology.
pub fn with_teams(scene: fn(Person, Person)) {
  with_server(() => {
    (ann, bob) = (add_person("ann"), add_person("bob"))
    for name in ["A", "B", "C"] { _ = add_beamline(name) }
    _ = add_field("Biology")
    _ = (add_proposal("PA", [ann.id]), add_proposal("PB", [bob.id]))
    scene(ann, bob)
  })
}

// Ann ran experiment 1 on A in 2020, and Bob experiment 2 on B in 2021. Each had 10 shifts.
pub fn with_two_experiments(scene: fn(Person, Person)) {
  with_teams((ann, bob) => {
    _ = (add_experiment(1, 1, "2020-05-04", 10), add_experiment(2, 2, "2021-05-04", 10))
    scene(ann, bob)
  })
}

// Ann has experiments 1 and 2, and Bob 3 and 4. They ran on A, and ended on 2020-05-01 to
// 2020-05-04. She has recorded paper 1 with both of hers, and paper 2 with experiment 2.
pub fn with_two_papers(scene: fn(Person, Person)) {
  with_teams((ann, bob) => {
    for at, proposal in [1, 1, 2, 2] { _ = add_experiment(proposal, 1, "2020-05-0{at + 1}") }
    _ = created_id(ann.client.post("/papers", paper_body("10.5555/1", 1, "2022-03-01", 0, [1, 2])))
    _ = created_id(ann.client.post("/papers", paper_body("10.5555/2", 1, "2022-03-01", 0, [2])))
    scene(ann, bob)
  })
}

// ## Rankings

// An experiment's proposal, beamline, last day and shifts, and how many papers it has.
pub type Visit = (Int, Int, Str, Int, Int)

// It's 2027-01-07, and the beamlines are A to E. Ann's proposal 1 is in Biology, and her proposal 2
// in Nuclear, which is allowed six years. Proposal 3 has no field. Every paper is in Biology, came
// out on 2024-03-01 and has 10 citations. The scene gets Ann and a director.
pub fn with_five_beamlines(visits: [Visit], scene: fn(TestClient, TestClient)) {
  with_server(() => {
    move_clock(-53 * 24h)
    (ann, dee) = (add_person("ann"), add_person("dee", "director"))
    for name in ["A", "B", "C", "D", "E"] { _ = add_beamline(name) }
    _ = add_field("Biology")
    _ = created_id(admin().post("/fields", `{"name":"Nuclear","allowed_years":6}`))
    for (code, field) in [("PB", 1), ("PN", 2)] {
      body = json.object().put("code", code).put("title", "Ice").put("team", [ann.id])
      _ = created_id(admin().post("/proposals", body.put("field_id", field).finish()))
    }

    _ = add_proposal("PX", [])
    for (proposal, beamline, ended_on, shifts, papers) in visits {
      id = add_experiment(proposal, beamline, ended_on, shifts)
      for n in 0..papers { add_paper("{id}-{n}", 1, "2024-03-01", 10, [id]) }
    }

    scene(ann.client, dee.client)
  })
}

pub fn get_ranking(query: Str = "") -> Reply { admin().get("/reports/ranking?{query}") }

// Each line's name and those of its figures, in the ranking's order.
pub fn lines_of(reply: Reply, figures: [Str] = ["rank"]) -> List<Text> {
  List.filled_by(reply.int_at("beamlines.size"), at => {
    shown = figures.map(figure => reply.json_at("beamlines.{at}.{figure}")).join(" ")
    "{reply.text_at("beamlines.{at}.name")} {shown}"
  })
}
