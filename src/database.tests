// These send plain SQL, since a bad write has to be refused from any route, even a new one.
import keys
import sql
import server/db
import server/scenarios
import server/test_db
import ./helpers {
  add_beamline, add_experiment, add_field, add_proposal, admin, created_id, named, paper_body,
  test_keys, with_server, with_token, with_upgrade_from,
}

with scenarios
with keys.Keys, keys.KeyChecks = test_keys()

// Paper 1 is of 2021, and has experiment 1, of 2020. Experiment 2 is of 2022, and has no paper.
fn with_paper(scene: fn()) {
  with_server(() => {
    (proposal, beamline) = (add_proposal("P-1", []), add_beamline("ID1"))
    for ended_on in ["2020-01-01", "2022-01-01"] {
      _ = add_experiment(proposal, beamline, ended_on)
    }

    body = paper_body("10.5555/ice", add_field("Physics"), "2021-01-01", 4, [1])
    _ = created_id(admin().post("/papers", body))
    scene()
  })
}

// Returns why it was refused, or none if it was saved.
fn refusal(statement: Sql) -> Text? {
  with db.Pool = db.new_pool(), db.Db = test_db.of_scene() {
    _ = db.execute(db.unchecked(statement)) catch e { return "{e}" }
  }

  none
}

const needs_experiments: Str = "a paper must have 1 to 500 experiments"
const still_linked: Str = "a link to another record doesn't allow this change"
const recorded_twice: Str = "that paper is already recorded"
const too_early: Str = "a paper can't be published before one of its experiments ended"

test "no write leaves a paper without an experiment" {
  with_paper(() => {
    expect refusal("delete from link") == needs_experiments
    expect refusal("""
      insert into paper (doi, title, field_id, published_on, citations)
      values ('10.5555/snow', 'Snow', 1, '2023-01-01', 0)
      """)
      == needs_experiments
    expect refusal("delete from experiment where id = 1") == still_linked
    expect refusal("delete from beamline") == still_linked
    expect refusal("delete from paper") is none
  })
}

test "no write puts a paper before one of its experiments" {
  with_paper(() => {
    expect refusal("insert into link (paper_id, experiment_id) values (1, 2)") == too_early
    expect refusal("update link set experiment_id = 2") == too_early
    expect refusal("update paper set published_on = '2019-12-31'") == too_early
    expect refusal("update experiment set ended_on = '2021-01-02' where id = 1") == too_early
    expect refusal("update experiment set ended_on = '2021-01-01' where id = 1") is none
  })
}

test "no write stores a token for the admin" {
  with_server(() => {
    expect refusal("update account set token_hash = sha256('a') where id = 1")
      == "a value is invalid"
  })
}

test "no write alters or removes an entry" {
  with_paper(() => {
    before = admin().get("/changes")
    expect refusal("update paper_change set after = 'null'")
      == "it broke the rule entry_is_never_changed"
    expect refusal("delete from paper_change") == "it broke the rule entry_is_never_removed"
    expect refusal("truncate paper_change") == "it failed"
    expect before.int_at("items.size") == 1 and admin().get("/changes").body == before.body
  })
}

// Adds papers to experiment 2, whose DOIs are the prefix and a number from 1.
fn numbered_papers(count: Int, prefix: Str) -> Sql {
  """
    with added as (
      insert into paper (doi, title, field_id, published_on, citations)
      select {prefix} || n, 'Ice', 1, '2023-01-01', 0 from generate_series(1, {count}::int) n
      returning id)
    insert into link (paper_id, experiment_id) select id, 2 from added
    """
}

test "no write records a DOI twice, in either case" {
  with_paper(() => {
    expect refusal(numbered_papers(1, "10.5555/snow")) is none
    expect refusal(numbered_papers(1, "10.5555/snow")) == "it already exists"
    expect refusal(numbered_papers(1, "10.5555/SNOW")) == "a value is invalid"
  })
}

test "no write records a paper again under another ending" {
  with_paper(() => {
    expect refusal(numbered_papers(2, "10.5555/snow")) is none
    expect refusal("update paper set doi = '10.5555/snow1.' where id = 1") == recorded_twice
    expect refusal("update paper set doi = '10.5555/hail' || repeat(';', id::int)")
      == recorded_twice
    expect refusal("update paper set doi = '10.5555/hail1,/' where id = 1") is none
    expect refusal(numbered_papers(1, "10.5555/hail")) == recorded_twice
  })
}

test "no write gives a beamline, a field or a proposal another's key" {
  with_paper(() => {
    _ = (add_beamline("ID2"), add_field("Biology"), add_proposal("P-2", []))
    writes: List<(Sql, Sql, Str)> = [
      (
        "insert into beamline (name, name_key) values ('x', 'id1')",
        "update beamline set name = 'x', name_key = 'id1' where id = 2",
        "a beamline has that name",
      ),
      (
        "insert into field (name, name_key) values ('x', 'physics')",
        "update field set name = 'x', name_key = 'physics' where id = 2",
        "a field has that name",
      ),
      (
        "insert into proposal (code, code_key, title) values ('x', 'p-1', 'Ice')",
        "update proposal set code = 'x', code_key = 'p-1' where id = 2",
        "a proposal has that code",
      ),
    ]
    for (add, rename, why) in writes { expect refusal(add) == why and refusal(rename) == why }
  })
}

test "an experiment can have its thousandth paper, and no more" {
  with_paper(() => {
    expect refusal(numbered_papers(1000, "10.5555/snow")) is none
    reply = admin().post("/papers", paper_body("10.5555/hail", 1, "2023-01-01", 0, [2]))
    expect reply.status() == 409 and reply.contains("at most 1,000 papers")
  })
}

test "an upgrade keeps names that were recorded twice, and ends the admin's stored token" {
  rows: Sql = """
    insert into field (name) values ('Straße'), ('STRASSE'), ('Masse');
    update account set token_hash = sha256('a second token') where id = 1
    """
  with_upgrade_from(:with_stored_admin_token, [rows], () => {
    expect admin().get("/fields").int_at("items.size") == 3
    expect admin().post("/fields", named("Maße")).status() == 409
    expect admin().patch("/fields/1", `{"allowed_years":6}`).text_at("name") == "Straße"
    expect with_token("admin", "a second token").get("/fields").status() == 401
  })
}

test "an upgrade leaves each team its right to edit, which no longer follows a move" {
  // Each team has one experiment. Ann's and Cy's links let them edit the paper, and Bob's doesn't.
  rows: Sql = """
    insert into account (name, role) select unnest(array['ann', 'bob', 'cy']), 'scientist';
    insert into beamline (name) values ('ID1');
    insert into field (name) values ('Physics');
    insert into proposal (code, title) values ('PA', 'Ice'), ('PB', 'Ice'), ('PC', 'Ice');
    insert into team_member (proposal_id, account_id) select id, id + 1 from proposal;
    insert into experiment (proposal_id, beamline_id, ended_on, shifts)
    values (3, 1, '2020-05-01', 1), (2, 1, '2020-05-02', 1), (1, 1, '2020-05-03', 1);
    with added as (
      insert into paper (doi, title, field_id, published_on, citations)
      values ('10.5555/ice', 'Ice', 1, '2022-03-01', 4))
    insert into link (paper_id, experiment_id, may_edit) select 1, id, id <> 2 from experiment
    """
  with_upgrade_from(:before_given_links, [rows], () => {
    teams = [2, 3, 4].map(id => {
      with_token("team {id}", admin().post("/accounts/{id}/token", "").text_at("token"))
    })

    expect teams.map(team => team.patch("/papers/1", `{}`).status()) == [200, 403, 200]
    expect admin().patch("/experiments/1", `{"proposal_id":2}`).status() == 200
    expect teams.map(team => team.patch("/papers/1", `{}`).status()) == [200, 403, 403]
  })
}
