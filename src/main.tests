// Tests that find every route by themselves, including any that are added later.
import keys
import sim
import server/access_test { Customer }
import server/request_search
import server/scenarios
import ./helpers {
  add_beamline, add_experiment, add_field, add_person, add_proposal, admin, created_id, paper_body,
  test_keys, with_server,
}

with scenarios
with keys.Keys, keys.KeyChecks = test_keys()

fn set_up_team(name: Str) -> Customer {
  scientist = add_person(name)
  proposal = add_proposal("P-{name}", [scientist.id])
  (beamline, field) = (add_beamline("ID-{scientist.id}"), add_field("Field {scientist.id}"))
  first = add_experiment(proposal, beamline, "2020-01-01", 2)
  second = add_experiment(proposal, beamline, "2026-01-01", 3)
  body = paper_body("10.5555/{scientist.id}", field, "2026-06-01", 4, [first])
  paper = created_id(scientist.client.post("/papers", body))
  expect scientist.client.put("/papers/{paper}/experiments/{second}", "").status() == 200
  Customer {
    people: [scientist.client],
    staff: [admin()],
    staff_only: [
      "/accounts/*",
      "/changes",
      "/reports/*",
      "POST PATCH /beamlines/*",
      "POST PATCH /fields/*",
      "POST PATCH /proposals/*",
      "POST PATCH DELETE /experiments/*",
    ],
  }
}

test "each route keeps teams apart" {
  set_time_limit(5m)
  access_test.run(with_server, set_up_team, [
    :shared("/beamlines/*"),
    :shared("/fields/*"),
    :shared_input("POST /papers", "field_id"),
    :shared_input("PATCH /papers/:id", "field_id"),

    // Papers are published, and any team may add its own experiment to one.
    :shared_reply("GET /papers"),
    :shared_input("GET /papers", "experiment_id"),
    :shared_input("GET /papers/:id", "id"),
    :shared_input("GET /papers/:id/credits", "id"),
    :shared_input("PUT /papers/:id/experiments/:experiment_id", "id"),
  ])
}

test "no sequence of requests panics or gets a 500" (seed: sim.Seed) {
  set_time_limit(5m)
  request_search.run(with_server, seed, set_up_team)
}
