import keys
import tasks
import server/scenarios
import ./helpers {
  add_beamline, add_experiment, add_person, add_proposal, admin, experiment_body, test_keys,
  with_server, with_two_papers,
}

with scenarios
with keys.Keys, keys.KeyChecks = test_keys()

test "staff record, correct and delete shifts, and only the team sees them" {
  with_server(() => {
    (ann, bob) = (add_person("ann"), add_person("bob"))
    (proposal, beamline) = (add_proposal("P-1", [ann.id]), add_beamline("ID1"))
    path = "/experiments/{add_experiment(proposal, beamline, "2021-05-04", 6)}"
    expect ann.client.get(path).body
      == `{"id":1,"proposal_id":1,"beamline_id":1,"ended_on":"2021-05-04","shifts":6}`
    expect bob.client.get(path).status() == 404
    expect bob.client.get("/experiments").int_at("items.size") == 0

    expect ann.client.patch(path, `{"shifts":1}`).status() == 403
    expect admin().patch(path, `{"shifts":9}`).status() == 200
    expect ann.client.get("/experiments?beamline_id={beamline}").int_at("items.0.shifts") == 9
    expect ann.client.get("/experiments?proposal_id=99").int_at("items.size") == 0

    expect admin().delete(path).status() == 204
    expect admin().get(path).status() == 404
  })
}

test "an experiment is refused if it can't have happened" {
  with_server(() => {
    id = add_experiment(add_proposal("P-1", []), add_beamline("ID1"), "2027-03-01", 1)
    for (field, body) in [
      ("proposal_id", experiment_body(99, 1, "2021-05-04", 6)),
      ("beamline_id", experiment_body(1, 99, "2021-05-04", 6)),
      ("ended_on", experiment_body(1, 1, "2027-03-02", 6)),
      ("ended_on", experiment_body(1, 1, "0221-05-04", 6)),
      ("shifts", experiment_body(1, 1, "2021-05-04", 0)),
    ] {
      for reply in [admin().post("/experiments", body), admin().patch("/experiments/{id}", body)] {
        expect reply.status() == 400 and reply.text_at("field") == field
      }
    }
  })
}

test "shifts that are sent twice at once are recorded once" {
  with_server(() => {
    body = experiment_body(add_proposal("P-1", []), add_beamline("ID1"), "2021-05-04", 6)
    statuses = tasks.map_index(2, _ => admin().post("/experiments", body).status())
    expect statuses.sorted() == [201, 409]
  })
}

test "an experiment can't be corrected into a copy of another" {
  with_two_papers((_, _) => {
    before = admin().get("/experiments").body
    expect admin().patch("/experiments/2", `{"ended_on":"2020-05-01"}`).status() == 409
    expect admin().get("/experiments").body == before
  })
}

test "a retry gets the first reply, even if that was lost" {
  with_server(() => {
    body = experiment_body(add_proposal("P-1", []), add_beamline("ID1"), "2021-05-04", 6)
    client = admin().with_header("idempotency-key", "k")
    _ = simulate(only: [:lost_reply], () => client.post("/experiments", body))
    expect client.post("/experiments", body).status() == 201
    expect admin().get("/experiments").int_at("items.size") == 1
  })
}
