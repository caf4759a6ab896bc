import keys
import tasks
import server/scenarios
import ./helpers { add_field, add_person, add_proposal, admin, test_keys, with_server, with_teams }

with scenarios
with keys.Keys, keys.KeyChecks = test_keys()

test "a scientist sees only their own proposals, and a director all of them" {
  with_server(() => {
    (ann, bob, dee) = (add_person("ann"), add_person("bob"), add_person("dee", "director"))
    id = add_proposal("P-1", [ann.id])
    expect ann.client.get("/proposals/{id}").json_at("team") == "[{ann.id}]"
    expect bob.client.get("/proposals/{id}").status() == 404
    expect bob.client.get("/proposals").int_at("items.size") == 0
    expect dee.client.get("/proposals").text_at("items.0.code") == "P-1"
  })
}

test "only staff change a team, and whoever leaves it loses the proposal" {
  with_server(() => {
    (ann, bob) = (add_person("ann"), add_person("bob"))
    path = "/proposals/{add_proposal("P-1", [ann.id])}"
    body = "\{\"team\":[{bob.id},{bob.id}]}"
    expect ann.client.patch(path, body).status() == 403
    expect admin().patch(path, body).json_at("team") == "[{bob.id}]"
    expect ann.client.get(path).status() == 404
    expect bob.client.get(path).text_at("code") == "P-1"
  })
}

test "a proposal's team has to exist" {
  with_server(() => {
    _ = add_proposal("P-1", [])
    refused = admin().post("/proposals", `{"code":"P-2","title":"Ice","team":[99]}`)
    expect refused.status() == 400 and refused.text_at("field") == "team"
    expect admin().get("/proposals").int_at("items.size") == 1
  })
}

test "a proposal's field is null until it's set, and is kept until it's changed or cleared" {
  with_server(() => {
    _ = (add_field("Biology"), add_field("Nuclear"))
    path = "/proposals/{add_proposal("P-1", [])}"
    expect admin().get(path).json_at("field_id") == "null"
    for (body, field) in [
      (`{"field_id":2}`, "2"),
      (`{"title":"Snow"}`, "2"),
      (`{"field_id":1}`, "1"),
      (`{"field_id":null}`, "null"),
    ] {
      expect admin().patch(path, body).json_at("field_id") == field
      expect admin().get("/proposals").json_at("items.0.field_id") == field
    }

    body = `{"code":"P-2","title":"Ice","team":[],"field_id":2}`
    expect admin().post("/proposals", body).int_at("field_id") == 2
  })
}

test "a proposal's field has to exist" {
  with_server(() => {
    _ = add_proposal("P-1", [])
    before = admin().get("/proposals").body
    body = `{"code":"P-2","title":"Ice","team":[],"field_id":999999}`
    for refused in [admin().post("/proposals", body), admin().patch("/proposals/1", body)] {
      expect refused.status() == 400 and refused.text_at("field") == "field_id"
    }

    expect admin().get("/proposals").body == before
  })
}

test "a proposal is refused for its field before its code, and for its code before its team" {
  with_teams((_, _) => {
    unknown = admin().patch("/proposals/2", `{"code":"pa","field_id":99}`)
    expect unknown.status() == 400 and unknown.text_at("field") == "field_id"
    taken = admin().patch("/proposals/2", `{"code":"pa","team":[99]}`)
    expect taken.status() == 409 and taken.text_at("code") == "code_taken"
  })
}

test "a proposal's field and title can be changed at once, and neither is lost" {
  with_server(() => {
    _ = (add_field("Biology"), add_proposal("P-1", []))
    bodies = [`{"field_id":1}`, `{"title":"Snow"}`]
    expect tasks.map_index(2, at => admin().patch("/proposals/1", bodies[at]).status())
      == [200, 200]
    shown = admin().get("/proposals/1")
    expect shown.int_at("field_id") == 1 and shown.text_at("title") == "Snow"
  })
}
