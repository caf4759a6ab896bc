import keys
import tasks
import server/scenarios { anonymous }
import ./helpers { add_person, admin, created_id, named, test_keys, with_server }

with scenarios
with keys.Keys, keys.KeyChecks = test_keys()

test "only staff add beamlines and fields, and everyone can list them" {
  (path, listed) = each(
    ("/beamlines", `[{"id":1,"name":"One"}]`),
    ("/fields", `[{"id":1,"name":"One","allowed_years":3}]`),
  )
  with_server(() => {
    expect anonymous().post(path, named("One")).status() == 401
    expect add_person("sam", "staff").client.post(path, named("One")).status() == 201
    for role in ["scientist", "director"] {
      client = add_person(role, role).client
      expect client.post(path, named("Two")).status() == 403
      expect client.get(path).json_at("items") == listed
    }
  })
}

test "a change to a field keeps what it leaves out" {
  with_server(() => {
    _ = created_id(admin().post("/fields", `{"name":"Nuclear","allowed_years":100}`))
    for (body, shown) in [
      (`{"name":"Nuclei"}`, `{"id":1,"name":"Nuclei","allowed_years":100}`),
      (`{"allowed_years":1}`, `{"id":1,"name":"Nuclei","allowed_years":1}`),
      (`{}`, `{"id":1,"name":"Nuclei","allowed_years":1}`),
    ] {
      expect admin().patch("/fields/1", body).body == shown
      expect admin().get("/fields").json_at("items.0") == shown
    }
  })
}

test "a bad change to a field gets 400, even if there's no such field" {
  with_server(() => {
    expect admin().patch("/fields/99", `{"allowed_years":0}`).status() == 400
    expect admin().patch("/fields/99", `{"allowed_years":1}`).status() == 404
  })
}

test "a field's name and time can be changed at once, and neither is lost" {
  with_server(() => {
    _ = created_id(admin().post("/fields", named("Nuclear")))
    bodies = [`{"name":"Nuclei"}`, `{"allowed_years":6}`]
    expect tasks.map_index(2, at => admin().patch("/fields/1", bodies[at]).status()) == [200, 200]
    expect admin().get("/fields").json_at("items") == `[{"id":1,"name":"Nuclei","allowed_years":6}]`
  })
}

test "a field's time is a whole number of years from 1 to 100" {
  with_server(() => {
    _ = created_id(admin().post("/fields", named("Biology")))
    before = admin().get("/fields").body
    for years in ["0", "101", "2.5", "null", `"3"`] {
      body = "\{\"name\":\"Nuclear\",\"allowed_years\":{years}}"
      for refused in [admin().post("/fields", body), admin().patch("/fields/1", body)] {
        expect refused.status() == 400 and refused.text_at("field") == "allowed_years"
      }
    }

    expect admin().patch("/fields/1", `{"name":null}`).text_at("field") == "name"
    expect admin().get("/fields").body == before
  })
}
