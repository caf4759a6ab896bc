import keys
import server/scenarios { anonymous }
import ./helpers { add_beamline, add_person, admin, named, test_keys, with_server }

with scenarios
with keys.Keys, keys.KeyChecks = test_keys()

test "only staff add beamlines" {
  with_server(() => {
    expect anonymous().post("/beamlines", named("ID1")).status() == 401
    for role in ["scientist", "director"] {
      expect add_person(role, role).client.post("/beamlines", named("ID1")).status() == 403
    }

    expect add_person("sam", "staff").client.post("/beamlines", named("ID1")).status() == 201
  })
}

test "a beamline can't be added twice under different spellings" {
  with_server(() => {
    _ = add_beamline("ID1")
    expect admin().post("/beamlines", named("id1")).text_at("code") == "name_taken"
    expect admin().post("/beamlines", named("ID1 ")).status() == 400
  })
}
