import keys
import server/scenarios { anonymous }
import ./helpers { add_person, admin, created_id, named, same_names, test_keys, with_server }

with scenarios
with keys.Keys, keys.KeyChecks = test_keys()

test "only staff add beamlines and fields, and everyone can list them" {
  path = each("/beamlines", "/fields")
  with_server(() => {
    expect anonymous().post(path, named("One")).status() == 401
    expect add_person("sam", "staff").client.post(path, named("One")).status() == 201
    for role in ["scientist", "director"] {
      client = add_person(role, role).client
      expect client.post(path, named("Two")).status() == 403
      expect client.get(path).json_at("items") == `[{"id":1,"name":"One"}]`
    }
  })
}

test "a name can't be used twice under different spellings" {
  path = each("/beamlines", "/fields")
  with_server(() => {
    _ = created_id(admin().post(path, named("One")))
    expect admin().post(path, named("ONE")).text_at("code") == "name_taken"
    expect admin().post(path, named("One ")).status() == 400

    id = created_id(admin().post(path, named("Tow")))
    expect admin().patch("{path}/{id}", named("one")).status() == 409
    expect admin().patch("{path}/{id}", named("Two")).text_at("name") == "Two"
    expect admin().patch("{path}/99", named("Three")).status() == 404
  })
}

test "a name is taken in any case, and however its accents are typed" {
  path = each("/beamlines", "/fields")
  (first, second) = each(same_names)
  with_server(() => {
    _ = created_id(admin().post(path, named(first)))
    expect admin().post(path, named(second)).status() == 409

    other = created_id(admin().post(path, named("Other")))
    expect admin().patch("{path}/{other}", named(second)).status() == 409

    // A new name frees the old one.
    expect admin().patch("{path}/1", named("Former")).status() == 200
    expect admin().patch("{path}/{other}", named(second)).status() == 200
    expect admin().post(path, named(first)).status() == 409
  })
}
