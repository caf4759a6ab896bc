import keys
import server/scenarios { TestClient }
import ./helpers { add_person, admin, named, test_keys, with_server, with_token }

with scenarios
with keys.Keys, keys.KeyChecks = test_keys()

test "only staff hand out tokens, and a new token ends the last one" {
  with_server(() => {
    (ann, sam) = (add_person("ann"), add_person("sam", "staff"))
    expect ann.client.post("/accounts/{ann.id}/token", "").status() == 403
    expect sam.client.post("/beamlines", named("ID1")).status() == 201
    expect admin().post("/accounts/{sam.id}/token", "").status() == 201
    expect sam.client.post("/beamlines", named("ID2")).status() == 401
  })
}

test "a revoked token stops working, and its account stays" {
  with_server(() => {
    ann = add_person("ann")
    expect ann.client.get("/beamlines").status() == 200
    expect admin().delete("/accounts/{ann.id}/token").status() == 204
    expect ann.client.get("/beamlines").status() == 401
    expect admin().get("/accounts").json_at("items.1") == `{"id":2,"name":"ann","role":"scientist"}`
  })
}

test "the admin's token is a setting, so a request to end it is refused" {
  with_server(() => {
    expect admin().delete("/accounts/1/token").status() == 409
    expect admin().post("/accounts/1/token", "").status() == 409
  })
}

type TokenChange = replace | revoke
type AccountId = Int where 1 <= it <= 3
type TokenChanges = List<(AccountId, TokenChange)> where it.size <= 6

test "an account's earlier tokens work until a change succeeds, and never after" (
  changes: TokenChanges,
) {
  with_server(() => {
    var holders: List<TestClient?> = [
      admin(),
      add_person("ann").client,
      add_person("sam", "staff").client,
    ]
    for (id, change) in changes {
      path = "/accounts/{id}/token"
      reply = if change is :replace { admin().post(path, "") } else { admin().delete(path) }
      is_done = reply.status() < 300
      expect is_done or id == 1
      if holders[id - 1] is some(earlier) {
        expect earlier.get("/beamlines").status() == if is_done { 401 } else { 200 }
      }

      if not is_done { continue }
      holders[id - 1] = if change is :replace {
        with_token("new", reply.text_at("token"))
      } else {
        none
      }
    }
  })
}
