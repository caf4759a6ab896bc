// What a scientist mustn't learn about another team, even from a count, an order or a refusal.
import keys
import server/scenarios { anonymous }
import server/two_worlds
import ./helpers {
  add_beamline, add_experiment, add_field, add_person, add_proposal, admin, created_id, paper_body,
  test_keys, with_server,
}

with scenarios
with keys.Keys, keys.KeyChecks = test_keys()

// Ann's experiment 1 shares a paper with Bob's experiment 2, so its beamline and year are public.
// Her experiment 3 has no paper.
fn expect_hidden_from_bob(path: Str, first: Str, second: Str) {
  two_worlds.run(with_server, worlds => {
    (ann, bob, _) = (add_person("ann"), add_person("bob"), add_person("cy"))
    (hers, his) = (add_proposal("P-1", [ann.id]), add_proposal("P-2", [bob.id]))
    (id1, id2) = (add_beamline("ID1"), add_beamline("ID2"))
    linked = [add_experiment(hers, id1, "2020-05-04"), add_experiment(his, id2, "2020-05-04")]
    _ = add_experiment(hers, id2, "2021-05-04")
    body = paper_body("10.5555/ice", add_field("Physics"), "2022-01-01", 4, linked)
    _ = created_id(admin().post("/papers", body))

    changed = worlds.secretly_either(
      owner: ann.client,
      outsiders: [bob.client, anonymous()],
      () => admin().patch(path, first),
      () => admin().patch(path, second),
    )
    expect changed.status() == 200
  })
}

test "another team can't tell what a proposal is, or who's on it" {
  set_time_limit(2m)
  expect_hidden_from_bob(
    "/proposals/1",
    `{"code":"MX-1","title":"Ice","team":[2],"field_id":1}`,
    `{"code":"MX-2","title":"Snow","team":[2,4],"field_id":null}`,
  )
}

test "another team can't tell how many shifts were behind a paper" {
  set_time_limit(2m)
  expect_hidden_from_bob("/experiments/1", `{"shifts":4}`, `{"shifts":9}`)
}

test "another team can't tell where or when an unpublished experiment ran" {
  set_time_limit(2m)
  expect_hidden_from_bob(
    "/experiments/3",
    `{"beamline_id":1,"ended_on":"2019-01-01","shifts":4}`,
    `{"beamline_id":2,"ended_on":"2026-12-31","shifts":9}`,
  )
}
