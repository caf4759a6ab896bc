// One laboratory with a fast field and a slow one, followed through its changes on the real server.
import keys
import sql
import server/scenarios { TestClient }
import ./helpers {
  Visit, add_experiment, add_paper, admin, get_ranking, lines_of, test_keys, with_five_beamlines,
  with_upgrade_from,
}

with scenarios
with keys.Keys, keys.KeyChecks = test_keys()

const all_figures: [Str] = ["rank", "per_shift", "expected", "relative", "shifts_alone"]

// D's paper is 7, and C's recent experiment is 5.
const visits: [Visit] = [
  (1, 1, "2020-05-04", 10, 2),
  (1, 2, "2020-05-04", 20, 3),
  (2, 3, "2020-05-04", 10, 1),
  (2, 4, "2020-05-04", 30, 1),
  (2, 3, "2023-05-04", 40, 0),
  (3, 5, "2020-05-04", 10, 0),
]

fn expect_defaults() {
  expect admin().get("/fields").int_at("items.0.allowed_years") == 3
  expect admin().get("/proposals/3").json_at("field_id") == "null"
}

fn expect_first_rankings() {
  (relative, plain) = (get_ranking("rank_by=relative"), get_ranking())
  expect relative.text_at("rank_by") == "relative" and plain.text_at("rank_by") == "per_shift"
  expect lines_of(relative, all_figures) == [
    "C 1 0.100000 0.500000000 2.000000 0",
    "A 2 0.200000 1.666666667 1.200000 0",
    "B 3 0.150000 3.333333333 0.900000 0",
    "D 4 0.033333 1.500000000 0.666667 0",
    "E null 0.000000 0.000000000 null 10",
  ]
  expect lines_of(plain, all_figures) == [
    "A 1 0.200000 1.666666667 1.200000 0",
    "B 2 0.150000 3.333333333 0.900000 0",
    "C 3 0.100000 0.500000000 2.000000 0",
    "D 4 0.033333 1.500000000 0.666667 0",
    "E 5 0.000000 0.000000000 null 10",
  ]
  for reply in [relative, plain] {
    expect reply.json_at("allowed_years") == "null" and reply.int_at("recent_experiments") == 1
  }
}

fn expect_slow_progress() {
  nuclear = admin().get("/reports/progress?field_id=2")
  expect nuclear.int_at("cohorts.size") == 2 and nuclear.int_at("cohorts.0.year") == 2020
  expect nuclear.json_at("cohorts.0.after.2") == `{"years":3,"experiments":2,"published":0}`
  expect nuclear.json_at("cohorts.0.after.3") == `{"years":4,"experiments":2,"published":2}`
  expect nuclear.int_at("cohorts.1.year") == 2023 and nuclear.int_at("cohorts.1.experiments") == 1
  expect nuclear.int_at("cohorts.1.published_so_far") == 0
  expect admin().get("/reports/progress?field_id=2&beamline_id=1").body
    == `{"cohorts":[],"overall":[]}`
}

fn publish_from_the_recent_experiment() {
  expect admin().put("/papers/7/experiments/5", "").status() == 200
  add_paper("early", 1, "2024-03-01", 90, [5])
  expect_first_rankings()

  hurried = get_ranking("rank_by=relative&allowed_years=3")
  expect hurried.int_at("allowed_years") == 3 and hurried.int_at("recent_experiments") == 0
  expect lines_of(hurried, ["expected", "relative", "shifts_alone"]) == [
    "A 0.833333334 1.200000 0",
    "C 4.937500000 1.063291 40",
    "B 1.666666666 0.900000 0",
    "D 0.562500000 0.444444 0",
    "E 0.000000000 null 10",
  ]

  unweighted = get_ranking("rank_by=relative&allowed_years=3&measure=credit")
  expect lines_of(unweighted, ["expected", "relative"])[0] == "C 1.875000000 1.333333"
}

fn change_what_no_group_goes_by() {
  expect admin().patch("/papers/1", `{"field_id":2}`).status() == 200
  expect admin().patch("/fields/2", `{"name":"Nuclear physics"}`).int_at("allowed_years") == 6
  expect admin().patch("/proposals/2", `{"title":"Nuclei"}`).int_at("field_id") == 2
  expect_first_rankings()
}

fn give_the_slow_field_longer() {
  expect admin().patch("/fields/2", `{"allowed_years":7}`).text_at("name") == "Nuclear physics"
  for reply in [get_ranking(), get_ranking("rank_by=relative")] {
    expect reply.int_at("recent_experiments") == 3
    expect lines_of(reply, all_figures).sorted()[..4] == [
      "A 1 0.200000 1.666666667 1.200000 0",
      "B 2 0.150000 3.333333333 0.900000 0",
      "C null null 0.000000000 null 0",
      "D null null 0.000000000 null 0",
    ]
  }
}

fn move_proposals_between_fields() {
  unaffected = ["/reports/output", "/changes", "/papers/7/credits"]
  before = unaffected.map(path => admin().get(path).body)
  expect admin().patch("/proposals/3", `{"field_id":1}`).status() == 200
  expect admin().patch("/proposals/2", `{"field_id":null}`).status() == 200
  expect unaffected.map(path => admin().get(path).body) == before

  reply = get_ranking("rank_by=relative&measure=credit")
  expect reply.int_at("recent_experiments") == 0
  expect lines_of(reply, ["rank", "relative"])
    == ["A 1 1.600000", "C 2 1.333333", "B 3 1.200000", "D 4 0.444444", "E 5 0.000000"]
  expect lines_of(reply, ["expected", "shifts_alone"])[4] == "E 1.250000000 0"
}

fn share_a_year_that_leaves_spare_billionths() {
  for beamline in [4, 3, 2] { _ = add_experiment(1, beamline, "2021-05-04", 1) }
  add_paper("sixths", 1, "2024-03-01", 10, [add_experiment(1, 1, "2021-05-04", 3)])
  reply = get_ranking("rank_by=relative&measure=credit&from_year=2021&to_year=2021")
  expect lines_of(reply, ["rank", "expected", "relative"]) == [
    "A 1 0.500000000 2.000000",
    "B 2 0.166666667 0.000000",
    "C 2 0.166666667 0.000000",
    "D 2 0.166666666 0.000000",
    "E null 0.000000000 null",
  ]
}

// catalog.tests, proposals.tests and reports.tests have the other bad values.
fn expect_refusals(outsiders: [TestClient]) {
  lists = ["/fields", "/proposals"]
  before = lists.map(path => admin().get(path).body)
  for client in outsiders {
    expect client.patch("/fields/1", `{"allowed_years":5}`).status() == 403
    expect client.patch("/proposals/1", `{"field_id":2}`).status() == 403
  }

  expect lists.map(path => admin().get(path).body) == before
  for (name, value) in [("rank_by", "best"), ("allowed_years", "101")] {
    refused = get_ranking("{name}={value}")
    expect refused.status() == 400 and refused.text_at("field") == name
  }
}

test "beamlines are compared within their fields and years, as those change" {
  with_five_beamlines(visits, (ann, director) => {
    expect_defaults()
    expect_first_rankings()
    expect_slow_progress()
    publish_from_the_recent_experiment()
    change_what_no_group_goes_by()
    give_the_slow_field_longer()
    move_proposals_between_fields()
    share_a_year_that_leaves_spare_billionths()
    expect_refusals([ann, director])
  })
}

test "an upgrade gives stored fields three years, and stored proposals no field" {
  // This is the example in README.md, as it was stored before there were allowed times.
  rows: Sql = """
    insert into beamline (name, name_key) values ('ID1', 'id1'), ('ID2', 'id2');
    insert into field (name, name_key) values ('Biology', 'biology');
    insert into proposal (code, code_key, title) values ('MX-1', 'mx-1', 'Ice proteins');
    insert into experiment (proposal_id, beamline_id, ended_on, shifts)
    values (1, 1, '2020-05-04', 4), (1, 2, '2021-02-10', 10);
    with added as (
      insert into paper (doi, title, field_id, published_on, citations)
      values ('10.5555/ice', 'How fish stay thawed', 1, '2022-03-01', 12) returning id)
    insert into link (paper_id, experiment_id, may_edit)
    select id, generate_series(1, 2), true from added
    """
  with_upgrade_from(:before_allowed_years, [rows], () => {
    expect admin().get("/fields").int_at("items.0.allowed_years") == 3
    expect admin().get("/proposals/1").json_at("field_id") == "null"
    expect lines_of(get_ranking(), all_figures)
      == ["ID1 1 0.125000 0.500000000 1.000000 4", "ID2 2 0.050000 0.500000000 1.000000 10"]
    expect lines_of(get_ranking("rank_by=relative"), ["rank"]) == ["ID1 1", "ID2 1"]
  })
}
