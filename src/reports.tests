import keys
import server/scenarios { Reply, TestClient, anonymous, kill, start, wait }
import ./helpers {
  Visit, add_beamline, add_experiment, add_field, add_paper, add_person, add_proposal, admin,
  get_ranking, lines_of, test_keys, with_five_beamlines, with_server, with_teams,
}

with scenarios
with keys.Keys, keys.KeyChecks = test_keys()

// ID1 has two papers and half of a third. ID2 has the other half, and one in a field that cites
// little. ID3 has run nothing. The scene gets a director.
fn with_laboratory(scene: fn(TestClient)) {
  with_server(() => {
    (biology, geology) = (add_field("Biology"), add_field("Geology"))
    (id1, id2, _) = (add_beamline("ID1"), add_beamline("ID2"), add_beamline("ID3"))
    proposal = add_proposal("P-1", [])
    first = add_experiment(proposal, id1, "2020-03-01", 4)
    second = add_experiment(proposal, id1, "2021-03-01", 6)
    third = add_experiment(proposal, id2, "2021-09-01", 8)
    add_paper("a", biology, "2022-02-01", 25, [first])
    add_paper("b", biology, "2022-04-01", 25, [first])
    add_paper("c", biology, "2022-06-01", 250, [second, third])
    add_paper("d", geology, "2022-08-01", 2, [third])
    scene(add_person("dee", "director").client)
  })
}

test "reports are for directors and staff, and work with nothing recorded" {
  path = each("/reports/output", "/reports/ranking", "/reports/progress")
  with_server(() => {
    expect anonymous().get(path).status() == 401
    expect add_person("ann").client.get(path).status() == 403
    expect add_person("dee", "director").client.get(path).status() == 200
    expect admin().get(path).status() == 200
  })
}

test "a shared paper counts once, in the years of its experiments" {
  with_laboratory(director => {
    reply = director.get("/reports/output")
    expect reply.int_at("papers") == 4
    expect reply.json_at("totals")
      == `{"experiments":3,"shifts":18,"credit":4.000000000,"weighted_credit":4.000000000}`

    expect reply.int_at("years.size") == 2
    expect reply.int_at("years.0.year") == 2020 and reply.int_at("years.1.year") == 2021
    expect reply.json_at("years.0.totals")
      == `{"experiments":1,"shifts":4,"credit":2.000000000,"weighted_credit":0.500000000}`

    expect reply.int_at("beamlines.size") == 2 and reply.text_at("beamlines.1.name") == "ID2"
    expect reply.json_at("beamlines.0.years.1.totals.credit") == "0.500000000"
    expect reply.json_at("beamlines.1.totals")
      == `{"experiments":1,"shifts":8,"credit":1.500000000,"weighted_credit":2.250000000}`
  })
}

test "a correction shows in the next report" {
  with_laboratory(director => {
    expect admin().patch("/experiments/1", `{"ended_on":"2019-12-31"}`).status() == 200
    expect admin().delete("/papers/1").status() == 204
    reply = director.get("/reports/output")
    expect reply.int_at("papers") == 3 and reply.int_at("years.0.year") == 2019
    expect reply.json_at("years.0.totals.credit") == "1.000000000"
  })
}

test "a director chooses the measure, the years and the allowed time" {
  with_laboratory(director => {
    reply = director.get("/reports/ranking")
    expect lines_of(reply) == ["ID2 1", "ID1 2", "ID3 null"]
    expect reply.json_at("beamlines.0.per_shift") == "0.281250"
    expect reply.json_at("beamlines.1.per_shift") == "0.175000"

    expect lines_of(director.get("/reports/ranking?measure=credit"))
      == ["ID1 1", "ID2 2", "ID3 null"]
    expect lines_of(director.get("/reports/ranking?to_year=2020"))
      == ["ID1 1", "ID2 null", "ID3 null"]
    expect director.get("/reports/ranking?allowed_years=6").int_at("recent_experiments") == 1
    for query in [
      "allowed_years=0", "allowed_years=", "measure=fame", "rank_by=best",
      "from_year=2021&to_year=2020",
    ] {
      expect director.get("/reports/ranking?{query}").status() == 400
    }
  })
}

test "a range of years includes both of its ends, and nothing outside them" {
  with_laboratory(director => {
    _ = add_experiment(1, 2, "2022-01-01", 100)
    reply = director.get("/reports/ranking?from_year=2021&to_year=2021&measure=credit")
    expect reply.text_at("as_of") == "2027-03-01" and reply.text_at("measure") == "credit"
    expect reply.json_at("allowed_years") == "null"
    expect lines_of(reply) == ["ID2 1", "ID1 2", "ID3 null"]
    expect reply.json_at("beamlines.0.per_shift") == "0.187500"
    expect reply.json_at("beamlines.0.totals")
      == `{"experiments":1,"shifts":8,"credit":1.500000000,"weighted_credit":2.250000000}`
    expect reply.json_at("beamlines.1.totals")
      == `{"experiments":1,"shifts":6,"credit":0.500000000,"weighted_credit":1.250000000}`

    expect lines_of(director.get("/reports/ranking?from_year=2022"))
      == ["ID2 1", "ID1 null", "ID3 null"]
  })
}

test "a ranking counts the recent experiments in its range of years alone" {
  with_laboratory(director => {
    for ended_on in ["2024-03-01", "2024-03-02", "2025-01-01", "2025-12-31", "2026-01-01"] {
      _ = add_experiment(1, 3, ended_on)
    }

    for (query, recent) in [
      ("", 4),
      ("to_year=2023", 0),
      ("to_year=2024", 1),
      ("from_year=2025", 3),
      ("from_year=2025&to_year=2025", 2),
      ("from_year=2025&allowed_years=2", 2),
    ] {
      expect director.get("/reports/ranking?{query}").int_at("recent_experiments") == recent
    }
  })
}

test "the reports put a paper's spare billionths where its own credits show them" {
  with_server(() => {
    (field, proposal) = (add_field("Biology"), add_proposal("P-1", []))
    for name in ["ID1", "ID2", "ID3"] { _ = add_beamline(name) }

    // Experiment 1 isn't the earliest, isn't on the first beamline and isn't linked first.
    for (beamline, ended_on) in [(2, "2021-01-01"), (3, "2022-01-01"), (1, "2020-01-01")] {
      _ = add_experiment(proposal, beamline, ended_on)
    }

    add_paper("a", field, "2023-01-01", 0, [3])
    for id in [2, 1] {
      expect admin().put("/papers/1/experiments/{id}", "").status() == 200
    }

    expect admin().get("/papers/1/credits").json_at("credits.0")
      == `{"experiment_id":1,"beamline_id":2,"year":2021,"credit":0.333333334}`
    for path in ["/reports/output", "/reports/ranking"] {
      reply = admin().get(path)
      expect List.filled_by(3, at => reply.json_at("beamlines.{at}.totals.credit"))
        == ["0.333333333", "0.333333334", "0.333333333"]
    }
  })
}

test "a recent experiment changes nothing in a ranking until its time is up" {
  with_laboratory(director => {
    // ID2 has 8 shifts, and would pass ID1 if the recent ones gave it a rank.
    paths = ["/reports/ranking", "/reports/ranking?min_shifts=10"]
    before = paths.map(path => director.get(path).json_at("beamlines"))
    recent = add_experiment(1, 2, "2024-03-02", 500)
    expect admin().patch("/papers/4", `{"published_on":"2025-01-01"}`).status() == 200
    expect admin().put("/papers/4/experiments/{recent}", "").status() == 200
    add_paper("e", 2, "2025-01-01", 900, [recent])
    expect paths.map(path => director.get(path).json_at("beamlines")) == before

    kill()
    wait(24h)
    start([])
    for path in paths {
      expect lines_of(director.get(path)) == ["ID1 1", "ID2 2", "ID3 null"]
    }
  })
}

test "a director sees how many experiments had published, for the laboratory or one beamline" {
  with_laboratory(director => {
    all = director.get("/reports/progress")
    expect all.int_at("cohorts.1.year") == 2021 and all.int_at("cohorts.1.after.size") == 5
    expect all.json_at("overall.0") == `{"years":1,"experiments":3,"published":1}`
    expect all.json_at("overall.1") == `{"years":2,"experiments":3,"published":3}`
    expect all.json_at("overall.5") == `{"years":6,"experiments":1,"published":1}`

    one = director.get("/reports/progress?beamline_id=2")
    expect one.json_at("overall.0") == `{"years":1,"experiments":1,"published":1}`
    expect director.get("/reports/progress?beamline_id=99").status() == 400
  })
}

test "a field's progress is that of its proposals' experiments, whatever their papers' fields" {
  with_laboratory(director => {
    expect admin().patch("/proposals/1", `{"field_id":2}`).status() == 200
    whole = director.get("/reports/progress").body
    _ = add_experiment(add_proposal("P-2", []), 1, "2020-03-01")
    expect director.get("/reports/progress?field_id=2").body == whole
    expect director.get("/reports/progress?field_id=1").body == `{"cohorts":[],"overall":[]}`

    refused = director.get("/reports/progress?field_id=999999")
    expect refused.status() == 400 and refused.text_at("field") == "field_id"
  })
}

// ## A minimum of shifts

// B has a paper from just two shifts, and E has run nothing.
const one_lucky_beamline: [Visit] = [
  (1, 1, "2020-05-04", 10, 1),
  (1, 1, "2021-05-04", 10, 1),
  (1, 2, "2020-05-04", 2, 1),
  (1, 3, "2020-05-04", 40, 4),
  (2, 4, "2020-05-04", 30, 1),
]

test "a beamline with too few shifts in the range of years has no rank, and is listed last" {
  with_five_beamlines(one_lucky_beamline, (_, director) => {
    cases: List<(Str, List<Text>)> = [
      ("", ["B 1", "A 2", "C 2", "D 4", "E null"]),
      ("min_shifts=1", ["B 1", "A 2", "C 2", "D 4", "E null"]),
      ("min_shifts=20", ["A 1", "C 1", "D 3", "B null", "E null"]),
      ("min_shifts=20&measure=credit", ["A 1", "C 1", "D 3", "B null", "E null"]),
      ("min_shifts=21", ["C 1", "D 2", "A null", "B null", "E null"]),
      ("min_shifts=41", ["A null", "B null", "C null", "D null", "E null"]),
      ("min_shifts=1000000", ["A null", "B null", "C null", "D null", "E null"]),
      ("rank_by=relative&min_shifts=20", ["D 1", "A 2", "C 3", "B null", "E null"]),
      ("min_shifts=20&from_year=2020&to_year=2020", ["C 1", "D 2", "A null", "B null", "E null"]),
      ("min_shifts=10&from_year=2021", ["A 1", "B null", "C null", "D null", "E null"]),
    ]
    for (query, due) in cases {
      expect lines_of(director.get("/reports/ranking?{query}")) == due
    }

    expect admin().patch("/experiments/3", `{"shifts":20}`).status() == 200
    expect lines_of(director.get("/reports/ranking?min_shifts=20"))
      == ["A 1", "C 1", "B 3", "D 4", "E null"]
  })
}

fn lines_without_ranks(reply: Reply) -> Set<Text> {
  Set.of(List.filled_by(reply.int_at("beamlines.size"), at => {
    rank = reply.json_at("beamlines.{at}.rank")
    reply.json_at("beamlines.{at}").replace("\"rank\":{rank},", "")
  }))
}

test "a minimum of shifts changes no figure but the ranks" {
  with_five_beamlines(one_lucky_beamline, (_, director) => {
    for measure in Measure.all {
      reply = director.get("/reports/ranking?min_shifts=20&measure={measure.name}")
      expect reply.text_at("beamlines.3.name") == "B"
      expect ["per_shift", "relative", "totals.shifts"].map(
        figure => reply.json_at("beamlines.3.{figure}")
      ) == ["0.500000", "4.333333", "2"]
    }

    relative = director.get("/reports/ranking?rank_by=relative&min_shifts=20")
    expect List.filled_by(3, at => relative.json_at("beamlines.{at}.relative"))
      == ["1.000000", "0.928571", "0.866667"]
    expect lines_without_ranks(relative) == lines_without_ranks(director.get("/reports/ranking"))
  })
}

test "min_shifts is from 1 to 1,000,000, and the reply gives it" {
  with_five_beamlines(one_lucky_beamline, (ann, director) => {
    expect director.get("/reports/ranking").json_at("min_shifts") == "null"
    for least in [1, 1_000_000] {
      expect director.get("/reports/ranking?min_shifts={least}").int_at("min_shifts") == least
    }

    for value in ["0", "-1", "2.5", "1000001", "many", ""] {
      refused = director.get("/reports/ranking?min_shifts={value}")
      expect refused.status() == 400 and refused.text_at("field") == "min_shifts"
    }

    expect ann.get("/reports/ranking?min_shifts=20").status() == 403
  })
}

// ## The limits that README.md gives

test "rounding can break a tie" {
  with_teams((_, _) => {
    used = [1, 2, 3].map(beamline => add_experiment(1, beamline, "2020-05-04", 128))
    for name in ["a", "b", "c"] { add_paper(name, 1, "2022-03-01", 0, used) }
    expect lines_of(get_ranking(), ["rank", "per_shift"])
      == ["A 1 0.007813", "B 2 0.007812", "C 2 0.007812"]
  })
}

test "among uncited papers, one citation can turn the weighted ranking over" {
  with_teams((_, _) => {
    (on_a, on_b) = (add_experiment(1, 1, "2020-05-04", 10), add_experiment(1, 2, "2020-05-04", 10))
    add_paper("b", 1, "2022-03-01", 0, [on_b])
    for n in 0..9 { add_paper("a{n}", 1, "2022-03-01", 0, [on_a]) }
    figures = ["rank", "per_shift"]
    at_first = lines_of(get_ranking(), figures)
    expect at_first == ["A 1 0.900000", "B 2 0.100000", "C null null"]

    expect admin().patch("/papers/1", `{"citations":1}`).status() == 200
    expect lines_of(get_ranking(), figures) == ["B 1 1.000000", "A 2 0.000000", "C null null"]
    expect lines_of(get_ranking("measure=credit"), figures) == at_first
  })
}

test "one shift on another beamline removes a group from shifts_alone" {
  with_teams((_, _) => {
    (query, figures) = ("rank_by=relative&min_shifts=20", ["rank", "relative", "shifts_alone"])
    add_paper("a", 1, "2022-03-01", 0, [add_experiment(1, 1, "2020-05-04", 900)])
    expect lines_of(get_ranking(query), figures)[0] == "A 1 1.000000 900"

    _ = add_experiment(1, 2, "2020-05-04", 1)
    expect lines_of(get_ranking(query), figures)[..2] == ["A 1 1.001111 0", "B null 0.000000 0"]
  })
}
