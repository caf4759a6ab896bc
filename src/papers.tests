import keys
import tasks
import server/scenarios
import ./helpers {
  Person, add_experiment, add_person, admin, created_id, paper_body, story, test_keys,
  with_old_papers, with_two_experiments, with_two_papers,
}

with scenarios
with keys.Keys, keys.KeyChecks = test_keys()

fn ice(experiments: [Int], published_on: Str = "2022-01-01") -> Text {
  paper_body("10.5555/ICE", 1, published_on, 4, experiments)
}

test "a scientist records a paper, and anyone can find it" {
  with_two_experiments((ann, bob) => {
    id = created_id(ann.client.post("/papers", ice([1, 1])))
    shown = bob.client.get("/papers/{id}")
    expect shown.text_at("doi") == "10.5555/ice" and shown.json_at("experiment_ids") == "[1]"
    expect bob.client.get("/papers?doi=doi:10.5555/Ice").int_at("items.0.id") == id
    expect bob.client.get("/papers?experiment_id=1").int_at("items.0.citations") == 4
    expect bob.client.get("/papers?experiment_id=2").int_at("items.size") == 0
  })
}

test "only staff can record a paper with another team's experiment" {
  with_two_experiments((ann, _) => {
    expect ann.client.post("/papers", ice([1, 2])).status() == 403
    expect add_person("dee", "director").client.post("/papers", ice([1])).status() == 403
    expect admin().post("/papers", ice([1, 2])).json_at("experiment_ids") == "[1,2]"
  })
}

test "when two teams record the same paper at once, it's kept once" {
  pasted = each("https://doi.org/10.5555/ice", "10.5555/ice/")
  with_two_experiments((ann, bob) => {
    tries = [(ann, ice([1])), (bob, paper_body(pasted, 1, "2022-01-01", 4, [2]))]
    statuses = tasks.map_index(2, i => tries[i].0.client.post("/papers", tries[i].1).status())
    expect statuses.sorted() == [201, 409]
    expect admin().get("/papers").int_at("items.size") == 1
  })
}

test "a paper isn't recorded again under a link to it" {
  link = each(
    "https://doi.org/10.5555/ice#",
    "https://doi.org/10.5555/ice#?page=2",
    "https://www.doi.org/10.5555/ice",
    "dx.doi.org/10.5555/ice",
    "DOI: https://doi.org/10.5555/ice",
  )
  with_two_experiments((ann, bob) => {
    _ = created_id(ann.client.post("/papers", ice([1])))
    expect bob.client.post("/papers", paper_body(link, 1, "2022-01-01", 4, [2])).status() == 409
  })
}

test "a paper isn't recorded again with a stray last character" {
  pasted = each(
    "10.5555/ice.",
    "10.5555/ICE;,",
    "https://doi.org/10.5555/ice/",
    "https://doi.org/10.5555/ice./?utm=x",
  )
  with_two_experiments((ann, bob) => {
    id = created_id(ann.client.post("/papers", ice([1])))
    reply = bob.client.post("/papers", paper_body(pasted, 1, "2022-01-01", 4, [2]))
    expect reply.status() == 409 and reply.text_at("code") == "doi_taken"
    expect bob.client.get("/papers?doi={pasted.percent_encode()}").int_at("items.0.id") == id
    expect admin().get("/reports/output").int_at("papers") == 1
  })
}

test "when one team records a paper as another corrects a DOI to it, it's kept once" {
  with_two_experiments((ann, bob) => {
    path = "/papers/{created_id(ann.client.post("/papers", ice([1])))}"
    snow = paper_body("10.5555/snow/", 1, "2022-01-01", 4, [2])
    replies = tasks.map_index(2, i => {
      if i == 0 {
        ann.client.patch(path, `{"doi":"10.5555/snow."}`)
      } else {
        bob.client.post("/papers", snow)
      }
    })

    expect replies.map(reply => reply.status()) is [200, 409] | [409, 201]
    expect admin().get("/papers?doi=10.5555/snow").int_at("items.size") == 1
  })
}

test "a team that can't edit a paper gets 403, even for a DOI that's taken" {
  with_two_experiments((ann, bob) => {
    path = "/papers/{created_id(ann.client.post("/papers", ice([1])))}"
    _ = created_id(bob.client.post("/papers", paper_body("10.5555/snow", 1, "2022-01-01", 4, [2])))
    expect bob.client.patch(path, `{"doi":"10.5555/snow."}`).status() == 403
  })
}

test "a bad correction gets 400 before 403, and for its field before its DOI" {
  with_two_papers((_, bob) => {
    for (client, body, field) in [
      (bob.client, `{"field_id":99}`, "field_id"),
      (bob.client, `{"doi":"x"}`, "doi"),
      (admin(), `{"field_id":99,"doi":"x"}`, "field_id"),
    ] {
      refused = client.patch("/papers/1", body)
      expect refused.status() == 400 and refused.text_at("field") == field
    }
  })
}

test "an old paper whose DOI is only an ending can still be corrected" {
  with_old_papers(["10.5555/.", "10.5555//"], () => {
    expect admin().patch("/papers/1", `{"citations":5}`).text_at("doi") == "10.5555/."
    expect admin().patch("/papers/1", `{"doi":"10.5555/,"}`).status() == 400
    expect admin().patch("/papers/1", `{"doi":"10.5555/ice"}`).status() == 200
    expect admin().delete("/papers/2").status() == 204
  })
}

test "a DOI with a stray full stop before its slash is refused, but an old paper keeps one" {
  with_old_papers(["10../old"], () => {
    for doi in ["10../x", "10.5555./x", "10.55..55/x"] {
      for refused in [
        admin().post("/papers", paper_body(doi, 1, "2022-01-01", 4, [1])),
        admin().patch("/papers/1", "\{\"doi\":\"{doi}\"}"),
        admin().get("/papers?doi={doi}"),
      ] {
        expect refused.status() == 400 and refused.text_at("field") == "doi"
      }
    }

    _ = created_id(admin().post("/papers", paper_body("10.5555.1/x", 1, "2022-01-01", 4, [1])))
    for body in [`{"citations":5}`, `{"doi":"10../old","title":"Snow"}`] {
      expect admin().patch("/papers/1", body).text_at("doi") == "10../old"
    }
  })
}

test "a paper is refused if it can't be credited" {
  with_two_experiments((ann, _) => {
    for (field, body) in [
      ("experiment_ids", ice([])),
      ("experiment_ids", ice([1, 99])),
      ("published_on", ice([1], "2027-03-02")),
      ("doi", paper_body("ice", 1, "2022-01-01", 4, [1])),
      ("field_id", paper_body("10.5555/ice", 99, "2022-01-01", 4, [1])),
      ("citations", paper_body("10.5555/ice", 1, "2022-01-01", -1, [1])),
    ] {
      reply = ann.client.post("/papers", body)
      expect reply.status() == 400 and reply.text_at("field") == field
    }
  })
}

test "no paper comes before its experiment, and a linked experiment can't be deleted" {
  with_two_experiments((ann, _) => {
    expect ann.client.post("/papers", ice([1], "2020-05-03")).status() == 409
    expect ann.client.post("/papers", ice([1], "2020-05-04")).status() == 201
    expect admin().patch("/experiments/1", `{"ended_on":"2020-05-05"}`).status() == 409
    expect admin().delete("/experiments/1").status() == 409
  })
}

test "a second team links its own experiment, but can only edit the paper once staff link it too" {
  with_two_experiments((ann, bob) => {
    path = "/papers/{created_id(ann.client.post("/papers", ice([1])))}"
    expect ann.client.put("{path}/experiments/2", "").status() == 404
    expect bob.client.patch(path, `{"citations":9}`).status() == 403

    for _ in 0..2 {
      expect bob.client.put("{path}/experiments/2", "").json_at("experiment_ids") == "[1,2]"
    }

    expect bob.client.patch(path, `{"citations":0}`).status() == 403
    expect ann.client.patch(path, `{"citations":5}`).int_at("citations") == 5

    expect admin().put("{path}/experiments/2", "").status() == 200
    expect bob.client.patch(path, `{"citations":9}`).int_at("citations") == 9
    expect bob.client.patch(path, `{"title":"Ice"}`).int_at("citations") == 9
  })
}

test "someone on two teams can't give one the right to edit the other's paper" {
  with_two_experiments((ann, bob) => {
    expect admin().patch("/proposals/2", "\{\"team\":[{ann.id},{bob.id}]}").status() == 200
    path = "/papers/{created_id(ann.client.post("/papers", ice([1])))}"
    expect ann.client.put("{path}/experiments/2", "").status() == 200
    expect bob.client.patch(path, `{"citations":0}`).status() == 403

    // Nor does she keep it through the second team, once she has left the first.
    expect admin().patch("/proposals/1", `{"team":[]}`).status() == 200
    expect ann.client.patch(path, `{"citations":0}`).status() == 403
  })
}

test "a team still edits its paper after moving the link to another of its experiments" {
  with_two_experiments((ann, _) => {
    path = "/papers/{created_id(ann.client.post("/papers", ice([1])))}"
    other = add_experiment(1, 2, "2020-06-01")
    expect ann.client.put("{path}/experiments/{other}", "").status() == 200
    expect ann.client.delete("{path}/experiments/1").status() == 204
    expect ann.client.patch(path, `{"citations":5}`).status() == 200
  })
}

// The statuses of an edit of paper 1, and of paper 2.
fn edits_by(person: Person) -> List<Int> { [1, 2].map(id => person.edit_paper(id)) }

fn move_experiment(id: Int, proposal: Int) {
  expect admin().patch("/experiments/{id}", "\{\"proposal_id\":{proposal}}").status() == 200
}

test "moving an experiment gives no right to edit, and moving it back restores the old team's" {
  with_two_papers((ann, bob) => {
    move_experiment(2, proposal: 2)
    expect edits_by(bob) == [403, 403]
    expect bob.client.put("/papers/1/experiments/3", "").status() == 200
    expect edits_by(bob) == [403, 403] and edits_by(ann) == [200, 403]

    move_experiment(2, proposal: 1)
    expect edits_by(bob) == [403, 403] and edits_by(ann) == [200, 200]
  })
}

test "staff give a moved experiment's new team the right to edit, one paper at a time" {
  with_two_papers((ann, bob) => {
    move_experiment(2, proposal: 2)
    expect admin().put("/papers/2/experiments/2", "").status() == 200
    expect edits_by(bob) == [403, 200]
    expect admin().patch("/experiments/2", `{"shifts":7}`).status() == 200
    expect edits_by(bob) == [403, 200]

    // That link was last given to Bob's team, so it gives Ann's nothing when it comes back.
    move_experiment(2, proposal: 1)
    expect edits_by(bob) == [403, 403] and edits_by(ann) == [200, 403]
  })
}

test "a team that has all of a paper's experiments can delete it, though it can't edit it" {
  with_two_papers((ann, bob) => {
    move_experiment(2, proposal: 2)
    expect bob.edit_paper(2) == 403 and ann.client.delete("/papers/2").status() == 403
    expect bob.client.delete("/papers/1").status() == 403
    expect bob.client.delete("/papers/2").status() == 204
    expect story("?paper_id=2") == ["recorded by {ann.id}", "deleted by {bob.id}"]
  })
}

test "a team that can edit a paper is given a moved experiment's link by asking for it" {
  with_two_papers((ann, bob) => {
    expect admin().put("/papers/2/experiments/3", "").status() == 200
    move_experiment(2, proposal: 2)
    expect bob.client.put("/papers/2/experiments/2", "").status() == 200
    move_experiment(2, proposal: 1)
    expect edits_by(ann) == [200, 403] and edits_by(bob) == [403, 200]
  })
}

test "a team loses its right with the link that it was given, and no entry shows the giving" {
  with_two_papers((_, bob) => {
    for id in [3, 4] {
      expect bob.client.put("/papers/1/experiments/{id}", "").status() == 200
    }

    before = admin().get("/changes")
    expect before.int_at("items.size") == 4

    expect admin().put("/papers/1/experiments/3", "").status() == 200
    expect admin().patch("/experiments/1", `{"beamline_id":2}`).status() == 200
    expect admin().get("/changes").body == before.body

    expect bob.edit_paper(1) == 200
    expect bob.client.delete("/papers/1/experiments/3").status() == 204
    expect bob.edit_paper(1) == 403
    expect admin().get("/papers/1").json_at("experiment_ids") == "[1,2,4]"
  })
}

test "a team gets no right to edit by linking as an experiment moves" {
  with_two_papers((_, bob) => {
    tasks.each_index(3, i => {
      if i == 0 {
        move_experiment(2, proposal: 2)
      } else {
        _ = bob.client.put("/papers/1/experiments/{i + 1}", "")
      }
    })

    expect admin().get("/papers/1").json_at("experiment_ids") == "[1,2,3]"
    expect edits_by(bob) == [403, 403]
  })
}

test "a correction is held to the same rules as a new paper" {
  with_two_experiments((ann, _) => {
    _ = created_id(ann.client.post("/papers", ice([1])))
    id = created_id(ann.client.post("/papers", paper_body("10.5555/snow", 1, "2020-06-01", 0, [1])))
    expect ann.client.patch("/papers/{id}", `{"doi":"DOI:10.5555/Ice"}`).status() == 409
    expect ann.client.patch("/papers/{id}", `{"published_on":"2020-05-03"}`).status() == 409
    expect ann.client.patch("/papers/{id}", `{"published_on":"2028-01-01"}`).status() == 400
    expect admin().put("/papers/{id}/experiments/2", "").status() == 409
  })
}

test "one team can't take a paper away from another" {
  with_two_experiments((ann, bob) => {
    path = "/papers/{created_id(admin().post("/papers", ice([1, 2])))}"
    expect ann.client.delete("{path}/experiments/2").status() == 404
    expect ann.client.delete(path).status() == 403
    expect bob.client.delete("{path}/experiments/2").status() == 204
    expect bob.client.delete(path).status() == 403
    expect ann.client.delete(path).status() == 204
    expect ann.client.get(path).status() == 404
  })
}

test "when both teams unlink at once, the paper keeps one experiment" {
  with_two_experiments((ann, bob) => {
    path = "/papers/{created_id(admin().post("/papers", ice([1, 2])))}"
    teams = [ann, bob]
    statuses =
      tasks.map_index(2, i => teams[i].client.delete("{path}/experiments/{i + 1}").status())
    expect statuses.sorted() == [204, 409]
    expect admin().get(path).int_at("experiment_ids.size") == 1
  })
}

test "leaving a team ends the right to change its papers" {
  with_two_experiments((ann, _) => {
    path = "/papers/{created_id(ann.client.post("/papers", ice([1])))}"
    expect admin().patch("/proposals/1", `{"team":[]}`).status() == 200
    expect ann.client.patch(path, `{"citations":9}`).status() == 403
    expect ann.client.delete(path).status() == 403
  })
}

test "a paper's credits follow its links" {
  with_two_experiments((ann, bob) => {
    path = "/papers/{created_id(ann.client.post("/papers", ice([1])))}"
    expect ann.client.get("{path}/credits").json_at("credits")
      == `[{"experiment_id":1,"beamline_id":1,"year":2020,"credit":1.000000000}]`

    expect bob.client.put("{path}/experiments/2", "").status() == 200
    reply = ann.client.get("{path}/credits")
    expect reply.json_at("credits.0.credit") == "0.500000000"
    expect reply.json_at("credits.1")
      == `{"experiment_id":2,"beamline_id":2,"year":2021,"credit":0.500000000}`
  })
}
