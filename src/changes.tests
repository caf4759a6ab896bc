import json
import keys
import tasks
import time
import server/db
import server/scenarios { Reply, anonymous, wait }
import server/test_db
import ./helpers {
  Person, add_person, admin, created_id, paper_body, story, test_keys, with_old_papers,
  with_two_experiments,
}

with scenarios
with keys.Keys, keys.KeyChecks = test_keys()

fn paper(doi: Str, experiment: Int, citations: Int = 10) -> Text {
  paper_body(doi, 1, "2022-03-01", citations, [experiment])
}

fn entries(query: Str = "") -> Reply { admin().get("/changes{query}") }

test "staff see who recorded a paper and when, and nobody else does" {
  with_two_experiments((ann, _) => {
    wait(1h)
    sent_at = Clock.now()
    recorded = ann.client.post("/papers", paper("10.5555/ice", 1))
    replied_at = Clock.now()
    wait(1h)

    expect story() == ["recorded by {ann.id}"]
    page = entries()
    expect page.int_at("items.0.paper_id") == created_id(recorded)
    expect page.json_at("items.0.before") == "null"
    expect page.json_at("items.0.after") == recorded.body
    at = page.text_at("items.0.at")
    expect at.ends_with("Z") and time.parse(at) is some(moment) and sent_at <= moment <= replied_at

    expect ann.client.get("/changes").status() == 403
    expect add_person("dee", "director").client.get("/changes").status() == 403
    expect anonymous().get("/changes").status() == 401
    expect add_person("sam", "staff").client.get("/changes").body == page.body
  })
}

test "a false link can be traced after it's removed, and only real changes have entries" {
  with_two_experiments((ann, bob) => {
    id = created_id(ann.client.post("/papers", paper("10.5555/ice", 1)))
    path = "/papers/{id}"
    for _ in 0..2 {
      expect bob.client.put("{path}/experiments/2", "").status() == 200
    }

    expect bob.client.patch(path, `{"citations":0}`).status() == 403
    expect story() == ["recorded by {ann.id}", "linked by {bob.id}"]
    expect entries().json_at("items.1.before.experiment_ids") == "[1]"
    expect entries().json_at("items.1.after.experiment_ids") == "[1,2]"
    ranking = admin().get("/reports/ranking")
    for at in 0..2 {
      expect ranking.json_at("beamlines.{at}.per_shift") == "0.050000"
    }

    expect admin().delete("{path}/experiments/2").status() == 204
    for _ in 0..2 {
      expect ann.client.patch(path, `{"citations":12}`).status() == 200
    }

    expect ann.client.delete("{path}/experiments/1").status() == 409
    expect story("?paper_id={id}")
      == ["recorded by {ann.id}", "linked by {bob.id}", "unlinked by 1", "corrected by {ann.id}"]
    expect entries().int_at("items.3.before.citations") == 10
    expect entries().int_at("items.3.after.citations") == 12
    expect story("?paper_id={id}&account_id={bob.id}") == ["linked by {bob.id}"]
    expect story("?account_id={ann.id}") == ["recorded by {ann.id}", "corrected by {ann.id}"]
    expect story("?paper_id=999999").is_empty() and story("?account_id=999999").is_empty()
  })
}

test "a repeat adds no entry, and a deleted paper keeps those that it had" {
  with_two_experiments((ann, bob) => {
    ice = created_id(ann.client.post("/papers", paper("10.5555/ice", 1)))
    retrying = bob.client.with_header("idempotency-key", "big")
    replies = List.filled_by(2, _ => retrying.post("/papers", paper("10.5555/big.", 2, 10_000_000)))
    expect replies.all(reply => reply.text_at("doi") == "10.5555/big.")
    expect ann.client.post("/papers", paper("10.5555/big", 1)).status() == 409
    expect ann.client.patch("/papers/{ice}", `{"doi":"10.5555/big"}`).status() == 409

    big = created_id(replies[1])
    expect bob.client.patch("/papers/{big}", `{"doi":"10.5555/big"}`).status() == 200
    expect bob.client.delete("/papers/{big}").status() == 204
    expect story("?paper_id={big}")
      == ["recorded by {bob.id}", "corrected by {bob.id}", "deleted by {bob.id}"]
    expect entries("?paper_id={big}").int_at("items.2.before.citations") == 10_000_000
    expect entries("?paper_id={big}").json_at("items.2.after") == "null"

    for doi in ["10.5555/ice.1", "10.5555/ice)"] {
      expect bob.client.post("/papers", paper(doi, 2)).status() == 201
    }

    expect admin().get("/reports/output").int_at("papers") == 3
  })
}

test "entries come a page at a time, oldest first" {
  with_two_experiments((ann, bob) => {
    for doi in ["10.5555/ice", "10.5555/snow"] { _ = ann.client.post("/papers", paper(doi, 1)) }
    _ = bob.client.post("/papers", paper("10.5555/hail", 2))
    expect story("?limit=2") == ["recorded by {ann.id}", "recorded by {ann.id}"]
    expect story("?after={entries("?limit=2").text_at("next")}") == ["recorded by {bob.id}"]
  })
}

// Follows `next`. The page that had none is read again, and replaces its earlier copy.
data Reader { query: Text, next: Text = "", earlier: List<Text> = [] }

// Reads as far as the pages go, and returns the JSON of all the entries that it then holds.
fn Reader.follow(edit self) -> List<Text> {
  loop {
    page = entries("?{@query}&after={@next}")
    items = List.filled_by(page.int_at("items.size"), at => page.json_at("items.{at}"))
    @next = json.parse(page.body).at("next").opt_text() else return @earlier + items
    @earlier += items
  }
}

fn fresh_reading(query: Str) -> List<Text> {
  var reader = Reader { query }
  reader.follow()
}

// For this long, a write of theirs stops with its entry numbered but not committed, since the
// entry's foreign key waits for their account's row.
fn hold_up(person: Person, time: Duration) {
  with db.Pool = db.new_pool(), db.Db = test_db.of_scene() {
    db.transaction_no_retry(tx => {
      _ = tx.one<Int>(db.unchecked("select id from account where id = {person.id} for update"))
      _ = tasks.sleep(time)
    })
  }
}

fn cite(person: Person, paper_id: Int, citations: Int) {
  expect person.client.patch("/papers/{paper_id}", "\{\"citations\":{citations}}").status() == 200
}

test "a reader gets the entry of a slow write, though later ones were saved first" {
  with_two_experiments((ann, bob) => {
    his = created_id(bob.client.post("/papers", paper("10.5555/snow", 2)))
    var reader = Reader { query: "limit=1" }
    _ = tasks.all(
      () => {
        _ = tasks.sleep(400ms)
        for citations in 1..=2 { cite(bob, his, citations) }
        _ = reader.follow()
      },
      () => tasks.all(
        () => hold_up(ann, 1s),
        () => {
          _ = tasks.sleep(200ms)
          created_id(ann.client.post("/papers", paper("10.5555/ice", 1)))
        },
      ),
    )

    held = reader.follow()
    expect held.size == 4
    expect held == fresh_reading("limit=100")
  })
}

type Tenths = Int where 0 <= it <= 9
data Event { starts: Tenths, is_anns: Bool, is_new_paper: Bool }
type Events = List<Event> where 4 <= it.size <= 12
type PageSize = Int where 1 <= it <= 3

table Among   | query: Str {
  all         | ""
  anns        | "account_id=2"
  first_paper | "paper_id=1"
}

// Ann has paper 1, and Bob paper 2. Returns when the write was answered, if its entry is among
// those.
fn Event.run(self, n: Int, ann: Person, bob: Person, among: Among) -> Moment? {
  (person, own) = if @is_anns { (ann, 1) } else { (bob, 2) }
  _ = tasks.sleep(100ms * @starts)
  if @is_new_paper {
    _ = created_id(person.client.post("/papers", paper("10.5555/{n}", own)))
  } else {
    cite(person, own, 100 + n)
  }

  is_listed = among is :all or (@is_anns and (among is :anns or not @is_new_paper))
  if is_listed { Clock.now() } else { none }
}

test "a reader gets each entry once and in order, whatever is written as they page" (
  events: Events,
  among: Among,
  limit: PageSize,
  held_from: Tenths,
) {
  set_time_limit(3m)
  with_two_experiments((ann, bob) => {
    _ = created_id(ann.client.post("/papers", paper("10.5555/ice", 1)))
    _ = created_id(bob.client.post("/papers", paper("10.5555/snow", 2)))
    at_first = fresh_reading(among.query).size

    var reader = Reader { query: "{among.query}&limit={limit}" }
    (readings, (answers, _)) = tasks.all(
      () => List.filled_by(6, _ => {
        _ = tasks.sleep(200ms)
        (Clock.now(), reader.follow())
      }),
      () => tasks.all(
        () => tasks.map_index(events.size, n => events[n].run(n, ann, bob, among)),
        () => {
          _ = tasks.sleep(50ms * held_from)
          hold_up(ann, 800ms)
        },
      ),
    )

    (whole, answered) = (fresh_reading(among.query), answers.filter_map(at => at))
    expect whole.size == at_first + answered.size
    expect reader.follow() == whole
    for (asked_at, held) in readings {
      expect held == whole.first_items(held.size)
      expect held.size >= at_first + answered.count(at => at < asked_at)
    }
  })
}

test "when two teams send one paper at once, it has one entry" {
  with_two_experiments((ann, bob) => {
    tries = [(ann, paper("10.5555/snow", 1)), (bob, paper("10.5555/snow/", 2))]
    statuses = tasks.map_index(2, i => tries[i].0.client.post("/papers", tries[i].1).status())
    expect statuses.sorted() == [201, 409]
    expect story() == ["recorded by {if statuses[0] == 201 { ann.id } else { bob.id }}"]
  })
}

// Each `before` is the previous entry's `after`, and the last `after` is the paper as it stands.
fn expect_whole_story(id: Int) {
  page = entries("?paper_id={id}")
  var latest: Text = "null"
  for at in 0..page.int_at("items.size") {
    expect page.json_at("items.{at}.before") == latest
    expect page.json_at("items.{at}.after") != latest
    latest = page.json_at("items.{at}.after")
  }

  shown = admin().get("/papers/{id}")
  expect latest == if shown.status() == 404 { "null" } else { shown.body }
}

type Write = cite | retitle | link | unlink | delete
type Writes = List<Write> where 2 <= it.size <= 6

// Sends it to paper 1. `n` tells it apart from the others that are sent with it.
fn Write.send(self, n: Int, ann: Person, bob: Person) -> Reply {
  client = if self is :link | :unlink { bob.client } else { ann.client }
  keyed = client.with_header("idempotency-key", "write-{n}")
  match self {
    :cite => keyed.patch("/papers/1", "\{\"citations\":{n}}")
    :retitle => keyed.patch("/papers/1", "\{\"title\":\"Ice {n}\"}")
    :link => keyed.put("/papers/1/experiments/2", "")
    :unlink => keyed.delete("/papers/1/experiments/2")
    :delete => keyed.delete("/papers/1")
  }
}

test "a paper's entries tell its whole story when writes race" (writes: Writes) {
  set_time_limit(2m)
  with_two_experiments((ann, bob) => {
    expect created_id(ann.client.post("/papers", paper("10.5555/ice", 1))) == 1
    statuses = tasks.map_index(writes.size, n => writes[n].send(n, ann, bob).status())
    expect statuses.all(status => status < 500)
    expect_whole_story(1)
  })
}

test "each change has one entry, whatever fails and is sent again" {
  set_time_limit(3m)
  with_two_experiments((ann, bob) => {
    expect created_id(ann.client.post("/papers", paper("10.5555/ice", 1))) == 1
    writes: List<Write> = [:cite, :cite, :link]
    simulate(() => {
      _ = tasks.map_index(writes.size, n => writes[n].send(n, ann, bob))
    })

    expect_whole_story(1)

    for n, write in writes { expect write.send(n, ann, bob).status() == 200 }
    expect story().sorted() == [
      "corrected by {ann.id}",
      "corrected by {ann.id}",
      "linked by {bob.id}",
      "recorded by {ann.id}",
    ]
    expect_whole_story(1)
  })
}

test "old papers count as recorded, and have entries for their later changes" {
  with_old_papers(["10.5555/old", "10.5555/old.", "10.5555/lone."], () => {
    expect admin().get("/papers").int_at("items.size") == 3 and story().is_empty()
    expect admin().get("/papers?doi=10.5555/old").int_at("items.size") == 2
    for doi in ["10.5555/old/", "10.5555/lone"] {
      expect admin().post("/papers", paper(doi, 1)).status() == 409
    }

    for (id, doi) in [(1, "10.5555/old"), (2, "10.5555/old.")] {
      expect admin().patch("/papers/{id}", `{"citations":5}`).text_at("doi") == doi
      expect story("?paper_id={id}") == ["corrected by 1"]
      expect entries("?paper_id={id}").int_at("items.0.before.citations") == 0
    }

    expect admin().delete("/papers/1").status() == 204
    expect admin().post("/papers", paper("10.5555/old", 1)).status() == 409
  })
}
