// A list or a report never answers 200 while ignoring an option that it was sent.
import keys
import server/scenarios { anonymous }
import ./helpers { admin, test_keys, with_two_papers }

with scenarios
with keys.Keys, keys.KeyChecks = test_keys()

// The option that a 400 names, or none if the reply is anything else.
fn refused_option(path: Str) -> Text? {
  reply = admin().get(path)
  if reply.status() == 400 { reply.text_at("field") } else { none }
}

test "a mistaken or empty option gets 400" {
  with_two_papers((_, _) => {
    for (path, option) in [
      ("/reports/ranking?field_id=1", "field_id"),
      ("/reports/ranking?min_shift=5", "min_shift"),
      ("/reports/ranking?from_year=", "from_year"),
      ("/reports/output?from_year=2021", "from_year"),
      ("/reports/progress?field_id=", "field_id"),
      ("/papers?doi=", "doi"),
      ("/papers?doi", "doi"),
      ("/proposals?code=PB", "code"),
      ("/changes?paper_id=", "paper_id"),
    ] {
      expect refused_option(path) == option
    }
  })
}

test "a 401 or a 403 comes before a mistaken option" {
  with_two_papers((ann, _) => {
    for path in ["/reports/ranking?field_id=1", "/changes?paper_id=", "/accounts?x=1"] {
      expect anonymous().get(path).status() == 401
      expect ann.client.get(path).status() == 403
    }
  })
}

test "an empty after gives the first page, and other routes ignore their options" {
  with_two_papers((_, _) => {
    expect admin().get("/papers?").int_at("items.size") == 2
    first = admin().get("/papers?after=&limit=1")
    expect first.int_at("items.size") == 1 and first.int_at("items.0.id") == 1
    expect admin().get("/papers?after={first.text_at("next")}").int_at("items.0.id") == 2

    for path in ["/healthz", "/papers/1", "/papers/1/credits"] {
      expect admin().get("{path}?x=1").status() == 200
    }

    expect admin().post("/fields?x=1", `{"name":"Nuclear"}`).status() == 201
  })
}
