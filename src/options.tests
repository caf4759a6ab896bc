// A list or a report never answers 200 while ignoring an option that it was sent.
import keys
import server/scenarios { anonymous, served_routes }
import ./helpers { admin, test_keys, with_two_papers }

with scenarios
with keys.Keys, keys.KeyChecks = test_keys()

// The option that a 400 names, or none if the reply is anything else.
fn refused_option(path: Str) -> Text? {
  reply = admin().get(path)
  if reply.status() == 400 { reply.text_at("field") } else { none }
}

test "a mistaken or empty option gets 400" {
  with_two_papers((_, _) => {
    for (path, option) in [
      ("/reports/ranking?field_id=1", "field_id"),
      ("/reports/ranking?min_shift=5", "min_shift"),
      ("/reports/ranking?from_year=", "from_year"),
      ("/reports/output?from_year=2021", "from_year"),
      ("/reports/progress?field_id=", "field_id"),
      ("/papers?doi=", "doi"),
      ("/papers?doi", "doi"),
      ("/papers?limit=0", "limit"),
      ("/papers?limit=101", "limit"),
      ("/proposals?code=PB", "code"),
      ("/changes?paper_id=", "paper_id"),
    ] {
      expect refused_option(path) == option
    }
  })
}

test "a 401 or a 403 comes before a mistaken option" {
  with_two_papers((ann, _) => {
    for path in ["/reports/ranking?field_id=1", "/changes?paper_id=", "/accounts?x=1"] {
      expect anonymous().get(path).status() == 401
      expect ann.client.get(path).status() == 403
    }
  })
}

test "an empty after gives the first page, and other routes ignore their options" {
  with_two_papers((_, _) => {
    expect admin().get("/papers?").int_at("items.size") == 2
    first = admin().get("/papers?after=&limit=1")
    expect first.int_at("items.size") == 1 and first.int_at("items.0.id") == 1
    expect admin().get("/papers?after={first.text_at("next")}").int_at("items.0.id") == 2

    for path in ["/healthz", "/papers/1", "/papers/1/credits"] {
      expect admin().get("{path}?x=1").status() == 200
    }

    expect admin().post("/fields?x=1", `{"name":"Nuclear"}`).status() == 201
  })
}

// Every GET that isn't about one record, including any that's added later.
fn lists_and_reports() -> List<Text> {
  served_routes()
    .filter(((method, path)) => method == "GET" and not path.contains(":") and path != "/healthz")
    .map(((_, path)) => path)
}

// Each has a value that's good on any route that takes it.
table Option    | value: Str {
  limit         | "1"
  doi           | "10.5555/1"
  account_id    | "1"
  beamline_id   | "1"
  experiment_id | "1"
  field_id      | "1"
  paper_id      | "1"
  proposal_id   | "1"
  measure       | "credit"
  rank_by       | "relative"
  allowed_years | "1"
  min_shifts    | "1"
  from_year     | "2020"
  to_year       | "2020"
}

// As README.md lists them.
fn Option.is_for(self, path: Str) -> Bool {
  match self {
    :limit => not path.starts_with("/reports/")
    :doi | :experiment_id => path == "/papers"
    :account_id | :paper_id => path == "/changes"
    :beamline_id => path is "/experiments" | "/reports/progress"
    :field_id => path == "/reports/progress"
    :proposal_id => path == "/experiments"
    :measure | :rank_by | :allowed_years | :min_shifts | :from_year | :to_year => {
      path == "/reports/ranking"
    }
  }
}

test "each list and report takes just its own options, and only with a value that it can use" {
  with_two_papers((_, _) => {
    expect lists_and_reports().size >= 10
    for path in lists_and_reports() {
      for option in Option.all {
        sent = "{path}?{option.name}"
        if option.is_for(path) {
          expect admin().get("{sent}={option.value}").status() == 200
        } else {
          expect refused_option("{sent}={option.value}") == option.name
        }

        twice = "={option.value}&{option.name}={option.value}"
        for useless in ["=%20", "=+", "=null", "=%00", "=%ff", twice] {
          expect refused_option(sent + useless) == option.name
        }
      }

      for name in Option.all.map(option => option.name) + ["after"] {
        for sent in ["{path}?{name}", "{path}?{name}="] {
          if name == "after" and Option.limit.is_for(path) {
            expect admin().get(sent).body == admin().get(path).body
          } else {
            expect refused_option(sent) == name
          }
        }
      }
    }
  })
}

test "an unknown option gets 400, whatever is sent with it" (
  name: Text,
  value: Text,
  others: Set<Option>,
  is_first: Bool,
) {
  if name == "after" or Option.from_name(name) is not none { return }
  set_time_limit(2m)
  with_two_papers((_, _) => {
    for path in lists_and_reports() {
      good = others.keys().filter(option => option.is_for(path))
      var pairs = good.map(option => "{option.name}={option.value}")
      pairs.insert(
        if is_first { 0 } else { pairs.size },
        "{name.percent_encode()}={value.percent_encode()}",
      )
      sent = "{path}?{pairs.join("&")}"
      if name.is_empty() {
        expect admin().get(sent).status() == 400  // There's no name to give as the field.
      } else {
        expect refused_option(sent) == name
      }
    }
  })
}
