// The names of beamlines and fields and the codes of proposals, in new databases and old ones.
import json
import keys
import sql
import tasks
import server/scenarios { Reply }
import ./helpers {
  OldBuild, add_field, admin, created_id, test_keys, with_server, with_teams, with_upgrade_from,
}

with scenarios
with keys.Keys, keys.KeyChecks = test_keys()

table Route | path: Str    | member: Str | code: Str {
  beamlines | "/beamlines" | "name"      | "name_taken"
  fields    | "/fields"    | "name"      | "name_taken"
  proposals | "/proposals" | "code"      | "code_taken"
}

fn Route.add(self, name: Str) -> Reply {
  var body = json.object().put(@member, name)
  if self is :proposals { body = body.put("title", "Ice").put("team", List<Int>()) }
  admin().post(@path, body.finish())
}

fn Route.rename(self, id: Int, name: Str) -> Reply {
  admin().patch("{@path}/{id}", json.object().put(@member, name).finish())
}

fn Route.listed(self) -> List<Text> {
  page = admin().get(@path)
  List.filled_by(page.int_at("items.size"), at => page.text_at("items.{at}.{@member}"))
}

fn Route.says_taken(self, reply: Reply) -> Bool {
  reply.status() == 409 and reply.text_at("code") == @code
}

// Each says which name it spells, so this doesn't depend on how the server compares them. An early
// build could store all those that `may_be_old` side by side.
table Spelling | text: Str    | spells: Str | may_be_old: Bool {
  sharp_s      | "Straße"     | "street"    | true
  double_s     | "STRASSE"    | "street"    | true
  small_s      | "strasse"    | "street"    | false
  composed     | "\u{c9}"     | "e"         | true
  combining    | "E\u{301}"   | "e"         | true
  small_e      | "\u{e9}"     | "e"         | false
  micro        | "\u{b5}XAS"  | "xas"       | true
  mu           | "\u{3bc}xas" | "xas"       | true
  big_sigma    | "ΟΔΟΣ"       | "road"      | true
  final_sigma  | "οδος"       | "road"      | false
  ascii        | "Ice"        | "ice"       | true
  capitals     | "ICE"        | "ice"       | false
}

test "a name is taken in any case, and however its accents are typed" {
  first = each(Spelling.all)
  second = each(Spelling.all.filter(other => other.spells == first.spells))
  with_server(() => {
    for route in Route.all {
      _ = created_id(route.add(first.text))
      expect route.says_taken(route.add(second.text))

      other = created_id(route.add("Other"))
      expect route.says_taken(route.rename(other, second.text))

      // A new name frees the old one.
      expect route.rename(1, "Former").text_at(route.member) == "Former"
      expect route.rename(other, second.text).status() == 200
      expect route.says_taken(route.add(first.text))

      // A record may take another spelling of its own name.
      expect route.rename(other, first.text).text_at(route.member) == first.text
    }
  })
}

test "names that differ by an invisible character or an inner space are different names" {
  with_teams((_, _) => {
    for name in ["Bio\u{200b}logy", "Soft matter", "Soft  matter"] {
      expect Route.fields.add(name).status() == 201
    }
  })
}

test "a space around a name gets 400, and a missing record 404, even if the name is taken" {
  with_server(() => {
    for route in Route.all {
      _ = created_id(route.add("One"))
      expect route.add("One ").status() == 400
      for name in ["one", "Two"] { expect route.rename(99, name).status() == 404 }
    }
  })
}

// An early build stored a beamline, a field and a proposal with each name. If a later one has run
// since, it gave them the keys that `lower` makes.
fn with_old_names(old: [Text], has_run_since: Bool, scene: fn()) {
  var inserts: List<Sql> = [
    "insert into beamline (name) select unnest({old}::text[])",
    "insert into field (name) select unnest({old}::text[])",
    "insert into proposal (code, title) select unnest({old}::text[]), 'Ice'",
  ]
  if has_run_since {
    inserts.push("""
      update beamline set name_key = lower(name);
      update field set name_key = lower(name);
      update proposal set code_key = lower(code)
      """)
  }

  build: OldBuild = if has_run_since { :before_given_links } else { :before_name_keys }
  with_upgrade_from(build, inserts, scene)
}

test "a name that an early build stored can't be recorded again" {
  old: List<Text> = ["Mo\u{308}ssbauer", "Straße", "\u{c9}", "E\u{301}"]
  with_old_names(old, has_run_since: each(false, true), () => {
    for route in Route.all {
      for name in ["M\u{f6}ssbauer", "STRASSE"] {
        expect route.says_taken(route.add(name))
        expect route.says_taken(route.rename(3, name))
      }

      expect route.rename(4, "E\u{301}").status() == 200
      expect route.listed() == old
    }
  })
}

test "an old proposal can be corrected, though another has its code in another spelling" {
  old: List<Text> = ["\u{c9}-1", "E\u{301}-1", "Straße"]
  with_old_names(old, has_run_since: each(false, true), () => {
    for id in [2, 1] {
      expect admin().patch("/proposals/{id}", `{"field_id":1}`).status() == 200
      expect admin().patch("/proposals/{id}", `{"team":[1]}`).status() == 200
      expect Route.proposals.rename(id, old[id - 1]).status() == 200
    }

    expect Route.proposals.says_taken(Route.proposals.rename(2, "\u{c9}-1"))
    expect Route.proposals.listed() == old
  })
}

type Place = Int where 0 <= it <= 6
type Step = add(Spelling) | rename(Place, Spelling)
type Steps = List<Step> where it.size <= 12

test "a name is refused just when it's new to its record and another has it" (
  route: Route,
  drawn: Set<Spelling>,
  has_run_since: Bool,
  steps: Steps,
) {
  set_time_limit(3m)
  old = drawn.keys().filter(name => name.may_be_old)
  with_old_names(old.map(name => copy name.text), has_run_since, () => {
    var stored = copy old
    for step in steps {
      (place, name, reply, status) = match step {
        :add(new) => (stored.size, new, route.add(new.text), 201)
        :rename(at, new) if at < stored.size => (at, new, route.rename(at + 1, new.text), 200)
        :rename(_, _) => continue
      }

      var others = copy stored
      if place < others.size { _ = others.remove(place) }
      if stored.get(place) != name and others.any(other => other.spells == name.spells) {
        expect route.says_taken(reply)
      } else {
        expect reply.status() == status
        others.insert(place, name)
        stored = others
      }
    }

    // Each name is still taken, and its record can be corrected. A beamline has nothing but a name.
    for place, name in stored {
      for other in Spelling.all {
        if other.spells == name.spells { expect route.says_taken(route.add(other.text)) }
      }

      expect route.rename(place + 1, name.text).status() == 200
      if route is not :beamlines {
        expect admin().patch("{route.path}/{place + 1}", `{}`).status() == 200
      }
    }

    expect route.listed() == stored.map(name => copy name.text)
  })
}

test "when a name is added and renamed to at once, only one record gets it" {
  route = each(Route.all)
  names = each(["Straße", "STRASSE", "Straſſe"], ["Ice", "Ice", "Ice"])
  with_teams((_, _) => {
    _ = add_field("Physics")
    replies = tasks.map_index(3, at => if at == 0 {
      route.add(names[at])
    } else {
      route.rename(at, names[at])
    })

    expect replies.count(reply => route.says_taken(reply)) == 2
    expect route.listed().count(name => names.has(name)) == 1
  })
}
