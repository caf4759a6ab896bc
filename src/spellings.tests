// Records, corrects and deletes papers under drawn spellings of a few DOIs. Each spelling is built
// from the paper that it means, so this doesn't depend on how the server compares them.
import json
import keys
import server/scenarios { Reply }
import ./helpers { admin, paper_body, test_keys, with_old_papers }

with scenarios
with keys.Keys, keys.KeyChecks = test_keys()

// Each is another paper, apart from `nothing`, which isn't one.
table Stem | text: Str {
  ice      | "ice"
  lone     | "lone"
  nothing  | ""
  numbered | "ice.1"
  bracket  | "ice)"
  queried  | "ice?via=x"
  dotted   | ".ice"
  split    | "i/ce"
}

table Mark  | text: Str {
  full_stop | "."
  comma     | ","
  semicolon | ";"
  slash     | "/"
}

type Ending = List<Mark> where it.size <= 3
data Spelling { stem: Stem, ending: Ending = [], is_link: Bool = false }

fn Spelling.stored(self) -> Text {
  "10.5555/{@stem.text}{@ending.map(mark => mark.text).join("")}"
}

fn Spelling.pasted(self) -> Text {
  doi = @stored()
  if @is_link { "https://doi.org/{doi.percent_encode()}?utm=x" } else { doi.upper_ascii() }
}

// A step names a paper by its place among those that are left.
type Place = Int where 0 <= it <= 3
type Step = record(Spelling) | correct(Place, Spelling) | respell(Place, Ending) | delete(Place)
type Steps = List<Step> where it.size <= 16

data Kept { id: Int, doi: Spelling }
data Shelf { papers: List<Kept> }

fn Shelf.has(self, stem: Stem) -> Bool { @papers.any(kept => kept.doi.stem == stem) }

fn is_malformed(reply: Reply) -> Bool { reply.status() == 400 and reply.text_at("field") == "doi" }

fn is_taken(reply: Reply) -> Bool {
  reply.status() == 409 and reply.text_at("code") == "doi_taken"
}

fn Shelf.record(edit self, doi: Spelling) {
  reply = admin().post("/papers", paper_body(doi.pasted(), 1, "2022-03-01", 0, [1]))
  if doi.stem is :nothing {
    expect is_malformed(reply)
  } else if @has(doi.stem) {
    expect is_taken(reply)
  } else {
    expect reply.status() == 201
    @papers.push(Kept { id: reply.int_at("id"), doi })
  }
}

// A paper may take any spelling of itself, unless its old duplicate has exactly that one.
fn Shelf.correct(edit self, place: Place, doi: Spelling) {
  kept = @papers.get(place) else return
  reply = admin().patch("/papers/{kept.id}", json.object().put("doi", doi.pasted()).finish())
  is_copy = @papers.any(other => other.id != kept.id and other.doi.stored() == doi.stored())
  if doi.stem is :nothing {
    expect is_malformed(reply)
  } else if is_copy or (doi.stem != kept.doi.stem and @has(doi.stem)) {
    expect is_taken(reply)
  } else {
    expect reply.status() == 200
    @papers[place].doi = doi
  }
}

fn Shelf.apply(edit self, step: Step) {
  match step {
    :record(doi) => @record(doi)
    :correct(place, doi) => @correct(place, doi)
    :respell(place, ending) => {
      kept = @papers.get(place) else return
      @correct(place, Spelling { stem: kept.doi.stem, ending })
    }
    :delete(place) => {
      kept = @papers.get(place) else return
      expect admin().delete("/papers/{kept.id}").status() == 204
      _ = @papers.remove(place)
    }
  }
}

fn Shelf.expect_found(self, doi: Spelling) {
  reply = admin().get("/papers?doi={doi.pasted().percent_encode()}")
  if doi.stem is :nothing {
    expect is_malformed(reply)
    return
  }

  same = @papers.filter(kept => kept.doi.stem == doi.stem)
  expect reply.int_at("items.size") == same.size
  for at, kept in same {
    expect reply.int_at("items.{at}.id") == kept.id
    expect reply.text_at("items.{at}.doi") == kept.doi.stored()
  }
}

test "a paper counts once, however its DOI ends" (steps: Steps, ending: Ending, is_link: Bool) {
  set_time_limit(3m)
  old: List<Spelling> = [
    Spelling { stem: :ice },
    Spelling { stem: :ice, ending: [:full_stop] },
    Spelling { stem: :lone, ending: [:full_stop] },
  ]
  with_old_papers(old.map(doi => doi.stored()), () => {
    var shelf = Shelf { papers: List.filled_by(old.size, at => Kept { id: at + 1, doi: old[at] }) }
    for step in steps { shelf.apply(step) }

    for stem in Stem.all { shelf.expect_found(Spelling { stem, ending, is_link }) }
    expect admin().get("/reports/output").int_at("papers") == shelf.papers.size
  })
}
