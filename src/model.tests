// Runs drawn changes on the server and on plain lists, and then compares their reports and
// entries. The calculations are proved, so this is about all that's around them: who may change
// what, what's stored, how it's read back, and what a route does with its query.
import json
import keys
import server/scenarios { Reply, TestClient }
import ./credit
import ./helpers {
  add_beamline, add_experiment, add_field, add_person, add_proposal, admin, experiment_body,
  paper_body, test_keys, with_server,
}
import ./ledger { Measure }
import ./maturity { Cutoff }
import ./output
import ./progress
import ./ranking { RankBy, Terms }
import ./records {
  AllowedYears, Beamline, Experiment, Field, Paper, ProposalFields, Records, Shifts,
}
import ./samples { date, experiment }

with scenarios
with keys.Keys, keys.KeyChecks = test_keys()

// Cy is on both Ann's team and Bob's. The director is on a third, which starts with no experiments.
table Caller | account_id: Int {
  ann        | 2
  bob        | 3
  cy         | 4
  director   | 5
  staff      | 1
}

type OneToThree = Int where 1 <= it <= 3
type ProposalId = Int where 1 <= it <= 2
type ExperimentId = Int where 1 <= it <= 6

// Today is 2027-03-01, so these fall on both sides of each allowed time.
table Day   | text: Str {
  late      | "2027-01-01"
  two_years | "2025-03-01"
  day_short | "2024-03-02"
  leap_day  | "2024-02-29"
  year_end  | "2023-12-31"
}

data Details { field_id: OneToThree, day: Day, citations: OneToThree }

// A change names a paper by its place among those that are left.
type Change =
  | record(Details, [ExperimentId; 2])
  | correct(OneToThree, Details)
  | delete(OneToThree)
  | link(OneToThree, ExperimentId)
  | unlink(OneToThree, ExperimentId)
  | move(ExperimentId, OneToThree, Day)
  | reassign(ExperimentId, OneToThree)
  | classify(ProposalId, OneToThree?)
  | allow(OneToThree, OneToThree)

type Changes = List<(Caller, Change)> where it.size <= 24

// `given_to` is the proposal that this link last gave the right to edit.
data Link { experiment_id: Int, given_to: Int? }

// `entitled` has the proposals that the paper was recorded with, or that staff have ever linked.
data Kept { id: Int, details: Details, links: List<Link>, entitled: Set<Int> }

data Entry { account_id: Int, paper_id: Int, action: Text, before: Text, after: Text }

// `owners` has each experiment's proposal: at first Ann's has the odd ones, and Bob's the even
// ones. `shown` has the JSON of each paper, as the server last listed it.
data Model {
  experiments: List<Experiment>,
  owners: List<Int> = [1, 2, 1, 2, 1, 2],
  proposal_fields: List<Int?> = [none, none, none],
  field_years: Map<Int, AllowedYears> = Map.of_pairs([(1, 3), (2, 3), (3, 3)]),
  papers: List<Kept> = [],
  sent: Int = 0,
  shown: Map<Int, Text> = Map(),
  entries: List<Entry> = [],
}

fn Model.proposal_of(self, experiment_id: Int) -> Int { @owners[experiment_id - 1] }

fn Caller.is_on(self, proposal: Int) -> Bool {
  (self, proposal) is (:ann | :cy, 1) | (:bob | :cy, 2) | (:director, 3)
}

fn Model.may_link(self, who: Caller, experiment_id: Int) -> Bool {
  who is :staff or who.is_on(@proposal_of(experiment_id))
}

// The proposals that a link was last given to, and that still have its experiment.
fn Model.editors(self, kept: Kept) -> List<Int> {
  kept.links
    .filter(link => link.given_to == @proposal_of(link.experiment_id))
    .filter_map(link => link.given_to)
}

fn Model.may_edit(self, who: Caller, kept: Kept) -> Bool {
  who is :staff or @editors(kept).any(proposal => who.is_on(proposal))
}

fn Model.is_possible(self) -> Bool {
  @papers.all(kept => {
    published_on = date(kept.details.day.text)
    not kept.links.is_empty()
      and kept.links.all(link => @experiments[link.experiment_id - 1].ended_on <= published_on)
  })
}

// Sends the change. Returns the reply and the status that it should have if no rule is broken, and
// makes the same change here if the caller may.
fn Model.send(edit self, who: Caller, client: TestClient, change: Change) -> (Reply, Int)? {
  match change {
    :record(details, ids) => {
      wanted = Set.of(ids.map(id => Int(id))).keys()
      Details { field_id, day, citations } = details
      reply =
        client.post("/papers", paper_body("10.5555/{@sent}", field_id, day.text, citations, wanted))
      if not wanted.all(id => @may_link(who, id)) { return (reply, 403) }

      id = if reply.status() == 201 { reply.int_at("id") } else { 0 }
      links =
        wanted.map(experiment_id => Link { experiment_id, given_to: @proposal_of(experiment_id) })
      @papers.push(Kept {
        id,
        details,
        links,
        entitled: Set.of(links.filter_map(link => link.given_to)),
      })

      (reply, 201)
    }
    :correct(place, details) => {
      kept = try @papers.get(place - 1)
      body = json.object()
        .put("field_id", details.field_id)
        .put("published_on", details.day.text)
        .put("citations", details.citations)
      reply = client.patch("/papers/{kept.id}", body.finish())
      if not @may_edit(who, kept) { return (reply, 403) }

      @papers[place - 1].details = details
      (reply, 200)
    }
    :delete(place) => {
      kept = try @papers.get(place - 1)
      reply = client.delete("/papers/{kept.id}")
      if not kept.links.all(link => @may_link(who, link.experiment_id)) { return (reply, 403) }

      _ = @papers.remove(place - 1)
      (reply, 204)
    }
    :link(place, id) => {
      kept = try @papers.get(place - 1)
      reply = client.put("/papers/{kept.id}/experiments/{id}", "")
      if not @may_link(who, id) {
        // A director can see the experiment, and changes nothing by asking for a link that's there.
        if who is not :director { return (reply, 404) }
        return (reply, if kept.links.any(link => link.experiment_id == id) { 200 } else { 403 })
      }

      proposal = @proposal_of(id)
      var given_to = kept.links.first_where(link => link.experiment_id == id)?.given_to
      if who is :staff or @editors(kept).has(proposal) { given_to = proposal }

      edit linked = @papers[place - 1]
      if who is :staff { linked.entitled.add(proposal) }
      linked.links.retain(link => link.experiment_id != id)
      linked.links.push(Link { experiment_id: id, given_to })
      (reply, 200)
    }
    :unlink(place, id) => {
      kept = try @papers.get(place - 1)
      reply = client.delete("/papers/{kept.id}/experiments/{id}")
      if not @may_link(who, id) or not kept.links.any(link => link.experiment_id == id) {
        return (reply, 404)
      }

      @papers[place - 1].links.retain(link => link.experiment_id != id)
      (reply, 204)
    }
    :move(id, beamline, day) => {
      reply =
        client.patch("/experiments/{id}", experiment_body(@proposal_of(id), beamline, day.text, 7))
      if who is not :staff { return (reply, 403) }

      @experiments[id - 1] = experiment(id, beamline, day.text, 7)
      (reply, 200)
    }
    :reassign(id, proposal) => {
      reply = client.patch("/experiments/{id}", "\{\"proposal_id\":{proposal}}")
      if who is not :staff { return (reply, 403) }

      @owners[id - 1] = proposal
      (reply, 200)
    }
    :classify(proposal, field_id) => {
      reply = client.patch("/proposals/{proposal}", "\{\"field_id\":{json.encode(field_id)}}")
      if who is not :staff { return (reply, 403) }

      @proposal_fields[proposal - 1] = field_id
      (reply, 200)
    }
    :allow(field_id, years) => {
      reply = client.patch("/fields/{field_id}", json.object().put("allowed_years", years).finish())
      if who is not :staff { return (reply, 403) }

      @field_years[field_id] = years
      (reply, 200)
    }
  }
}

fn Model.has_a_visit_twice(self) -> Bool {
  visits = @experiments.map(used => (@proposal_of(used.id), used.beamline_id, used.ended_on))
  Set.of(visits).size < visits.size
}

// A change that would break a rule gets 409, and leaves nothing behind.
fn Model.apply(edit self, who: Caller, client: TestClient, change: Change) {
  @sent += 1
  var changed = copy self
  (reply, status) = changed.send(who, client, change) else return
  if changed.is_possible() and not changed.has_a_visit_twice() {
    expect reply.status() == status
    self = changed
  } else {
    expect reply.status() == 409
  }

  @note_what_changed(who, change)
}

// An entry is due for each paper that now shows something else, whatever the request or its reply.
fn Model.note_what_changed(edit self, who: Caller, change: Change) {
  listed = admin().get("/papers")
  var shown = Map<Int, Text>()
  for at in 0..listed.int_at("items.size") {
    shown[listed.int_at("items.{at}.id")] = listed.json_at("items.{at}")
  }

  action = match change {
    :record(_, _) => "recorded"
    :correct(_, _) => "corrected"
    :delete(_) => "deleted"
    :link(_, _) => "linked"
    :unlink(_, _) => "unlinked"
    :move(_, _, _) | :reassign(_, _) | :classify(_, _) | :allow(_, _) =>
      "no action, since no paper shows this"
  }

  for paper_id in Set.of(@shown.keys() + shown.keys()) {
    (before, after) = (@shown.get(paper_id) else "null", shown.get(paper_id) else "null")
    if before != after {
      @entries.push(Entry { account_id: who.account_id, paper_id, action, before, after })
    }
  }

  @shown = shown
}

fn Model.expect_entries(self) {
  page = admin().get("/changes")
  entries = List.filled_by(page.int_at("items.size"), at => Entry {
    account_id: page.int_at("items.{at}.account_id"),
    paper_id: page.int_at("items.{at}.paper_id"),
    action: page.text_at("items.{at}.action"),
    before: page.json_at("items.{at}.before"),
    after: page.json_at("items.{at}.after"),
  })

  expect entries == @entries
}

fn Model.records(self) -> Records {
  var fields: ProposalFields = Map()
  for at, field_id in @proposal_fields {
    if field_id is some(id) {
      fields[at + 1] = Field { id, allowed_years: @field_years[id] }
    }
  }

  experiments = @experiments.map(used => Experiment { ..used, proposal_id: @proposal_of(used.id) })
  papers = @papers.map(kept => Paper {
    field_id: kept.details.field_id,
    published_on: date(kept.details.day.text),
    citations: kept.details.citations,
    experiments: experiments.filter(used => kept.links.any(link => link.experiment_id == used.id)),
  })

  beamlines = List.filled_by(3, at => Beamline { id: at + 1, name: "ID{at + 1}" })
  Records { beamlines, fields, experiments, papers }
}

// There are three papers to begin with, so that most changes find one. Bob's field is a fast one.
fn set_up() -> (Model, List<TestClient>) {
  (ann, bob, cy) = (add_person("ann"), add_person("bob"), add_person("cy"))
  dee = add_person("dee", "director")
  _ = (add_proposal("P-1", [ann.id, cy.id]), add_proposal("P-2", [bob.id, cy.id]))
  _ = add_proposal("P-3", [dee.id])
  for n in 1..=3 { _ = (add_beamline("ID{n}"), add_field("Field {n}")) }

  days: List<Day> = [:year_end, :leap_day, :day_short, :year_end, :leap_day, :two_years]
  var model = Model {
    experiments: List.filled_by(
      6,
      at => experiment(at + 1, 3 - at % 3, days[at].text, Shifts(at + 1)),
    ),
  }

  for used in model.experiments {
    _ = add_experiment(model.proposal_of(used.id), used.beamline_id, "{used.ended_on}", used.shifts)
  }

  clients: List<TestClient> = [ann.client, bob.client, cy.client, dee.client, admin()]
  for (who, change) in [
    (Caller.staff, Change.record(Details { field_id: 1, day: :late, citations: 1 }, [3, 2])),
    (:ann, :link(1, 1)),
    (:ann, :record(Details { field_id: 1, day: :late, citations: 2 }, [5, 1])),
    (:bob, :link(2, 6)),
    (:bob, :record(Details { field_id: 1, day: :two_years, citations: 3 }, [4, 4])),
    (:staff, :classify(2, 2)),
    (:staff, :allow(2, 2)),
  ] {
    model.apply(who, clients[Int(who)], change)
  }

  (model, clients)
}

// This doesn't go by `may_edit`, so it holds however the server passes that from link to link.
fn Model.expect_no_outsider_edits(self, clients: [TestClient]) {
  for kept in @papers {
    for who in Caller.all {
      if who is :staff or kept.entitled.any(proposal => who.is_on(proposal)) { continue }
      expect clients[Int(who)].patch("/papers/{kept.id}", `{"citations":0}`).status() == 403
    }
  }
}

// These are drawn by themselves, since few of the changes above are a move that staff send.
type Handover =
  | reassign(ExperimentId, OneToThree)
  | link(Caller, OneToThree, ExperimentId)
  | unlink(Caller, OneToThree, ExperimentId)

type Handovers = List<Handover> where it.size <= 24

test "only a paper's own teams can edit it, however experiments move" (handovers: Handovers) {
  set_time_limit(3m)
  with_server(() => {
    (start, clients) = set_up()
    var model = start
    for handover in handovers {
      (who, change) = match handover {
        :reassign(id, proposal) => (Caller.staff, Change.reassign(id, proposal))
        :link(sender, place, id) => (sender, Change.link(place, id))
        :unlink(sender, place, id) => (sender, Change.unlink(place, id))
      }

      model.apply(who, clients[Int(who)], change)
    }

    model.expect_no_outsider_edits(clients)
    for kept in model.papers {
      for who in Caller.all {
        status = clients[Int(who)].patch("/papers/{kept.id}", `{}`).status()
        expect status == if model.may_edit(who, kept) { 200 } else { 403 }
      }
    }
  })
}

// A beamline has about this many shifts, so a minimum often falls between two of them.
type FewShifts = Int where 1 <= it <= 12

data Asked {
  measure: Measure,
  rank_by: RankBy,
  allowed_years: OneToThree?,
  min_shifts: FewShifts?,
  first: OneToThree?,
  more: OneToThree?,
}

fn Model.expect_ranking(self, director: TestClient, asked: Asked) {
  lab = @records()
  Asked { measure, rank_by, allowed_years, min_shifts, .. } = asked
  from_year = asked.first.map(first => 2022 + first)
  to_year = asked.more.map(more => (from_year else 2023) + more - 1)
  var path = "/reports/ranking?measure={measure.name}&rank_by={rank_by.name}"
  if allowed_years is some(years) { path += "&allowed_years={years}" }
  if min_shifts is some(least) { path += "&min_shifts={least}" }
  if from_year is some(year) { path += "&from_year={year}" }
  if to_year is some(year) { path += "&to_year={year}" }

  reply = director.get(path)
  expect reply.json_at("allowed_years") == json.encode(allowed_years)
  expect reply.json_at("min_shifts") == json.encode(min_shifts)
  cutoff = Cutoff { today: date("2027-03-01"), allowed_years }
  lines = ranking.standings(lab, Terms { cutoff, measure, rank_by, from_year, to_year, min_shifts })
  expect reply.json_at("beamlines") == json.encode(lines)

  // Each experiment in the range is either in a line or counted as recent.
  in_range =
    lab.experiments.count(used => (from_year else 0) <= used.ended_on.year <= (to_year else 9999))
  expect reply.int_at("recent_experiments") + lines.sum(line => line.totals.experiments) == in_range
}

test "the server agrees with plain lists, whoever changes what" (
  changes: Changes,
  asked: Asked,
  beamline: OneToThree,
  field: OneToThree,
) {
  set_time_limit(3m)
  with_server(() => {
    (start, clients) = set_up()
    var model = start
    for (who, change) in changes { model.apply(who, clients[Int(who)], change) }
    model.expect_no_outsider_edits(clients)
    model.expect_entries()

    (lab, director, today) = (model.records(), clients[Int(Caller.director)], date("2027-03-01"))
    expect director.get("/reports/output").body
      == json.encode(output.report(lab.beamlines, lab.experiments, lab.papers))
    model.expect_ranking(director, asked)
    expect director.get("/reports/progress").body
      == json.encode(progress.tabulate(lab.experiments, lab.papers, today))
    own = lab.experiments.filter(used => used.beamline_id == beamline)
    expect director.get("/reports/progress?beamline_id={beamline}").body
      == json.encode(progress.tabulate(own, lab.papers, today))
    for (query, among) in [("", lab.experiments), ("&beamline_id={beamline}", own)] {
      in_field = among.filter(used => model.proposal_fields[used.proposal_id - 1] == field)
      expect director.get("/reports/progress?field_id={field}{query}").body
        == json.encode(progress.tabulate(in_field, lab.papers, today))
    }

    for at, kept in model.papers {
      shown = director.get("/papers/{kept.id}/credits")
      shares = credit.divide(lab.papers[at].experiments)
      expect shown.int_at("credits.size") == shares.size
      for place, share in shares {
        expect shown.int_at("credits.{place}.experiment_id") == share.experiment.id
        expect shown.json_at("credits.{place}.credit") == json.encode(share.credit)
      }
    }
  })
}
