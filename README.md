# Beamline Research Output

An accelerator laboratory has to tell its funders what comes from each beamline. This HTTP service works that out. Staff record proposals and the shifts that were delivered to them, and scientists link their papers to those experiments. A director can then ask three questions:

| Question | Report |
|-|-|
| What has come from each beamline, year by year? | `GET /reports/output` |
| Which beamlines produce the most for their shifts? | `GET /reports/ranking` |
| How long do experiments take to publish? | `GET /reports/progress` |

## A first ranking
With Stet and Postgres 14 or later installed, this starts the service at http://127.0.0.1:8080, on a development database:

    export ADMIN_TOKEN=only-for-trying-it-out
    stet run

In another shell, record two beamlines, an experiment on each, and one paper that used both:

    export ADMIN_TOKEN=only-for-trying-it-out
    api() { curl -s -H "Authorization: Bearer ${TOKEN:-$ADMIN_TOKEN}" "127.0.0.1:8080$@"; echo; }
    api /beamlines --json '{"name": "ID1"}'
    api /beamlines --json '{"name": "ID2"}'
    api /fields --json '{"name": "Biology"}'
    api /accounts --json '{"name": "Ann", "role": "scientist"}'
    api /proposals --json '{"code": "MX-1", "title": "Ice proteins", "team": [2]}'
    api /experiments --json '{"proposal_id": 1, "beamline_id": 1, "ended_on": "2020-05-04", "shifts": 4}'
    api /experiments --json '{"proposal_id": 1, "beamline_id": 2, "ended_on": "2021-02-10", "shifts": 10}'
    ann=$(api /accounts/2/token -X POST | cut -d '"' -f 4)
    TOKEN=$ann api /papers --json '{"doi": "10.5555/ice", "title": "How fish stay thawed",
      "field_id": 1, "published_on": "2022-03-01", "citations": 12, "experiment_ids": [1, 2]}'
    api /reports/ranking

Each beamline gets half of the paper, and ID1 ranks first because it needed fewer shifts. The last reply's `beamlines` include these figures:

| `rank` | `name` | `totals.shifts` | `totals.weighted_credit` | `per_shift` |
|-|-|-|-|-|
| 1 | ID1 | 4 | 0.500000000 | 0.125000 |
| 2 | ID2 | 10 | 0.500000000 | 0.050000 |

## What a director would ask

### How is a shared paper counted?
It counts once. A paper is worth one *credit*, which is divided equally among the beamlines that it used, however many shifts each gave. Each beamline's part is divided equally among its own experiments behind the paper, and goes to the years in which they ended.

### Do fields that cite more have an advantage?
No. A paper's *impact* is its citations divided by the average for the laboratory's papers of the same field and year of publication, so 1 is average in any field. It's also 1 if none of those papers has been cited. `weighted_credit` is credit multiplied by impact. A ranking takes that as a beamline's *output*, unless you ask for `measure=credit`, and `per_shift` is its output divided by its shifts.

### Do recent experiments count against a beamline?
No. An experiment is *recent* until it has had its allowed time to publish, and *mature* from then on. That time runs from the day that it ended, and is the `allowed_years` of its proposal's field, or three years if there's no field. A ranking divides and compares papers as if no recent experiment had been run. So a beamline's credit there can differ from its credit in the output report, which uses every experiment.

### How do I compare a slow field with a fast one?
Output per shift favors old beamlines and fast fields, since more of their papers have appeared. To compare like with like, put each proposal in a field, see how long that field takes to publish, give it that long, and rank by `relative`:

    api /proposals/1 -X PATCH --json '{"field_id": 1}'
    api '/reports/progress?field_id=1'
    api /fields/1 -X PATCH --json '{"allowed_years": 4}'
    api '/reports/ranking?rank_by=relative'

In the progress table, `{"years": 2, "experiments": 40, "published": 25}` would mean that 25 of 40 experiments had a paper within two years of their end.

A *group* is the mature experiments of one field and year, on all beamlines, and its output is shared among those beamlines in proportion to their shifts. Every line of a ranking has these figures, from the groups in its range of years:
- `expected` is the sum of the beamline's shares.
- `relative` is its output divided by `expected`, so 1 is as good as its groups.
- `shifts_alone` is its shifts in groups that have no other beamline.

### How do I keep one lucky paper from topping the ranking?
Rank only the beamlines that have enough shifts:

    api '/reports/ranking?min_shifts=10'

ID2 has exactly 10 mature shifts, which is enough, so it now ranks first. ID1 has 4, so it gets a null rank, though it keeps all its other figures. Recent shifts don't count, since they could give one beamline a rank, and so lower another's.

A beamline also has no rank if the score that's ranked by is null, as `per_shift` is with no shifts, and `relative` is when `expected` is 0. Lines with no rank come last, in order of id.

## Limits to know about
- **A beamline that's alone in all its groups has a `relative` of 1** if it has any output, however little, since it's only compared with itself. That's so of ID1 and ID2 above. The nearer its `shifts_alone` is to its `totals.shifts`, the less its `relative` says.
- **One shift on another beamline in a group removes that group from `shifts_alone`,** even if the other beamline is too small to be ranked. So a low `shifts_alone` doesn't show that there was much to compare with.
- **Among uncited papers of a field and year, one citation can turn the weighted ranking over.** The cited paper takes all the weight, so a beamline with that one paper passes a beamline with nine others. A ranking by `measure=credit` isn't moved.
- **Rounding can break a tie.** If three beamlines have 128 shifts each and share three papers, one scores 0.007813 and ranks first, while the others score 0.007812 and rank second.
- **`/changes` shows neither corrections to experiments nor who gave a right to edit a paper,** though a correction can move credit and change the ranks.
- **Names that differ by invisible characters or inner spaces are different names,** so two fields can look the same.
- **An idempotency key lasts a day.** A write that's repeated after that is treated as a new one.

## What's proved, and what's only tested
These rules are proved of the calculations, for every input on which they give an answer:
- **A paper counts once.** Its credits add up to exactly one, and are divided as described above. The output report's credit adds up to the number of papers, by year and by beamline.
- **Output goes where it was earned.** Each line of the output report or of a ranking holds the shifts and credit of its own experiments and no others, by the years in which they ended.
- **Citing more is no advantage.** Impact and weighted credit are as described above, and multiplying all the citations of a field and year changes no paper's impact.
- **A recent experiment never lowers a rank.** Recording one, linking it to a paper, or adding a paper that has only recent experiments changes no line of any ranking.
- **Scores and ranks follow their definitions,** apart from rounding. A beamline's rank is one more than the number of ranked beamlines with a higher score, and the best come first. `min_shifts` changes only the ranks and the order.
- **Like is compared with like.** The beamlines' `expected` adds up to exactly their output. One that has output, and matches the output per shift of each of its groups, has a `relative` of exactly 1.
- **No experiment is counted as late before its time.** The progress table counts the experiments that had a paper by each anniversary of their end, and only has a step once all of that year's experiments have reached it.

Some of the proofs suppose that the records list every experiment and beamline that they refer to, and no beamline twice, as the database's keys ensure. It isn't proved that a report always gives an answer. A total that overflows would fail that request.

It's also proved that no route changes a paper or its links without calling the code that adds an entry to `/changes`. That covers the kinds of write access that src/access.stet gives today, and wouldn't notice a new kind.

The database checks these rules on every write:
- No paper is given another's DOI, and no beamline, field or proposal another's name or code. For names, it relies on a key that the server works out.
- A paper has 1 to 500 experiments, and an experiment has at most 1,000 papers.
- No paper was published before one of its experiments ended.
- No entry in `/changes` is altered or removed.

Everything else is only tested:
- **Reading requests and records, and writing replies.** src/model.tests compares the server with plain lists, after drawn changes from each kind of caller. That includes loading each proposal's field, filtering the progress table and counting `recent_experiments`. src/options.tests sends every list and report the options that it should refuse.
- **Today's date, and the order of some lines.** Examples check the order of the output report, and of a ranking's lines that tie or have no rank.
- **Who may see and change what.** src/privacy.tests looks for any reply that gives away another team's private details, and src/model.tests has every caller edit every paper as experiments move.
- **Which spellings are the same.** src/spellings.tests draws spellings of DOIs, and src/names.tests draws those of names.
- **What `/changes` holds.** src/changes.tests races writes, retries them after faults and pages through the entries meanwhile. test/paging.py pages on two copies of the built server.
- **Size.** test/large.py, which needs `psql`, runs the built server on 100,000 experiments and 60,000 papers, where a report takes under a second.

## Routes
Every route but `GET /healthz` needs a bearer token. A `scientist` sees their own teams' proposals and experiments, and all papers. A `director` sees all of those, and the reports. `staff` can do everything, and `ADMIN_TOKEN` is staff.

| Route | Who | Body or query |
|-|-|-|
| `GET`, `POST /accounts` | staff | `name`, `role` |
| `POST`, `DELETE /accounts/:id/token` | staff | Replaces or revokes the token. The admin's gets 409: restart with another `ADMIN_TOKEN` |
| `GET /beamlines`, `/fields` | anyone | |
| `POST /beamlines`, `/fields`; `PATCH …/:id` | staff | `name`, and a field's `allowed_years` (1 to 100, or 3 for a new field that leaves it out) |
| `GET /proposals`, `/proposals/:id` | team, directors | |
| `POST /proposals`; `PATCH …/:id` | staff | `code`, `title`, `team` (account ids), `field_id` (optional, and null clears it) |
| `GET /experiments`, `/experiments/:id` | team, directors | `?proposal_id`, `?beamline_id` |
| `POST /experiments`; `PATCH`, `DELETE …/:id` | staff | `proposal_id`, `beamline_id`, `ended_on`, `shifts` |
| `GET /papers`, `/papers/:id` | anyone | `?doi`, `?experiment_id` |
| `GET /papers/:id/credits` | anyone | |
| `POST /papers` | team | `doi`, `title`, `field_id`, `published_on`, `citations`, `experiment_ids` |
| `PATCH`, `DELETE /papers/:id` | team | The same, without `experiment_ids` |
| `PUT`, `DELETE /papers/:id/experiments/:experiment_id` | team | Links or unlinks an experiment |
| `GET /changes` | staff | `?paper_id`, `?account_id` |
| `GET /reports/output` | directors | |
| `GET /reports/ranking` | directors | `?measure` (`weighted_credit` or `credit`), `?rank_by` (`per_shift` or `relative`), `?allowed_years` (overrides every experiment's own, and is null in the reply if it's left out), `?min_shifts` (1 to 1,000,000, and also null if it's left out), `?from_year`, `?to_year` |
| `GET /reports/progress` | directors | `?beamline_id`, `?field_id` |

A PATCH keeps whatever it leaves out. A list returns `items`, up to 100 or a smaller `?limit`, and a `next` to pass as `?after`. A failure is `{"error": …}`, with a `field` or a `code` where one helps. A write that's repeated with the same `idempotency-key` header gets its first reply, except that a token is always new, and that it gets 409 if what it made has since been deleted.

On a list or a report, an option that the route doesn't have, or an empty value, gets 400 with that option as the `field`. The exception is a list's empty `after`, which gives the first page. A 401 or a 403 comes first.

Adding a beamline or a field with another's name, or renaming one to it, gets 409 `name_taken`, and a proposal's code likewise gets `code_taken`. That's so in any case, and however an accent is typed. A PATCH that leaves the name or code out, or sends it exactly as stored, is never refused as a duplicate.

Two DOIs are the same paper if they differ only in case, in a `doi:` or a doi.org link around them, or in the full stops, commas, semicolons and slashes at their ends. Recording the second, or correcting another paper's DOI to it, gets 409 `doi_taken`. Any other difference makes another paper, so `10.5555/ice)` and `10.5555/ice?via=x` are each counted apart from `10.5555/ice`.

`GET /changes` lists every change to a paper, oldest first. An entry has its `id`, the time `at` in UTC, the caller's `account_id`, the `paper_id`, and an `action`: `recorded`, `corrected`, `linked`, `unlinked` or `deleted`. Its `before` and `after` are the paper as `GET /papers/:id` showed it, or null where it didn't exist. Following `next` gives every entry once, even during writes, since a page first waits for any entries that are being committed. To pick up later changes, ask again with your last `next`.

NOTES.md has the rules that must always hold, and the finer points, such as who may edit a paper.

## Running it in production
`stet release` builds the service. It needs `DATABASE_URL`, and an `ADMIN_TOKEN` that nobody can guess, such as one from `openssl rand -hex 16`. It also takes `HOST`, `PORT` and `HOSTS`, which lists the names that it answers to. It makes its own tables, and upgrades those of an earlier build as it starts.

Stop any earlier build before you upgrade, since its writes to papers may fail on the new tables, and it may then refuse to start. An upgrade leaves each team the rights that it has. With 100,000 proposals and 180,000 links, it takes up to about 15 seconds.

## The code
`stet test --scripts` runs the tests, and `stet prove` checks the proofs. In src/:
- `accounts`, `catalog`, `proposals`, `experiments`, `papers`, `changes` and `reports` have the routes.
- `inputs`, `names`, `references` and `doi` check what a request sends. `access` says who reaches which rows, and `database` has the tables.
- `credit`, `impact`, `ledger`, `maturity`, `shares`, `groups`, `output`, `ranking` and `progress` are the calculations, which work on the plain values in `records`. Each function's claims are at its top.
- `due` and specs/ define the terms that those claims use, and specs/ also has the claims that compare two rankings. `sums` and proofs/ have the lemmas.
- helpers.tests sets up the laboratories and old databases that the tests share.
