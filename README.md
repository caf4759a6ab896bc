# Beamline Research Output

An HTTP service on Postgres that credits published papers to the beamlines behind them. Staff record proposals and delivered shifts, and scientists link papers and citation counts to their experiments. Directors get the output of each beamline, a ranking by output per shift or against experiments of the same field and year, and tables of how many experiments had published after each year. NOTES.md has the rules, and the choices made where SPEC.md is silent.

## Running it
With Postgres 14 or later installed, this serves it at http://127.0.0.1:8080 on a development database:

    export ADMIN_TOKEN=$(openssl rand -hex 16)
    stet run

`stet release` builds it for production, where it also needs `DATABASE_URL`, and takes `HOST`, `PORT` and `HOSTS` (the names that it answers to). It makes its own tables. Stop any older build before you upgrade, since most of its writes to papers would fail on today's tables. Afterwards it refuses to start. With 100,000 proposals and 180,000 links, the upgrade takes up to about 15 seconds.

In another shell with the same `ADMIN_TOKEN`:

    api() { curl -s -H "Authorization: Bearer ${TOKEN:-$ADMIN_TOKEN}" "127.0.0.1:8080$@"; echo; }
    api /beamlines --json '{"name": "ID1"}'
    api /beamlines --json '{"name": "ID2"}'
    api /fields --json '{"name": "Biology"}'
    api /accounts --json '{"name": "Ann", "role": "scientist"}'
    api /proposals --json '{"code": "MX-1", "title": "Ice proteins", "team": [2]}'
    api /experiments --json '{"proposal_id": 1, "beamline_id": 1, "ended_on": "2020-05-04", "shifts": 4}'
    api /experiments --json '{"proposal_id": 1, "beamline_id": 2, "ended_on": "2021-02-10", "shifts": 10}'
    ann=$(api /accounts/2/token -X POST | cut -d '"' -f 4)
    TOKEN=$ann api /papers --json '{"doi": "10.5555/ice", "title": "How fish stay thawed",
      "field_id": 1, "published_on": "2022-03-01", "citations": 12, "experiment_ids": [1, 2]}'
    api /reports/ranking

Each beamline gets half of the paper, so ID1 ranks first with 0.125 per shift, and ID2 second with 0.05.

## Ranking across slow and fast fields
Output per shift favors old beamlines and fast fields, whose papers have had longer to appear. To compare like with like, put each proposal in a field, see how long that field takes to publish, give it that long, and rank by `relative`:

    api /proposals/1 -X PATCH --json '{"field_id": 1}'
    api '/reports/progress?field_id=1'
    api /fields/1 -X PATCH --json '{"allowed_years": 4}'
    api '/reports/ranking?rank_by=relative'

An experiment is *mature* once it has had its field's allowed time, or three years if its proposal has no field. A *group* is the mature experiments of one field and year, on all beamlines, and its output is shared among them in proportion to their shifts. Every line of a ranking has these, from the groups in its range of years:
- `expected` is the sum of the beamline's shares.
- `relative` is its output over `expected`, so 1 is as good as its groups. It's null if `expected` is 0, and the line then has no rank by `relative`.
- `shifts_alone` is its shifts in groups that have no other beamline.

**A beamline that's alone in all its groups scores 1 if it has any output, however little,** since it's only compared with itself. That's so of both ID1 and ID2 here. The nearer a line's `shifts_alone` is to its `totals.shifts`, the less its `relative` says.

## Keeping small beamlines out of the ranks
One lucky paper can put a barely used beamline at the top. To rank only those with enough shifts, by either `rank_by` and either `measure`:

    api '/reports/ranking?min_shifts=10'

ID2 has exactly 10 shifts, which is enough, so it now ranks first. ID1 has 4, so it gets a null rank, and is listed last with any other lines that have none, in order of id. It keeps its scores, its half of the paper and its place in its groups.

The shifts that count are the line's `totals.shifts`, from its mature experiments in the range of years. **Recent shifts don't count,** since a recent experiment could then give one beamline a rank, and lower another's.

## Routes
Every route but `GET /healthz` needs a bearer token. A `scientist` sees their own teams' proposals and experiments, and all papers. A `director` sees all of those, and the reports. `staff` can do everything, and `ADMIN_TOKEN` is staff.

| Route | Who | Body or query |
|-|-|-|
| `GET`, `POST /accounts` | staff | `name`, `role` |
| `POST`, `DELETE /accounts/:id/token` | staff | Replaces or revokes the token. The admin's gets 409: restart with another `ADMIN_TOKEN` |
| `GET /beamlines`, `/fields` | anyone | |
| `POST /beamlines`, `/fields`; `PATCH …/:id` | staff | `name`, and a field's `allowed_years` (1 to 100, or 3 for a new field that leaves it out) |
| `GET /proposals`, `/proposals/:id` | team, directors | |
| `POST /proposals`; `PATCH …/:id` | staff | `code`, `title`, `team` (account ids), `field_id` (optional, and null clears it) |
| `GET /experiments`, `/experiments/:id` | team, directors | `?proposal_id`, `?beamline_id` |
| `POST /experiments`; `PATCH`, `DELETE …/:id` | staff | `proposal_id`, `beamline_id`, `ended_on`, `shifts` |
| `GET /papers`, `/papers/:id` | anyone | `?doi`, `?experiment_id` |
| `GET /papers/:id/credits` | anyone | |
| `POST /papers` | team | `doi`, `title`, `field_id`, `published_on`, `citations`, `experiment_ids` |
| `PATCH`, `DELETE /papers/:id` | team | The same, without `experiment_ids` |
| `PUT`, `DELETE /papers/:id/experiments/:experiment_id` | team | Links or unlinks an experiment |
| `GET /changes` | staff | `?paper_id`, `?account_id` |
| `GET /reports/output` | directors | |
| `GET /reports/ranking` | directors | `?measure` (`weighted_credit` or `credit`), `?rank_by` (`per_shift` or `relative`), `?allowed_years` (overrides every experiment's own, and is null in the reply if it's left out), `?min_shifts` (1 to 1,000,000, and also null if it's left out), `?from_year`, `?to_year` |
| `GET /reports/progress` | directors | `?beamline_id`, `?field_id` |

A PATCH keeps whatever it leaves out. A list returns `items`, up to 100 or a smaller `?limit`, and a `next` to pass as `?after`. A failure is `{"error": …}`, with a `field` or a `code` where one helps. A write that's repeated with the same `idempotency-key` header gets its first reply, except that a token is always new, and that it gets 409 if what it made has since been deleted.

On a list or a report, an option that the route doesn't have, or an empty value, gets 400 with that option as the `field`. The exception is a list's empty `after`, which gives the first page. A 401 or a 403 comes first.

Adding a beamline or a field with another's name, or renaming one to it, gets 409 `name_taken`, and a proposal's code likewise gets `code_taken`. That's so in any case, and however an accent is typed. A PATCH that leaves the name or code out, or sends it exactly as stored, is never refused as a duplicate.

Two DOIs are the same paper if they differ only in case, in a `doi:` or a doi.org link around them, or in the full stops, commas, semicolons and slashes at their ends. Recording the second, or correcting another paper's DOI to it, gets 409 `doi_taken`. Any other difference makes another paper, so `10.5555/ice)` and `10.5555/ice?via=x` are each counted apart from `10.5555/ice`.

`GET /changes` lists every change to a paper, oldest first. An entry has its `id`, the time `at` in UTC, the caller's `account_id`, the `paper_id`, and an `action`: `recorded`, `corrected`, `linked`, `unlinked` or `deleted`. Its `before` and `after` are the paper as `GET /papers/:id` showed it, or null where it didn't exist. Following `next` gives every entry once, even during writes, since a page first waits for any entries that are being committed. To pick up later changes, ask again with your last `next`.

In the reports, `credit` is papers or fractions of them. `weighted_credit` multiplies each by the paper's *impact*: its citations over the average for its field and year. In the progress table, `{"years": 2, "experiments": 40, "published": 25}` means that 25 of 40 experiments had a paper within two years of their end.

## What's proved
The rules for a paper and for the three reports are proved of the calculations. Reading the request and the records, and writing the reply, are only tested. Some of the proofs suppose that the records list every experiment and beamline that they refer to, and no beamline twice, as the database's keys ensure.

**A paper**
- Its credits add up to exactly one, none is negative, and they go only to its own experiments. Each of its beamlines gets an equal part, to within a billionth, which is divided equally among that beamline's experiments. The spare billionths go to those that come first in the paper's list.
- Its impact is its citations over the average of the papers of its field and year, to the nearest billionth, or 1 if none of those is cited. Multiplying all the citations of a field and year changes no paper's impact.
- Each of its weighted credits is the credit times that impact, to the nearest billionth.

**The output report**
- Its total credit is the number of papers. Its years add up to that, and so do its beamlines, and each beamline's years add up to its total.
- Every experiment's beamline and year has one line. A line holds the count, shifts, credit and weighted credit of its own experiments and no others, by the year in which they ended.

**A ranking**
- An experiment is recent until the anniversary on which its allowed time ends, and mature from then on. That time is the one that the director asked for, or else its field's, or else three years.
- Recording a recent experiment, linking it to a paper, or adding a paper that has only recent experiments changes no line, whatever the ranking's options.
- Each beamline has one line, with the count, shifts, credit and weighted credit of its mature experiments in the range of years. Papers are divided and compared as if no recent experiment had been run.
- With no range of years, the lines' credits add up to the number of papers that have a mature experiment.
- A line's output is its credit or its weighted credit, as `measure` says. `per_shift` is that over its shifts, and `relative` is that over `expected`. Each is to the nearest millionth, or null if it would divide by 0.
- `expected` is the sum of the beamline's shares of the groups in the range of years. A share is rounded down, and the spare billionths go one each to the first beamlines whose shares were rounded. `shifts_alone` is its shifts in the groups that have no other beamline.
- The lines' `expected` adds up to exactly their output.
- A beamline that has output, and exactly matches the output per shift of each of its groups, has a `relative` of exactly 1.
- A line has no rank if the score that's ranked by is null, or if it has fewer than `min_shifts` mature shifts in the range of years. Every other line's rank is one more than the number of ranked lines with a higher score, so a line with no rank pushes no other down.
- The lines are in order of rank, and those with none come last.
- `min_shifts` changes nothing about the lines but their ranks and their order.

These rules go by the rounded credits, shares and scores. So two beamlines that did exactly as well can differ in a score's last places, and then don't share a rank. REVIEWS.md has examples.

**The progress table**
- Each year that has an experiment has one row. It has steps for one year, two years and so on, up to the number of whole calendar years that have passed since that year ended.
- A step counts the experiments that had a paper by that anniversary of their end, which for February 29 is the last day of February. Along a row, the count never falls.
- An overall step counts the experiments of just the years that have reached it.

**Changes to papers**
- Routes can only write papers and links through two functions, and neither succeeds without calling the code that adds an entry to `/changes`. That this code stores the right entry, and none if nothing changed, is only tested. The proof covers the write access that src/access.stet gives today, and wouldn't notice a new kind.

**It isn't proved that a report always gives an answer.** A total that overflows would fail that request, and so could records that refer to an experiment or a beamline that they don't list.

**The database checks on every write** that a DOI is recorded once, that no paper is added or corrected to another's DOI with a different ending, that no beamline, field or proposal is added or renamed with the key that the server gave another's name, that a paper has 1 to 500 experiments and an experiment at most 1,000 papers, that no paper was published before one of its experiments ended, and that no entry in `/changes` is altered or removed.

**Only tested:**
- Reading the records and writing the replies. That includes finding each experiment's field and its allowed time, and putting beamlines and a paper's experiments in order of id. src/model.tests compares the server with plain lists, after drawn changes from each kind of caller.
- Today's date, what a route does with its query, and a ranking's `recent_experiments`. src/options.tests finds every list and report, and sends each the options that it should refuse.
- The order of the output report's lines, and of a ranking's lines that tie or have no rank.
- Who may see and change what. src/privacy.tests looks for any reply that tells a scientist about another team's proposal or shifts, or where and when its unpublished experiments ran. src/model.tests has every caller edit every paper, after drawn links and moves of experiments.
- That the spellings of a DOI are one paper (src/spellings.tests draws them), that the spellings of a name are one name, even if an early build stored it (src/names.tests draws those), and writes that race or are retried.
- That a paper's entries tell its whole story, and that only staff read them. src/model.tests expects one entry for each drawn change that shows, and src/changes.tests races writes and retries them after faults.
- That paging through the entries skips none. src/changes.tests pages during drawn writes, some of them slow, and test/paging.py does so on two copies of the built server.
- Size. test/large.py, which needs `psql`, runs the built server on 100,000 experiments and 60,000 papers in 50 fields, where a report takes under a second.

## The code
In src/, `credit`, `impact`, `ledger`, `maturity`, `shares`, `groups`, `output`, `ranking` and `progress` are the calculations, on the plain values in `records`. `due` defines what a report's line should hold, for the claims, and `sums` and proofs/ have lemmas. `accounts`, `catalog`, `proposals`, `experiments`, `papers`, `changes` and `reports` have the routes. `access` says who reaches which rows, `names` which names are taken, and `database` has the tables.
