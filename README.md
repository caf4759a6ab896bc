# Beamline Research Output

An HTTP service on Postgres that credits published papers to the beamlines behind them. Staff record proposals and delivered shifts, and scientists link papers and citation counts to their experiments. Directors get the output of each beamline, a ranking by output per shift, and tables of how many experiments had published after each year. NOTES.md has the rules, and the choices made where SPEC.md is silent.

## Running it
With Postgres 14 or later installed, this serves it at http://127.0.0.1:8080 on a development database:

    export ADMIN_TOKEN=$(openssl rand -hex 16)
    stet run

`stet release` builds it for production, where it also needs `DATABASE_URL`, and takes `HOST`, `PORT` and `HOSTS` (the names that it answers to). It makes its own tables.

In another shell with the same `ADMIN_TOKEN`:

    api() { curl -s -H "Authorization: Bearer ${TOKEN:-$ADMIN_TOKEN}" "127.0.0.1:8080$@"; echo; }
    api /beamlines --json '{"name": "ID1"}'
    api /beamlines --json '{"name": "ID2"}'
    api /fields --json '{"name": "Biology"}'
    api /accounts --json '{"name": "Ann", "role": "scientist"}'
    api /proposals --json '{"code": "MX-1", "title": "Ice proteins", "team": [2]}'
    api /experiments --json '{"proposal_id": 1, "beamline_id": 1, "ended_on": "2020-05-04", "shifts": 4}'
    api /experiments --json '{"proposal_id": 1, "beamline_id": 2, "ended_on": "2021-02-10", "shifts": 10}'
    ann=$(api /accounts/2/token -X POST | cut -d '"' -f 4)
    TOKEN=$ann api /papers --json '{"doi": "10.5555/ice", "title": "How fish stay thawed",
      "field_id": 1, "published_on": "2022-03-01", "citations": 12, "experiment_ids": [1, 2]}'
    api /reports/ranking

Each beamline gets half of the paper, so ID1 ranks first with 0.125 per shift, and ID2 second with 0.05.

## Routes
Every route but `GET /healthz` needs a bearer token. A `scientist` sees their own teams' proposals and experiments, and all papers. A `director` sees all of those, and the reports. `staff` can do everything, and `ADMIN_TOKEN` is staff.

| Route | Who | Body or query |
|-|-|-|
| `GET`, `POST /accounts` | staff | `name`, `role` |
| `POST`, `DELETE /accounts/:id/token` | staff | Replaces or revokes the token |
| `GET /beamlines`, `/fields` | anyone | |
| `POST /beamlines`, `/fields`; `PATCH …/:id` | staff | `name` |
| `GET /proposals`, `/proposals/:id` | team, directors | |
| `POST /proposals`; `PATCH …/:id` | staff | `code`, `title`, `team` (account ids) |
| `GET /experiments`, `/experiments/:id` | team, directors | `?proposal_id`, `?beamline_id` |
| `POST /experiments`; `PATCH`, `DELETE …/:id` | staff | `proposal_id`, `beamline_id`, `ended_on`, `shifts` |
| `GET /papers`, `/papers/:id` | anyone | `?doi`, `?experiment_id` |
| `GET /papers/:id/credits` | anyone | |
| `POST /papers` | team | `doi`, `title`, `field_id`, `published_on`, `citations`, `experiment_ids` |
| `PATCH`, `DELETE /papers/:id` | team | The same, without `experiment_ids` |
| `PUT`, `DELETE /papers/:id/experiments/:experiment_id` | team | Links or unlinks an experiment |
| `GET /reports/output` | directors | |
| `GET /reports/ranking` | directors | `?measure` (`weighted_credit` or `credit`), `?allowed_years` (3), `?from_year`, `?to_year` |
| `GET /reports/progress` | directors | `?beamline_id` |

A list returns `items`, up to 100, and a `next` to pass as `?after`. A failure is `{"error": …}`, with a `field` or a `code` where one helps. A write that's repeated with the same `idempotency-key` header gets its first reply, except that a token is always new.

In the reports, `credit` is papers or fractions of them. `weighted_credit` multiplies each by the paper's *impact*: its citations over the average for its field and year. In the progress table, `{"years": 2, "experiments": 40, "published": 25}` means that 25 of 40 experiments had a paper within two years of their end.

## What's proved
These hold of the calculations, for any records that they're given. Reading the records from the database and writing the replies are only tested.

- A paper's credits add up to exactly one, none is negative, and they go only to its own experiments. That the beamlines get equal parts is only tested.
- The output report's total credit is the number of papers. Its years add up to that, and so do its beamlines, and each beamline's years add up to its total.
- Credit is booked to the beamline and the year of one of the paper's experiments, and a year's line has just what was booked to that year.
- A paper's impact is its citations over the average of the papers of its field and year, to the nearest billionth.
- An experiment is recent until the anniversary on which its allowed time ends. Recording a recent experiment, linking it to a paper, or adding a paper that has only recent experiments changes no beamline's rank or score.
- A beamline's rank is one more than the number with a higher score. The scores themselves are tested against a plain model.
- A year's row in the progress table never has a step for years that haven't passed for all of its experiments, and its count never falls. Finding each experiment's first paper, and adding up the rows, are only tested.

**The database checks on every write** that a DOI is recorded once, that a paper has at least one experiment, and that it wasn't published before any of them ended.

**Only tested:** who may see and change what, that the spellings of a DOI are one paper, and writes that race or are retried. test/large.py, which needs `psql`, runs the built server on 100,000 experiments and 60,000 papers, where a report takes about a second.

## The code
In src/, `credit`, `impact`, `ledger`, `maturity`, `output`, `ranking` and `progress` are the calculations, on the plain values in `records`. `accounts`, `catalog`, `proposals`, `experiments`, `papers` and `reports` have the routes. `access` says who reaches which rows, and `database` has the tables.
