#!/usr/bin/env python3
"""Runs the built server on a large laboratory, and sends each route its largest request."""
import os
import subprocess
import time
from concurrent.futures import ThreadPoolExecutor
from decimal import Decimal

from built_server import Server

server = Server(prints_times=True)
call, ok = server.call, server.ok

BEAMLINES, FIELDS, EXPERIMENTS, PAPERS = 100, 50, 100_000, 60_000

# Thirty years of experiments, and papers that each use three. A field's experiments are spread over
# the beamlines, and some proposals have no field.
ROWS = f"""
insert into beamline (name) select 'ID' || n from generate_series(1, {BEAMLINES}) n;
insert into field (name, allowed_years)
  select 'Field ' || n, 1 + n % 8 from generate_series(1, {FIELDS}) n;
insert into proposal (code, title, field_id)
  select 'P-' || n, 'Ice', nullif(n % {FIELDS + 1}, 0) from generate_series(1, {EXPERIMENTS}) n;
insert into experiment (proposal_id, beamline_id, ended_on, shifts)
  select n, 1 + n % {BEAMLINES}, current_date - 11000 + n / 10, 1 + n % 23
  from generate_series(1, {EXPERIMENTS}) n;
insert into paper (doi, title, field_id, published_on, citations)
  select '10.5555/' || n, 'Ice', 1 + n % {FIELDS}, current_date - 10900 + n / 6 + n % 800, n % 97
  from generate_series(1, {PAPERS}) n;
insert into link (paper_id, experiment_id)
  select n, n * 5 / 3 + step from generate_series(1, {PAPERS}) n, generate_series(-1, 1) step
  where n * 5 / 3 + step between 1 and {EXPERIMENTS};
analyze
"""


def check_largest_requests():
    team = [ok("POST", "/accounts", {"name": "ann", "role": "scientist"})["id"]] * 500
    field = ok("POST", "/fields", {"name": "🔬" * 100, "allowed_years": 100})
    assert ok("PATCH", f"/fields/{field['id']}", {"name": field["name"]}) == field
    details = {"code": "🔬" * 100, "title": "🔬" * 500, "team": team, "field_id": field["id"]}
    proposal = ok("POST", "/proposals", details)
    assert ok("PATCH", f"/proposals/{proposal['id']}", details) == proposal
    paper = ok("POST", "/papers", {
        "doi": "10.5555/" + "x" * 292,
        "title": "🔬" * 500,
        "field_id": 1,
        "published_on": time.strftime("%Y-%m-%d", time.gmtime(time.time() - 86400)),
        "citations": 10_000_000,
        "experiment_ids": list(range(1, 501)),
    })
    path = f"/papers/{paper['id']}"
    assert sum(line["credit"] for line in ok("GET", path + "/credits")["credits"]) == 1
    assert call("PUT", path + "/experiments/501")[0] == 409
    ok("PATCH", path, {"title": "Ice"})
    ok("PATCH", "/experiments/1", {"shifts": 10_000})
    for listed in ["/papers", "/experiments", "/proposals", "/beamlines"]:
        assert len(ok("GET", listed)["items"]) == 100
    return paper


def check_reports():
    output = ok("GET", "/reports/output")
    assert output["papers"] == output["totals"]["credit"] == PAPERS + 1
    for lines in [output["years"], output["beamlines"]]:
        assert sum(line["totals"]["credit"] for line in lines) == PAPERS + 1
    assert abs(output["totals"]["weighted_credit"] - (PAPERS + 1)) < Decimal("0.001")

    cohorts = ok("GET", "/reports/progress")["cohorts"]
    assert sum(cohort["experiments"] for cohort in cohorts) == EXPERIMENTS
    cohorts = ok("GET", f"/reports/progress?field_id={FIELDS}")["cohorts"]
    assert sum(cohort["experiments"] for cohort in cohorts) == (EXPERIMENTS + 1) // (FIELDS + 1)

    paths = [
        f"/reports/ranking?measure={measure}&rank_by={rank_by}"
        for measure in ["weighted_credit", "credit"]
        for rank_by in ["per_shift", "relative"]
    ]
    rankings = [ok("GET", path) for path in paths]
    with ThreadPoolExecutor(8) as directors:
        rankings += directors.map(lambda path: ok("GET", path), paths * 2)
    for ranking in rankings:
        lines = ranking["beamlines"]
        assert len(lines) == BEAMLINES and lines[0]["rank"] == 1
        mature = sum(line["totals"]["experiments"] for line in lines)
        assert mature + ranking["recent_experiments"] == EXPERIMENTS
        credited = sum(line["totals"][ranking["measure"]] for line in lines)
        assert sum(line["expected"] for line in lines) == credited

    for path, ranking in zip(paths, rankings):
        check_minimums(path, ranking["beamlines"])


def check_minimums(path, lines):
    """One minimum leaves about half of the beamlines without a rank, and the largest leaves all."""
    for least in [sorted(line["totals"]["shifts"] for line in lines)[BEAMLINES // 2], 1_000_000]:
        kept = [line for line in lines if line["totals"]["shifts"] >= least]
        struck = sorted((line for line in lines if line not in kept), key=lambda line: line["id"])
        ranks = [line["rank"] for line in kept]
        due = [{**line, "rank": ranks.index(line["rank"]) + 1} for line in kept]
        due += [{**line, "rank": None} for line in struck]
        assert struck and ok("GET", f"{path}&min_shifts={least}")["beamlines"] == due


def check_largest_entries(paper):
    """Sixteen writers change the largest paper at once, which fills more than a page of entries."""
    path = f"/papers/{paper['id']}"
    assert len(ok("GET", "/papers?doi=10.5555/1./")["items"]) == 1
    ok("PATCH", path, {"title": paper["title"], "doi": paper["doi"][:-1] + "."})

    def write(n):
        ok("DELETE", f"{path}/experiments/{n}")
        ok("PATCH", path, {"citations": n})
        ok("PUT", f"{path}/experiments/{n}")

    with ThreadPoolExecutor(16) as writers:
        list(writers.map(write, range(1, 49)))
    last = ok("GET", path)
    ok("DELETE", path)

    query = f"/changes?paper_id={paper['id']}&account_id=1"
    first_page = ok("GET", query)
    entries = first_page["items"] + ok("GET", f"{query}&after={first_page['next']}")["items"]
    assert len(entries) == 3 + 3 * 48 + 1
    assert entries[0]["after"] == paper and entries[-1]["before"] == last
    assert [entry["before"] for entry in entries] + [None] == [None] + [e["after"] for e in entries]


with server:
    subprocess.run(["psql", os.environ["DATABASE_URL"], "-q", "-c", ROWS], check=True)
    largest_paper = check_largest_requests()
    check_reports()
    check_largest_entries(largest_paper)
