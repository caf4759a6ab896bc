#!/usr/bin/env python3
"""Pages through /changes while teams write papers, on two copies of the built server."""
import time
from concurrent.futures import ThreadPoolExecutor
from datetime import date, timedelta
from itertools import cycle

from built_server import Server

server = Server(copies=2)
ok = server.ok


class Team:
    def __init__(self, name, experiments):
        self.name = name
        account = ok("POST", "/accounts", {"name": name, "role": "scientist"})["id"]
        self.token = ok("POST", f"/accounts/{account}/token")["token"]
        proposal = ok("POST", "/proposals", {"code": name, "title": "Ice", "team": [account]})
        visit = {"proposal_id": proposal["id"], "beamline_id": 1, "shifts": 1}
        days = [str(date(2020, 1, 1) + timedelta(n)) for n in range(experiments)]
        self.used = [ok("POST", "/experiments", {**visit, "ended_on": day})["id"] for day in days]

    def record(self, n):
        paper = {
            "doi": f"10.5555/{self.name}-{n}",
            "title": "Ice",
            "field_id": 1,
            "published_on": "2022-03-01",
            "experiment_ids": self.used,
        }
        return ok("POST", "/papers", paper, self.token)["id"]

    def cite(self, paper, citations):
        ok("PATCH", f"/papers/{paper}", {"citations": citations}, self.token)


class Reader:
    """Follows `next`. The page that had none is read again, and replaces its earlier copy."""

    def __init__(self, limit):
        self.limit, self.next, self.earlier = limit, "", []

    def follow(self):
        while "next" in (page := ok("GET", f"/changes?limit={self.limit}&after={self.next}")):
            self.next = page["next"]
            self.earlier += page["items"]
        return self.earlier + page["items"]

    def check_holds(self, count):
        held = self.follow()
        assert len(held) == count, f"the reader holds {len(held)} of {count} entries"
        assert held == Reader(100).follow()


def check_slow_writes(reader, pool):
    """Ann's papers take a while to commit, and Bob's corrections are sent in that time."""
    ann, bob = Team("ann", 500), Team("bob", 1)
    his = bob.record(0)
    for n in range(50):
        hers = pool.submit(ann.record, n)
        time.sleep((2 + n % 19) / 1000)
        bob.cite(his, 2 * n + 1)
        bob.cite(his, 2 * n + 2)
        reader.follow()
        hers.result()
    reader.check_holds(151)


def check_many_teams(reader, pool):
    """Sixteen teams write their own papers at once, and none is refused."""
    def write(team):
        paper = team.record(0)
        for citations in range(1, 20):
            team.cite(paper, citations)

    teams = [Team(f"team{n}", 3) for n in range(16)]
    writes = [pool.submit(write, team) for team in teams]
    while not all(sent.done() for sent in writes):
        reader.follow()
    for sent in writes:
        sent.result()
    reader.check_holds(151 + 16 * 20)


with server:
    ok("POST", "/beamlines", {"name": "A"})
    ok("POST", "/fields", {"name": "Biology"})
    with ThreadPoolExecutor(16) as writers:
        staff = Reader(1)
        check_slow_writes(staff, writers)
        check_many_teams(staff, writers)
