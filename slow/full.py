#!/usr/bin/env python3
"""Fills a server that has 2 GB, and then makes room. It takes about a minute. Run it as README.md
says."""
import itertools
import os
import sys
import time

sys.path.append(os.path.join(os.path.dirname(os.path.abspath(__file__)), "..", "test"))
from client import MAX_CHECKPOINTS, Client, Server, joined, stream

NAMES = "\n".join(f"c{i}" for i in range(MAX_CHECKPOINTS))


def answers(team, build):
    return team.listing("BUILDS"), team.ask(f"ESTIMATE {build}")


def report_wide_runs(team):
    """One of them will do for SEEDS, and a full server has no room to hold them all."""
    list_id = team.add_list("wide", NAMES.split())
    positions = joined(range(MAX_CHECKPOINTS - 3_200, MAX_CHECKPOINTS))
    requests = [f"RUN wide {list_id} {seed} 1 - {positions}" for seed in range(8_000)]
    assert stream(requests) == ["OK fresh"] * len(requests)


def fill(team):
    """Returns the first request that's refused."""
    for number in itertools.count():
        build, reply = f"b{number}", None
        for step in ("list", "run"):
            if step == "list":
                request = f"LIST {build} {MAX_CHECKPOINTS}\n{NAMES}"
            else:
                request = f"RUN {build} {reply.removeprefix('OK ')} 1 10 - {joined(range(80_000))}"
            before = answers(team, build)
            reply = team.ask(request)
            if not reply.startswith("OK"):
                print(f"full after {number} builds", flush=True)
                assert reply.startswith("ERR full ") and "drop old builds" in reply, reply
                assert answers(team, build) == before
                return request


with Server(memory="2G"):
    team = Client()
    report_wide_runs(team)
    refused = fill(team)
    assert team.estimate("b0")["reached"] == "80000"
    assert len(team.listing("SEEDS wide")) == 1

    for number in range(20):
        assert team.ask(f"DROP b{number}") == "OK"
    dropped = time.monotonic()
    while (reply := team.ask(refused)).startswith("ERR full "):
        assert time.monotonic() - dropped < 60
        time.sleep(1)
    assert reply.startswith("OK")
    print(f"accepted {time.monotonic() - dropped:.0f} s after the drops")
