#!/usr/bin/env python3
"""Drives the built server through carries: from an earlier release's data, while a worker reports,
and of the largest build."""
from client import MAX_CHECKPOINTS, Client, Server, beside_a_worker, stream, unpack


def check_a_carry_from_old_data():
    """The release before CARRY wrote this. On the build "mon", with the list a to f, seed 1 reached a,
    b and c and then just a and c, seed 2 reached a and d, and seed 3 reached a."""
    team = Client()
    assert [team.estimate("mon")[key] for key in ("reached", "runs", "once")] == ["4", "3", "3"]
    assert team.ask("DUE mon").startswith("ERR not_carried")
    list_id = team.add_list("wed", ["a", "b", "d", "e", "f"])
    assert team.ask("CARRY wed mon") == "OK carried=2"
    assert team.ask(f"RUN wed {list_id} 1 1 -") == "OK carried"
    missing = [(line["checkpoint"], line["state"]) for line in team.listing("MISSING wed")]
    assert missing == [("a", "lost"), ("b", "flaky"), ("d", "due"), ("c", "gone")]


def check_reports_during_a_carry():
    """Every run but the flaky one is kept, so choosing the seeds is most of the carry's work."""
    worker = Client()
    list_id = worker.add_list("flaky", [f"c{i}" for i in range(MAX_CHECKPOINTS)])
    requests = [f"RUN flaky {list_id} {i} 1 - {MAX_CHECKPOINTS - 1 - i}" for i in range(10_000)]
    assert stream(requests) == ["OK fresh"] * len(requests)
    assert worker.ask(f"RUN flaky {list_id} 0 1 -") == "OK repeat"

    assert beside_a_worker(lambda: Client().ask("CARRY busy flaky")) == f"OK carried={len(requests)}"


def name_of(i):
    return f"{i:0256}"


def largest_run(i):
    return {"seed": str(2**64 - 1 - i), "settings": f"n={i:0510}"}


def report(build, list_id, i, position):
    return "RUN {} {} {seed} {} {settings} {}".format(build, list_id, 10**15, position, **largest_run(i))


def carry_the_largest():
    """Every checkpoint has a run and settings of its own, and everything is as long as it may be. The
    next build lists every other name. Returns that list's id."""
    team = Client()
    list_id = team.add_list("large", [name_of(i) for i in range(MAX_CHECKPOINTS)])
    requests = [report("large", list_id, i, i) for i in range(MAX_CHECKPOINTS)]
    assert stream(requests) == ["OK fresh"] * MAX_CHECKPOINTS

    list_id = team.add_list("next", [name_of(i) for i in range(0, MAX_CHECKPOINTS, 2)])
    assert team.ask("CARRY next large") == f"OK carried={MAX_CHECKPOINTS}"
    return list_id


def check_the_largest(list_id):
    """The first 4,000 runs are rerun, and a quarter of them reach their checkpoints again."""
    team = Client()
    reruns = [report("next", list_id, i, "" if i % 4 else i // 2) for i in range(4_000)]
    assert stream(reruns) == ["OK carried"] * len(reruns)
    estimate = team.estimate("next")
    assert (estimate["reached"], estimate["runs"]) == ("1000", "0")

    due = sorted(team.listing("DUE next"), key=lambda line: line["settings"])
    assert due == [{**largest_run(i), "cost": str(10**15)} for i in range(4_000, MAX_CHECKPOINTS)]
    states = [
        ("lost", range(2, 4_000, 4)),
        ("due", range(4_000, MAX_CHECKPOINTS, 2)),
        ("gone", range(1, MAX_CHECKPOINTS, 2)),
    ]
    assert team.listing("MISSING next") == [
        {"state": state, **largest_run(i), "checkpoint": name_of(i)}
        for state, numbers in states
        for i in numbers
    ]


unpack("before_carry.tar.gz")
with Server() as server:
    check_a_carry_from_old_data()
    check_reports_during_a_carry()
    next_list = carry_the_largest()
    server.kill_and_restart()
    check_the_largest(next_list)
