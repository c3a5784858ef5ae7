#!/usr/bin/env python3
"""Checks that the built server's SEEDS is short, on a program that has many features, and what it
says when memory runs out. The last checkpoint of each feature is its error path."""
import random

from client import MAX_CHECKPOINTS, Client, Server, joined, stream, unpack

FEATURES = [range(start, start + 200) for start in range(0, 20_000, 200)]
ERROR_PATHS = [feature[-1] for feature in FEATURES]
USUAL_PATHS = [position for feature in FEATURES for position in feature[:-1]]


class Build:
    def __init__(self, name):
        self.name, self.team = name, Client()
        self.list_id = self.team.add_list(name, [f"c{i}" for i in range(20_000)])

    def request(self, seed, positions, cost=10, settings="-"):
        return f"RUN {self.name} {self.list_id} {seed} {cost} {settings} {joined(positions)}"

    def report(self, runs):
        for run in runs:
            assert self.team.ask(self.request(*run)).startswith("OK ")


def kept_seeds(build):
    return Client().seed_numbers(f"SEEDS {build}")


FOCUSED_RUNS = list(enumerate(FEATURES, 1))
BEST_RUNS = [(101, USUAL_PATHS), (102, ERROR_PATHS)]


def check_the_old_data():
    """The release that kept a shortlist wrote this. The build "old" has 20 features of 40, with a seed
    for each and then seeds 101 and 102. Its SEEDS was 1 to 20, and "next" carried those."""
    assert kept_seeds("old") == [101, 102]
    assert Client().seed_numbers("DUE next") == list(range(1, 21))


def check_two_runs_that_come_last():
    Build("mon").report(FOCUSED_RUNS + BEST_RUNS)
    assert kept_seeds("mon") == [101, 102]


def check_them_after_a_restart():
    assert kept_seeds("mon") == [101, 102]
    assert Build("tue").team.ask("CARRY tue mon") == "OK carried=2"


def check_a_flaky_rerun():
    build = Build("flaky")
    build.report(BEST_RUNS + FOCUSED_RUNS)
    assert kept_seeds("flaky") == [101, 102]
    build.report([(101, USUAL_PATHS[1:])])
    assert kept_seeds("flaky") == [101, 102, 1]


def check_a_ceiling():
    build = Build("capped")
    build.report(BEST_RUNS + FOCUSED_RUNS + [(103, range(20_000), 99)])
    for ceiling, expected in [("50", [101, 102]), ("-", [103])]:
        assert build.team.ask(f"CEILING capped {ceiling}") == f"OK ceiling={ceiling}"
        assert kept_seeds("capped") == expected


def size_of_plain_choice(runs):
    runs, size = [set(run) for run in runs], 0
    while best := max(runs, key=len):
        runs, size = [run - best for run in runs], size + 1
    return size


def check_a_drawn_night(night):
    rng, build = random.Random(night), Build(f"night{night}")
    aims = [("mode=focus", rng.choice(FEATURES)) for _ in range(1_800)]
    aims += [("mode=broad", USUAL_PATHS), ("mode=faults", ERROR_PATHS)] * 100
    rng.shuffle(aims)
    settings = {rng.getrandbits(64): mode for mode, _ in aims}
    runs = {seed: [p for p in aim if rng.random() < 0.97] for seed, (_, aim) in zip(settings, aims)}
    requests = [build.request(seed, run, settings=settings[seed]) for seed, run in runs.items()]
    assert stream(requests) == ["OK fresh"] * len(runs)
    kept = kept_seeds(build.name)
    assert len(kept) <= 3 * size_of_plain_choice(runs.values())

    first = kept[0]
    missed = runs[first].pop(0)
    assert any(missed in run for run in runs.values())  # So the first no longer counts for it.
    build.report([(first, runs[first], 10, settings[first])])
    assert len(kept_seeds(build.name)) <= 3 * size_of_plain_choice(runs.values())


def report_more_than_fits():
    """Every run is needed, and takes 12 KB to hold."""
    list_id = Client().add_list("wide", [f"c{i}" for i in range(MAX_CHECKPOINTS)])
    shared = joined(range(MAX_CHECKPOINTS - 3_200, MAX_CHECKPOINTS))
    requests = [f"RUN wide {list_id} {i} 1 - {i} {shared}" for i in range(8_000)]
    assert stream(requests) == ["OK fresh"] * len(requests)


def check_with_little_memory():
    team = Client()
    for request in ("SEEDS wide", "CARRY flaky wide"):
        assert team.ask(request).startswith("ERR full ")
    assert team.ask("DUE flaky").startswith("ERR not_carried")
    assert kept_seeds("mon") == [101, 102]


unpack("before_plain_choice.tar.gz")
with Server() as server:
    check_two_runs_that_come_last()
    server.kill_and_restart()
    check_them_after_a_restart()
    check_the_old_data()
    check_a_flaky_rerun()
    check_a_ceiling()
    for night in range(6):
        check_a_drawn_night(night)

    report_more_than_fits()
    server.kill_and_restart(memory="120M")
    check_with_little_memory()
