#!/usr/bin/env python3
"""Drives the built server through ceilings: on an earlier release's data, across a real kill, and on
the largest build while a worker reports."""
from client import MAX_CHECKPOINTS, Client, Server, beside_a_worker, joined, stream, unpack

HALF = MAX_CHECKPOINTS // 2


def set_a_ceiling_on_old_data():
    """The release before CEILING wrote this. On the build "mon", with the list a to e, seed 1 cost 100
    and reached everything, seed 2 cost 10 and reached a, b and c, seed 3 cost 20 and reached d and e,
    and seed 4 cost 5 and reached a. Then "tue" carried from it."""
    team = Client()
    assert team.ask("CEILING mon") == "OK ceiling=-"
    assert team.seed_numbers("SEEDS mon") == [1]
    assert team.ask("CEILING mon 50") == "OK ceiling=50"


def check_the_old_data():
    team = Client()
    assert team.ask("CEILING mon") == "OK ceiling=50"
    assert team.seed_numbers("SEEDS mon") == [2, 3]
    assert team.seed_numbers("DUE tue") == [1]


def check_the_largest():
    """Each checkpoint has a run whose seed and cost are its position, so half of them are over the
    ceiling. The slowest run reaches every checkpoint."""
    team = Client()
    list_id = team.add_list("large", [f"{i:0256}" for i in range(MAX_CHECKPOINTS)])
    requests = [f"RUN large {list_id} {i} {i} n={i:0510} {i}" for i in range(MAX_CHECKPOINTS)]
    assert stream(requests) == ["OK fresh"] * MAX_CHECKPOINTS
    slowest = f"RUN large {list_id} {10**15} {10**15} n={0:0510} {joined(range(MAX_CHECKPOINTS))}"
    assert team.ask(slowest) == "OK fresh"

    def choose():
        assert team.ask(f"CEILING large {HALF}") == f"OK ceiling={HALF}"
        return team.seed_numbers("SEEDS large")

    assert beside_a_worker(choose) == list(range(MAX_CHECKPOINTS))
    assert team.ask("CARRY busy large") == f"OK carried={MAX_CHECKPOINTS}"
    assert team.ask("CEILING large -") == "OK ceiling=-"
    assert team.seed_numbers("SEEDS large") == [10**15]


unpack("before_ceiling.tar.gz")
with Server() as server:
    set_a_ceiling_on_old_data()
    server.kill_and_restart()
    check_the_old_data()
    check_the_largest()
