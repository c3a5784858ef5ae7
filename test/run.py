#!/usr/bin/env python3
"""Drives the built server, for what a simulation can't show: real sockets, a real kill, an
earlier release's data, and the largest requests."""
import os
import random
import subprocess

from client import COMMAND, MAX_CHECKPOINTS, Client, Server, joined, stream, unpack


def report_a_night():
    """Reports each run twice, on two lists in opposite orders. Returns what each seed reached."""
    rng = random.Random(1)
    names = [f"c{i}" for i in range(5_000)]
    forward = Client().add_list("night", names)
    backward = Client().add_list("night", names[::-1])
    runs, requests = [], []
    for seed in range(2_000):
        reached = [i for i in range(len(names)) if rng.random() < 20 / (i + 1) ** 1.3]
        runs.append({names[i] for i in reached})
        mirrored = [len(names) - 1 - i for i in reached]
        requests.append(f"RUN night {forward} {seed} 3 a=1,b=2 {joined(reached)}")
        requests.append(f"RUN night {backward} {seed} 3 b=2,a=1 {joined(mirrored)}")

    assert sorted(stream(requests)) == ["OK fresh"] * len(runs) + ["OK repeat"] * len(runs)
    return runs


def check_the_night(runs):
    team = Client()
    seen = set().union(*runs)
    once = sum(sum(name in run for run in runs) == 1 for name in seen)
    estimate = team.estimate("night")
    assert [int(estimate[key]) for key in ("runs", "reached", "once")] == [len(runs), len(seen), once]

    seeds = team.listing("SEEDS night")
    kept = [runs[int(line["seed"])] for line in seeds]
    assert set().union(*kept) == seen
    for line, run in zip(seeds, kept):
        assert [other for other in kept if line["only"] in other] == [run]
        assert line["varies"] == "false"


def check_the_largest():
    """Every checkpoint has a run and settings of its own, and every name is as long as it may be."""
    team = Client()
    list_id = team.add_list("large", [f"{i:0256}" for i in range(MAX_CHECKPOINTS)])
    assert team.ask("LIST large 1\nanother").startswith("ERR too_many_checkpoints")

    requests = [f"RUN large {list_id} {i} {10**15} n={i:0510} {i}" for i in range(MAX_CHECKPOINTS)]
    assert stream(requests) == ["OK fresh"] * MAX_CHECKPOINTS
    for query in ("SEEDS", "SETTINGS", "RARE"):
        assert len(team.listing(f"{query} large")) == MAX_CHECKPOINTS
    assert int(team.estimate("large")["cost"]) == MAX_CHECKPOINTS * 10**15

    everything = joined(range(MAX_CHECKPOINTS))
    assert team.ask(f"RUN large {list_id} 7 1 - {everything}").startswith("ERR too_many_settings")
    longest = f"RUN large {list_id} 7 1 n={0:0510} {everything}".ljust(1 << 20)
    assert team.ask(longest) == "OK fresh"
    assert team.seed_numbers("SEEDS large") == [7]

    # The run that was kept misses everything, and so do 10,000 of those that could take over. If each
    # of these repeats went through the build's runs, the workers would time out.
    repeats = [f"RUN large {list_id} {i} 1 n={i:0510}" for i in range(10_000)]
    assert stream([f"RUN large {list_id} 7 1 n={0:0510}", *repeats]) == ["OK repeat"] * 10_001
    first, *steady = team.listing("SEEDS large")
    assert (first["seed"], first["varies"]) == ("7", "true") and int(first["only"]) < 10_000
    assert sorted(int(line["seed"]) for line in steady) == list(range(10_000, MAX_CHECKPOINTS))

    assert team.ask("DROP large") == "OK"
    assert team.ask(longest + " ").startswith("ERR too_long")


def check_empty_tokens():
    """A secret that went missing has to stop the server, and not leave it open."""
    ended = subprocess.run([*COMMAND, "--require-token"], env={**os.environ, "TOKENS": ""}, timeout=30)
    assert ended.returncode == 2


def unpack_old_data():
    """The release before Run.steady wrote this. On the build "old", with the list a, b, c, d, seed 1
    reached a and b, seed 2 reached a and c, and seed 3 did first one and then the other."""
    unpack("before_steady.tar.gz")


def check_the_old_data():
    team = Client()

    def seeds():
        return sorted((line["seed"], line["varies"], line["only"]) for line in team.listing("SEEDS old"))

    assert seeds() == [("1", "false", "b"), ("2", "false", "c")]

    # Seed 3 is sure of nothing, though all of its reports reach a. So a narrower run takes that over.
    list_id = team.add_list("old", ["a", "b", "c", "d"])
    for seed, positions in [(3, "0 1 2"), (1, ""), (2, ""), (4, "0")]:
        assert team.ask(f"RUN old {list_id} {seed} 1 - {positions}").startswith("OK ")
    assert seeds() == [("3", "true", "b"), ("4", "false", "a")]


check_empty_tokens()
unpack_old_data()
with Server() as server:
    check_the_old_data()
    night = report_a_night()
    server.kill_and_restart()
    check_the_largest()
    check_the_night(night)
    server.shut_down()
