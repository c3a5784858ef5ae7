#!/usr/bin/env python3
"""Times SEEDS on large builds, idle and beside workers, and checks that it holds nothing else up. It
takes about ten minutes. Run it as README.md says."""
import math
import os
import random
import sys
import time
from concurrent.futures import ProcessPoolExecutor, ThreadPoolExecutor

sys.path.append(os.path.join(os.path.dirname(os.path.abspath(__file__)), "..", "test"))
from client import MAX_CHECKPOINTS, Client, joined, start_server

NAMES = [f"c{i}" for i in range(MAX_CHECKPOINTS)]
CORE = 14_000
CORE_POSITIONS = joined(range(CORE))


def long_tail(rng, _seed):
    """Skips ahead at the current chance, and then allows for the chance having fallen."""

    def chance(position):
        return min(1, 0.9 * (15_000 / (position + 1)) ** 6)

    reached, position = [], CORE
    while position < MAX_CHECKPOINTS:
        before = chance(position)
        if before < 1:
            position += int(math.log(1 - rng.random()) / math.log(1 - before))
        if position < MAX_CHECKPOINTS and rng.random() * before < chance(position):
            reached.append(position)
        position += 1
    return f"{CORE_POSITIONS} {joined(reached)}"


def draw(shape, seed):
    rng = random.Random(seed)
    return rng.randint(100, 9_000), shape(rng, seed)


def report_share(shape, list_id, seeds):
    worker = Client()
    for seed in seeds:
        cost, positions = draw(shape, seed)
        assert worker.ask(f"RUN {shape.__name__} {list_id} {seed} {cost} - {positions}") == "OK fresh"


def make_build(shape, runs):
    """The build is named for its shape. Its first seed is flaky, and it has a ceiling."""
    team, build = Client(), shape.__name__
    list_id = team.add_list(build, NAMES)
    with ProcessPoolExecutor(20) as pool:
        shares = [pool.submit(report_share, shape, list_id, range(i, runs, 20)) for i in range(20)]
        for share in shares:
            share.result()

    first = int(team.listing(f"SEEDS {build}")[0]["seed"])
    all_but_one = draw(shape, first)[1].split(" ", 1)[1]
    assert team.ask(f"RUN {build} {list_id} {first} 1 - {all_but_one}") == "OK repeat"
    assert team.ask(f"CEILING {build} 4000") == "OK ceiling=4000"


def timed(work):
    began = time.monotonic()
    return work(), time.monotonic() - began


def seeds_of(build):
    team = Client()
    team.socket.settimeout(None)
    return team.listing(f"SEEDS {build}")


def check_other_queries(build):
    team = Client()
    for name in ("sun", "tue"):
        list_id = team.add_list(name, NAMES)
        for seed in range(3):
            assert team.ask(f"RUN {name} {list_id} {seed} 1 - {seed}") == "OK fresh"
    assert team.ask("CARRY tue sun") == "OK carried=3"

    def ask_the_rest():
        time.sleep(0.5)
        on_tue = [f"{query} tue" for query in ("ESTIMATE", "SETTINGS", "RARE", "DUE", "MISSING")]
        for query in ["BUILDS", f"CEILING {build}", f"ESTIMATE {build}", *on_tue]:
            reply, wait = timed(lambda: Client().ask(query))
            assert reply.startswith("OK") and wait < 2, (query, reply, wait)

    with ThreadPoolExecutor(2) as pool:
        waiting = [pool.submit(seeds_of, build) for _ in range(2)]
        ask_the_rest()
        for _ in range(6):
            with Client().socket as gone:
                gone.sendall(f"SEEDS {build}\n".encode())
                gone.shutdown(2)
        ask_the_rest()
        assert waiting[0].result() == waiting[1].result()

    seeds_of(build)  # This waits in line behind those that hung up.


server = start_server()
try:
    make_build(long_tail, 30_000)
    check_other_queries("long_tail")
finally:
    server.kill()
