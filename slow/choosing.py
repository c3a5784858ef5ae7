#!/usr/bin/env python3
"""Times SEEDS on large builds, idle and beside workers, and checks that it holds nothing else up. It
takes about ten minutes. Run it as README.md says."""
import math
import os
import random
import sys
import threading
import time
from concurrent.futures import ProcessPoolExecutor, ThreadPoolExecutor

sys.path.append(os.path.join(os.path.dirname(os.path.abspath(__file__)), "..", "test"))
from client import MAX_CHECKPOINTS, Client, Server, joined

NAMES = [f"c{i}" for i in range(MAX_CHECKPOINTS)]
CORE = 14_000
CORE_POSITIONS = joined(range(CORE))


def long_tail(rng, _seed):
    """Skips ahead at the current chance, and then allows for the chance having fallen."""

    def chance(position):
        return min(1, 0.9 * (15_000 / (position + 1)) ** 6)

    reached, position = [], CORE
    while position < MAX_CHECKPOINTS:
        before = chance(position)
        if before < 1:
            position += int(math.log(1 - rng.random()) / math.log(1 - before))
        if position < MAX_CHECKPOINTS and rng.random() * before < chance(position):
            reached.append(position)
        position += 1
    return f"{CORE_POSITIONS} {joined(reached)}"


def overlapping(rng, seed):
    return joined([*rng.sample(range(50_000), 1_500), 50_000 + seed])


def narrow(rng, _seed):
    return joined(rng.sample(range(MAX_CHECKPOINTS), 200))


def draw(shape, seed):
    rng = random.Random(seed)
    return rng.randint(100, 9_000), shape(rng, seed)


def report_share(shape, list_id, seeds):
    worker = Client()
    for seed in seeds:
        cost, positions = draw(shape, seed)
        assert worker.ask(f"RUN {shape.__name__} {list_id} {seed} {cost} - {positions}") == "OK fresh"


def make_build(shape, runs):
    """The build is named for its shape. Its first seed is flaky, and it has a ceiling."""
    team, build = Client(), shape.__name__
    list_id = team.add_list(build, NAMES)
    with ProcessPoolExecutor(20) as pool:
        shares = [pool.submit(report_share, shape, list_id, range(i, runs, 20)) for i in range(20)]
        for share in shares:
            share.result()

    first = team.seed_numbers(f"SEEDS {build}")[0]
    all_but_one = draw(shape, first)[1].split(" ", 1)[1]
    assert team.ask(f"RUN {build} {list_id} {first} 1 - {all_but_one}") == "OK repeat"
    assert team.ask(f"CEILING {build} 4000") == "OK ceiling=4000"


def timed(work):
    began = time.monotonic()
    return work(), time.monotonic() - began


def wait_for_seeds(build):
    """Returns the lines of SEEDS, however long that takes."""
    return Client(timeout=None).listing(f"SEEDS {build}")


def beside_workers(work, size, with_lists=False):
    """Returns what `work` does. Meanwhile 50 workers report runs of that size, flat out."""
    list_id, done = Client().add_list("busy", NAMES), threading.Event()
    runs = [joined(random.sample(range(MAX_CHECKPOINTS), size)) for _ in range(200)]

    def report():
        worker, longest_wait = Client(), 0
        while not done.is_set():
            request = f"RUN busy {list_id} {random.getrandbits(64)} 1 - {random.choice(runs)}"
            reply, wait = timed(lambda: worker.ask(request))
            assert reply == "OK fresh"
            longest_wait = max(longest_wait, wait)
        return longest_wait

    def send_lists():
        worker = Client()
        worker.add_list("listed", [f"{i:0200}" for i in range(99_000)])
        while not done.wait(1):
            worker.add_list("listed", [f"n{random.getrandbits(64)}"])
        return 0

    with ThreadPoolExecutor(51) as pool:
        others = [pool.submit(task) for task in [report] * 50 + [send_lists] * with_lists]
        try:
            result = work()
        finally:
            done.set()
    assert max(task.result() for task in others) < 1
    return result


def check_the_slowdown(build, size):
    """Returns the list, and how long it takes on an idle server."""
    expected, idle = timed(lambda: wait_for_seeds(build))
    kept, busy = beside_workers(lambda: timed(lambda: wait_for_seeds(build)), size)
    print(f"{build}: {len(expected)} seeds in {idle:.1f} s, and {busy:.1f} s beside workers", flush=True)
    assert kept == expected and busy < 3 * idle
    return expected, idle


def check_just_after_a_restart(build, expected):
    """The store compacts its files a minute after it starts, so this goes on until well after that."""
    began = time.monotonic()
    while time.monotonic() - began < 100:
        kept, took = timed(lambda: wait_for_seeds(build))
        print(f"{build}: {took:.1f} s after a restart, beside workers and lists", flush=True)
        assert kept == expected


def check_other_queries(build):
    team = Client()
    for name in ("sun", "tue"):
        list_id = team.add_list(name, NAMES)
        for seed in range(3):
            assert team.ask(f"RUN {name} {list_id} {seed} 1 - {seed}") == "OK fresh"
    assert team.ask("CARRY tue sun") == "OK carried=3"

    def ask_the_rest():
        time.sleep(0.5)
        on_tue = [f"{query} tue" for query in ("ESTIMATE", "SETTINGS", "RARE", "DUE", "MISSING")]
        for query in ["BUILDS", f"CEILING {build}", f"ESTIMATE {build}", *on_tue]:
            reply, wait = timed(lambda: Client().ask(query))
            assert reply.startswith("OK") and wait < 2, (query, reply, wait)

    with ThreadPoolExecutor(2) as pool:
        waiting = [pool.submit(wait_for_seeds, build) for _ in range(2)]
        ask_the_rest()
        for _ in range(6):
            with Client().socket as gone:
                gone.sendall(f"SEEDS {build}\n".encode())
                gone.shutdown(2)
        ask_the_rest()
        assert waiting[0].result() == waiting[1].result()

    wait_for_seeds(build)  # This waits in line behind those that hung up.


with Server() as server:
    make_build(long_tail, 30_000)
    seeds, _ = check_the_slowdown("long_tail", 2_000)
    server.shut_down()
    server.start()
    beside_workers(lambda: check_just_after_a_restart("long_tail", seeds), 500, with_lists=True)
    check_other_queries("long_tail")

    make_build(overlapping, 50_000)
    check_the_slowdown("overlapping", 1_500)

    make_build(narrow, 100_000)
    _, idle = check_the_slowdown("narrow", 200)
    assert idle < 6
