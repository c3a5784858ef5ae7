"""What the scripts share. The test runner sets PROGRAM and PORT, and starts each in an empty folder."""
import os
import socket
import subprocess
import time
from concurrent.futures import ThreadPoolExecutor

PORT = int(os.environ["PORT"])
COMMAND = [os.environ["PROGRAM"], "--listen", f"127.0.0.1:{PORT}"]
MAX_CHECKPOINTS = 100_000


class Server:
    """The built server, which runs until its `with` block ends. `memory` is its STET_MEMORY."""

    def __init__(self, memory=None):
        self.start(memory)

    def __enter__(self):
        return self

    def __exit__(self, *_):
        self.kill()

    def start(self, memory=None):
        limit = {"STET_MEMORY": memory} if memory else {}
        self.process = subprocess.Popen(COMMAND, stdout=subprocess.PIPE, env={**os.environ, **limit})
        assert self.process.stdout.readline().startswith(b"listening on")

    def kill(self):
        self.process.kill()
        self.process.wait()

    def kill_and_restart(self, memory=None):
        self.kill()
        self.start(memory)

    def shut_down(self):
        self.process.terminate()
        assert self.process.wait(30) == 0


class Client:
    def __init__(self, timeout=120):
        self.socket = socket.create_connection(("127.0.0.1", PORT), timeout=timeout)
        self.replies = self.socket.makefile("r", encoding="utf-8")

    def ask(self, request):
        self.socket.sendall(f"{request}\n".encode())
        return self.replies.readline().rstrip("\n")

    def listing(self, request):
        count = int(self.ask(request).removeprefix("OK "))
        return [fields(self.replies.readline()) for _ in range(count)]

    def seed_numbers(self, request):
        """The seed on each line of a listing, such as SEEDS or DUE."""
        return [int(line["seed"]) for line in self.listing(request)]

    def estimate(self, build):
        return fields(self.ask(f"ESTIMATE {build}").removeprefix("OK "))

    def add_list(self, build, names):
        status, list_id = self.ask("\n".join([f"LIST {build} {len(names)}", *names])).split()
        assert status == "OK"
        return list_id


def fields(line):
    return dict(word.split("=", 1) for word in line.split())


def joined(positions):
    return " ".join(map(str, positions))


def stream(requests, workers=50):
    """Each worker sends its whole share, closes its sending side, and then reads the replies."""

    def send_share(worker):
        client = Client()
        client.socket.sendall("".join(f"{line}\n" for line in requests[worker::workers]).encode())
        client.socket.shutdown(socket.SHUT_WR)
        return client.replies.read().splitlines()

    with ThreadPoolExecutor(workers) as pool:
        return [reply for share in pool.map(send_share, range(workers)) for reply in share]


def beside_a_worker(work):
    """Returns what `work` does. Meanwhile a worker reports on the build "busy", and mustn't be held up."""
    worker = Client()
    list_id = worker.add_list("busy", ["a"])
    with ThreadPoolExecutor(1) as pool:
        began, seed, longest_wait = time.monotonic(), 0, 0
        pending = pool.submit(work)
        while not pending.done():
            sent = time.monotonic()
            assert worker.ask(f"RUN busy {list_id} {seed} 1 own=1 0") == "OK fresh"
            seed, longest_wait = seed + 1, max(longest_wait, time.monotonic() - sent)

    assert longest_wait < (time.monotonic() - began) / 2
    return pending.result()


def unpack(archive):
    subprocess.run(["tar", "xzf", os.path.join(os.path.dirname(__file__), archive)], check=True)
