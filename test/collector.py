# Starts the built server and talks to it, for the scripts beside this file.
import contextlib
import os
import socket
import subprocess

PORT = int(os.environ["PORT"])
COMMAND = [os.environ["PROGRAM"], "--listen", f"127.0.0.1:{PORT}"]


@contextlib.contextmanager
def running(*flags, **environment):
    command = [*COMMAND, *flags]
    with subprocess.Popen(command, stdout=subprocess.PIPE, env=os.environ | environment) as server:
        try:
            assert server.stdout.readline().startswith(b"listening on")
            yield
        finally:
            server.terminate()

    assert server.returncode == 0


class Client:
    def __init__(self):
        self.socket = socket.create_connection(("127.0.0.1", PORT), timeout=60)
        self.replies = self.socket.makefile("r")

    def send(self, *lines):
        self.socket.sendall("".join(line + "\n" for line in lines).encode())
        return self.replies.readline().split()

    def batch(self, release, stacks, period=10, window=1000, count=1, requests=None):
        lines = [f"{count} " + " ".join(map(str, stack)) for stack in stacks]
        ending = "" if requests is None else f" {requests}"
        return self.send(f"BATCH {release} {period} {window} {len(lines)}{ending}", *lines)

    def rows(self, query):
        reply = self.send(query)
        assert reply[0] == "OK", reply
        return [self.replies.readline().split() for _ in range(int(reply[1]))]

    def close(self):
        self.replies.close()
        self.socket.close()


# A client that has named this many functions, each by its number padded to `size`.
def connect(count, size):
    client = Client()
    for start in range(0, count, 100_000):
        names = [f"{i:0{size}}" for i in range(start, min(start + 100_000, count))]
        assert client.send(f"NAMES {len(names)}", *names) == ["OK", str(start + len(names))]
    return client


def table(sender, count, size):
    return [f"NAMES {count}", *(f"{sender}-{i}".rjust(size, "x") for i in range(count))]


# Writes the whole request before it reads. A sender that doesn't fit is told so, and closed.
def is_accepted(client, request):
    reply = client.send(*request)
    if reply[:1] == ["OK"]:
        assert reply == ["OK", str(len(request) - 1)]
        return True

    assert reply[:2] == ["ERR", "out_of_memory"], reply
    assert client.replies.readline() == ""
    return False


def store_long_names(period=10):
    client = Client()
    assert is_accepted(client, table("long", 1_000, 4_096))
    stacks = [[i] for i in range(1_000)]
    assert client.batch("long", stacks, period) == ["OK", str(1_000 * period), "1000"]
    client.close()


def is_taken(reply):
    assert reply[:1] == ["OK"] or reply[:2] == ["ERR", "out_of_memory"], reply
    return reply[0] == "OK"


# Sends ever smaller batches to new releases, until the smallest is refused. It uses 8,000 names.
def fill_with_releases(client):
    taken = 0
    for count in [8_000, 1_000, 100]:
        lines = "\n".join(f"1 {i} {i}" for i in range(count))
        while is_taken(client.send(f"BATCH fill{taken} 1 1000 {count} 1", lines)):
            taken += 1
