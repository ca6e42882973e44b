# Starts the built server and talks to it, for the scripts beside this file.
import contextlib
import itertools
import os
import socket
import subprocess

PORT = int(os.environ["PORT"])
COMMAND = [os.environ["PROGRAM"], "--listen", f"127.0.0.1:{PORT}"]


@contextlib.contextmanager
def running(*flags, **environment):
    command = [*COMMAND, *flags]
    with subprocess.Popen(command, stdout=subprocess.PIPE, env=os.environ | environment) as server:
        try:
            assert server.stdout.readline().startswith(b"listening on")
            yield
        finally:
            server.terminate()

    assert server.returncode == 0


# All of a BATCH request that follows its release's name.
def batch_text(stacks, period=10, window=1000, count=1, requests=None):
    lines = [f"{count} " + " ".join(map(str, stack)) for stack in stacks]
    ending = "" if requests is None else f" {requests}"
    return "\n".join([f"{period} {window} {len(lines)}{ending}", *lines])


class Client:
    def __init__(self):
        self.socket = socket.create_connection(("127.0.0.1", PORT), timeout=60)
        self.replies = self.socket.makefile("r")

    def send(self, *lines):
        self.socket.sendall("".join(line + "\n" for line in lines).encode())
        return self.replies.readline().split()

    def batch(self, release, stacks, **options):
        return self.send(f"BATCH {release} {batch_text(stacks, **options)}")

    def rows(self, query):
        reply = self.send(query)
        assert reply[0] == "OK", reply
        return [self.replies.readline().split() for _ in range(int(reply[1]))]

    def close(self):
        self.replies.close()
        self.socket.close()


# ## Names


def numbered_names(count, size):
    return [f"{i:0{size}}" for i in range(count)]


def padded_names(prefix, count, size):
    return [f"{prefix}-{i}".rjust(size, "x") for i in range(count)]


# Opens a connection and gives it these names, which have to fit.
def new_sender(names):
    client = Client()
    for start in range(0, len(names), 100_000):
        part = names[start : start + 100_000]
        assert client.send(f"NAMES {len(part)}", *part) == ["OK", str(start + len(part))]
    return client


# Offers a connection's first names, and returns whether they fit. If they don't, the sender has to
# be told so and closed, though it writes them all before it reads.
def offer_names(client, names):
    reply = client.send(f"NAMES {len(names)}", *names)
    if had_room(reply):
        assert reply == ["OK", str(len(names))]
        return True

    assert client.replies.readline() == ""
    return False


# ## Running short of memory


# However full the server is, the reply has to be OK or out_of_memory.
def had_room(reply):
    assert reply[:1] == ["OK"] or reply[:2] == ["ERR", "out_of_memory"], reply
    return reply[0] == "OK"


# The release "long" has the longest names, so its reports have the largest replies.
def store_long_names(period=10):
    client = new_sender(padded_names("long", 1_000, 4_096))
    stacks = [[i] for i in range(1_000)]
    assert client.batch("long", stacks, period=period) == ["OK", str(1_000 * period), "1000"]
    client.close()


# Sends the batch to one new release after another until it's refused, and returns those that took
# it. Their names are `prefix` and a number, counting from `first`.
def fill_with_releases(client, prefix, stacks, first=0, **options):
    text, taken = batch_text(stacks, **options), []
    for number in itertools.count(first):
        if not had_room(client.send(f"BATCH {prefix}{number} {text}")):
            return taken
        taken.append(f"{prefix}{number}")


# Does that with ever smaller batches, to leave the least room. The client needs 8,000 names.
def fill_to_the_brim(client):
    taken = []
    for count in [8_000, 1_000, 100]:
        stacks = [[i, i] for i in range(count)]
        taken += fill_with_releases(client, "fill", stacks, len(taken), period=1, requests=1)
