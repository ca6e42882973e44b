#!/usr/bin/env python3
# However many names senders offer, each is told yes or no, and reports and DROP still work. A
# sender's room comes back when it leaves.
import random
import socket
import struct
import time
from concurrent.futures import ThreadPoolExecutor

from collector import (
    Client,
    fill_with_releases,
    new_sender,
    offer_names,
    padded_names,
    running,
    store_long_names,
)

rng = random.Random(1)


# Offers ever smaller tables, a few at a time, until not even one name fits. Returns who got in.
def fill_with_names(size):
    most = min(100_000, 10_000_000 // size)
    senders, count = [], most
    while count > 0:
        names = ["x" * size] * count
        clients = [Client() for _ in range(rng.randint(1, 4))]
        with ThreadPoolExecutor(len(clients)) as pool:
            accepted = list(pool.map(lambda client: offer_names(client, names), clients))

        senders += [(client, count) for client, is_in in zip(clients, accepted) if is_in]
        count = min(count * 2, most) if all(accepted) else count // 4

    return senders


# Ends the connection between requests or in the middle of one, politely or not.
def leave(client):
    client.socket.sendall(rng.choice([b"", b"HELLO\n", b"NAMES 9\nhalf", b"x" * 20_000]))
    if rng.random() < 0.5:
        client.socket.setsockopt(socket.SOL_SOCKET, socket.SO_LINGER, struct.pack("ii", 1, 0))
    client.close()


# This doesn't know how the server counts its memory, only what has to go on working.
def names_of_any_size():
    store_long_names()
    reader = new_sender(padded_names("wide", 1_000, 10))
    stacks = [rng.sample(range(1_000), 10) for _ in range(9_900)]  # Just short of being pruned.
    assert reader.batch("wide", stacks)[0] == "OK"
    reports = ["TOP long own 1000", "TREE long 1000", "DIFF wide long own 1000", "TREE wide 1000"]
    expected = [reader.rows(report) for report in reports]

    # The allocator wastes the most on short names, and on those just past a power of two.
    held = []
    for size in [100, 1, 513, 4_096, *(rng.randint(2, 1 << bits) for bits in [6, 9, 12]), 100]:
        senders = fill_with_names(size)
        held.append(sum(count for _, count in senders))
        assert [Client().rows(report) for report in reports] == expected
        first, _ = senders[0]
        assert first.batch("small", [[0] * 25] * 100) == ["OK", "1000", "1000"]

        # Releases then take what's left, and it's still not the reports that go short.
        more = fill_with_releases(reader, "more", stacks[:300])
        assert [Client().rows(report) for report in reports] == expected
        for release in ["small", *more]:
            assert reader.send(f"DROP {release}") == ["OK"]

        for client, _ in senders:
            leave(client)
        time.sleep(1)

    # The room came back each time. The server's own use drifts by a few megabytes.
    assert held[-1] > 0.9 * held[0], held


# The room that's kept free is a small share of a high limit, so the count has to be close.
def names_in_a_large_server():
    store_long_names()
    senders = fill_with_names(513)
    assert len(Client().rows("TOP long own 1000")) == 1000
    first, _ = senders[0]
    assert first.batch("largest", [[0] * 10] * 100_000)[:2] == ["ERR", "out_of_memory"]


def close_all(clients):
    for client in clients:
        client.close()
    time.sleep(1)


# These have the table that README.md describes. They come one at a time, and then all at once.
def sixty_senders():
    store_long_names()
    tables = [padded_names(sender, 50_000, 100) for sender in range(60)]
    senders, accepted = [], []
    for names in tables:
        senders.append(Client())
        accepted.append(offer_names(senders[-1], names))

    assert all(accepted[:10]) and not all(accepted)
    assert len(Client().rows("TOP long own 1000")) == 1000
    assert senders[0].send("BATCH v1 10000 10000 1", "1 0 1") == ["OK", "10000", "10000"]

    close_all(senders)
    senders = [Client() for _ in range(10)]
    assert all(map(offer_names, senders, tables))

    close_all(senders)
    senders = [Client() for _ in range(60)]
    with ThreadPoolExecutor(60) as pool:
        assert sum(pool.map(offer_names, senders, tables)) >= 10
    assert len(Client().rows("TOP long own 1000")) == 1000


with running(STET_MEMORY="256M"):
    names_of_any_size()

with running(STET_MEMORY="1G"):
    names_in_a_large_server()

with running(STET_MEMORY="256M"):
    sixty_senders()
