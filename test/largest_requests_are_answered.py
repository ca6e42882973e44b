#!/usr/bin/env python3
# The largest requests that the limits allow are answered exactly, and so are many senders at once.
import random
from concurrent.futures import ThreadPoolExecutor

from collector import Client, running

NAMES = [f"{i:x>335}" for i in range(200_000)]  # Both the most names, and nearly the most bytes.
rng = random.Random(1)


def largest_requests():
    client = Client()
    assert client.send("NAMES 100000", *NAMES[:100_000]) == ["OK", "100000"]
    assert client.send("NAMES 100000", *NAMES[100_000:]) == ["OK", "200000"]

    # A function with very many callees has to be merged within the limit on processor time.
    batches = [
        [(0, i) for i in range(100_000)],
        [(0, i) for i in reversed(range(100_000, 200_000))],
        [rng.sample(range(200_000), 1024) for _ in range(976)],
        [rng.sample(range(200_000), 10) for _ in range(100_000)],
    ]
    cpu = 0
    for sent, stacks in enumerate(batches, 1):
        cpu += 10 * len(stacks)
        assert client.batch("v1", stacks) == ["OK", str(cpu), str(1000 * sent)]
        assert int(client.rows("RELEASES")[0][2]) <= 100_000

    every_name = [range(i, i + 10) for i in range(0, 200_000, 10)] * 5
    assert client.batch("v2", every_name) == ["OK", "1000000", "1000"]

    hottest = 10 * sum(0 in stack for stacks in batches for stack in stacks)
    top = client.rows("TOP v1 total 1000")
    assert len(top) == 1000 and top[0][1:] == [str(hottest), NAMES[0]]
    assert sum(int(row[0]) for row in client.rows(f"CALLERS v1 1000 {NAMES[0]}")) == hottest
    assert sum(int(row[1]) for row in client.rows("TREE v1 1000")) == cpu
    assert sum(int(row[1]) for row in client.rows(f"TREE v1 1000 {NAMES[0]}")) == hottest
    assert len(client.rows("DIFF v1 v2 total 1000")) == 1000

    assert client.batch("deep", [[0] * 1024]) == ["OK", "10", "1000"]
    assert client.rows("TOP deep total 9") == [["10", "10", NAMES[0]]]
    assert client.rows("TREE deep 1000")[-1] == ["1000", "10", "10", "<folded>"]
    assert client.rows(f"TREE deep 1000 {NAMES[0]}") == client.rows("TREE deep 1000")

    # A release that knows all the names it can refuses another, and counts none of that batch.
    other = Client()
    assert other.send("NAMES 2", NAMES[0], "new") == ["OK", "2"]
    assert other.batch("v2", [[0], [1]])[:2] == ["ERR", "too_many_functions"]
    assert other.batch("v2", [[0]]) == ["OK", "1000010", "2000"]
    assert other.send("DIFF v2 v2 own 1") == "OK 0 500005 500005 refused 1000 1000".split()
    assert other.batch("v2", [[0] * 1000] * 1000 + [[0]])[:2] == ["ERR", "too_large"]
    assert client.send("DIFF v2 v2 own 1")[-3:] == ["refused", "1000", "1000"]

    # One that has room for just one more name doesn't keep the first of two.
    assert client.batch("v3", [range(1, 10), *every_name[1:20_000]]) == ["OK", "200000", "1000"]
    before = client.rows("RELEASES")
    other = Client()
    assert other.send("NAMES 2", "first", "second") == ["OK", "2"]
    assert other.batch("v3", [[0], [1]])[:2] == ["ERR", "too_many_functions"]
    assert other.send("CALLERS v3 9 first")[:2] == ["ERR", "no_function"]
    assert client.rows("RELEASES") == before
    assert other.batch("v3", [[1]]) == ["OK", "200010", "2000"]

    for release in ["v1", "v2", "v3", "deep"]:
        assert client.send(f"DROP {release}") == ["OK"]


def sender(period):
    client = Client()
    assert client.send("NAMES 2", "main", "work") == ["OK", "2"]
    for _ in range(20):
        assert client.batch("fleet", [[0, 1]] * (1000 // period), period=period)[0] == "OK"


def many_senders():
    with ThreadPoolExecutor(100) as pool:
        list(pool.map(sender, [10, 50, 200, 1000] * 25))

    assert Client().rows("RELEASES") == [["2000000", "2000000", "2", "fleet"]]


with running():
    largest_requests()
    many_senders()
