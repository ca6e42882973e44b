#!/usr/bin/env python3
# When releases have filled the memory, batches are refused with a reply, and every report and DROP
# still work.
import random
from concurrent.futures import ThreadPoolExecutor

from collector import Client, fill_with_releases, new_sender, numbered_names, running

# ## Releases of random stacks

rng = random.Random(1)


def random_stacks(count, names):
    return [rng.sample(range(len(names)), 10) for _ in range(count)]


def reports_stay_the_same(names, lines):
    stacks = random_stacks(lines, names)
    large = fill_with_releases(new_sender(names), "large", stacks)
    assert large

    reader = Client()
    reports = ["TOP large0 total 1000", "TREE large0 1000", f"CALLERS large0 1000 {names[0]}"]
    reports.append(f"TREE large0 1000 {names[0]}")
    before = [reader.rows(report) for report in reports]

    # Smaller batches use up what's left.
    few_names = [f"small{i}" for i in range(100)]
    small_stacks = random_stacks(2_000, few_names)
    sender = new_sender(few_names)
    small = fill_with_releases(sender, "small", small_stacks)

    # A release that exists is refused too, and the refused batches leave nothing behind. Free
    # memory drifts by a megabyte or two, so this batch needs 8 MB more than the one just refused.
    assert sender.batch("large0", small_stacks * 3)[:2] == ["ERR", "out_of_memory"]
    assert reader.send("CALLERS large0 9 small0")[:2] == ["ERR", "no_function"]
    assert [row[3] for row in reader.rows("RELEASES")] == sorted(large + small)
    assert [reader.rows(report) for report in reports] == before
    assert len(reader.rows(f"DIFF {small[0]} large0 total 1000")) == 1000

    # DROP makes room, and the sender still has its connection and its names.
    for release in large:
        assert reader.send(f"DROP {release}") == ["OK"]
    assert sender.batch("again", small_stacks) == ["OK", "20000", "1000"]


def refused_time_is_counted_when_full():
    names = [f"f{i}" for i in range(1_000)]
    client = new_sender(names)
    fill_with_releases(client, "r", random_stacks(5_000, names))
    before = client.rows("TOP r0 own 10")
    reply = client.batch("r0", random_stacks(10_000, names), window=700)
    assert reply[:2] == ["ERR", "out_of_memory"]
    assert client.send("DIFF r0 r0 own 10") == "OK 0 50000 50000 refused 700 700".split()
    assert client.rows("TOP r0 own 10") == before


# TREE needs the most memory for trees that are just short of being pruned.
with running(STET_MEMORY="110M"):
    reports_stay_the_same([f"f{i}" for i in range(1_000)], 9_900)

# The longest names make the largest replies.
with running(STET_MEMORY="250M"):
    reports_stay_the_same([f"{i:x>4096}" for i in range(2_500)], 9_900)

# The largest batch has to get its reply too.
with running(STET_MEMORY="420M"):
    reports_stay_the_same([f"f{i}" for i in range(100_000)], 100_000)

with running(STET_MEMORY="128M"):
    refused_time_is_counted_when_full()


# ## One function's TREE, from the largest trees

HOT = "000000"


# Each of these has at most `nodes` nodes, nearly all of which have to be added to others.
def shapes(nodes):
    chains = range(3, 3 + (nodes - 4) // 2_044)
    paths = [(3 + i // 1_000, 3 + i % 1_000) for i in range(nodes * 49 // 100)]
    return {
        "deep": [[caller, 0, *[i] * 1_022] for caller in (1, 2) for i in chains],
        "wide": [[caller, 0, *path] for caller in (1, 2) for path in paths],
        "scattered": [[*path, 0, 3 + i] for i, path in enumerate(paths[: nodes * 33 // 100])],
    }


def send_in_parts(client, release, stacks):
    step = 50_000 // len(stacks[0])
    for at in range(0, len(stacks), step):
        assert client.batch(release, stacks[at : at + step])[0] == "OK"


def fill_with_chains(client):
    for lines in [5_000, 200]:
        fill_with_releases(client, f"{lines}-", [[i] * 10 for i in range(lines)])


def ask_when_full(nodes):
    client, sent = new_sender(numbered_names(nodes // 3, 6)), shapes(nodes)
    for release, stacks in sent.items():
        send_in_parts(client, release, stacks)
    assert all(int(row[2]) > 0.98 * nodes for row in client.rows("RELEASES"))
    fill_with_chains(client)

    before = client.rows("RELEASES")
    for release, stacks in [*sent.items()] * 3:
        rows = Client().rows(f"TREE {release} 1000 {HOT}")
        assert rows[0] == ["0", "0", str(10 * len(stacks)), HOT]
        assert sum(int(row[1]) for row in rows) == 10 * len(stacks)
    assert client.rows("RELEASES") == before


# A report's memory has to come back with its reply, even if its reader stays connected.
def many_readers():
    client = new_sender(numbered_names(99_000, 6))
    send_in_parts(client, "flat", [[1 + i % 2, 0, i] for i in range(99_000)])
    fill_with_chains(client)

    readers, query = [Client() for _ in range(60)], f"TREE flat 1000 {HOT}"
    expected = [["0", "0", "990000", HOT], ["1", "990000", "990000", "<folded>"]]
    assert [reader.rows(query) for reader in readers[:30]] == [expected] * 30
    with ThreadPoolExecutor(30) as pool:
        assert list(pool.map(lambda reader: reader.rows(query), readers[30:])) == [expected] * 30


for nodes, memory in [(100_000, "160M"), (500_000, "512M")]:
    with running("--max-nodes", str(nodes), STET_MEMORY=memory):
        ask_when_full(nodes)

with running(STET_MEMORY="160M"):
    many_readers()
