#!/usr/bin/env python3
# Asks the built server for one function's TREE, from the largest trees, once its memory is full.
from concurrent.futures import ThreadPoolExecutor

from collector import Client, fill_with_releases, new_sender, numbered_names, running

HOT = "000000"


# Each of these has at most `nodes` nodes, nearly all of which have to be added to others.
def shapes(nodes):
    chains = range(3, 3 + (nodes - 4) // 2_044)
    paths = [(3 + i // 1_000, 3 + i % 1_000) for i in range(nodes * 49 // 100)]
    return {
        "deep": [[caller, 0, *[i] * 1_022] for caller in (1, 2) for i in chains],
        "wide": [[caller, 0, *path] for caller in (1, 2) for path in paths],
        "scattered": [[*path, 0, 3 + i] for i, path in enumerate(paths[: nodes * 33 // 100])],
    }


def send_in_parts(client, release, stacks):
    step = 50_000 // len(stacks[0])
    for at in range(0, len(stacks), step):
        assert client.batch(release, stacks[at : at + step])[0] == "OK"


def fill_with_chains(client):
    for lines in [5_000, 200]:
        fill_with_releases(client, f"{lines}-", [[i] * 10 for i in range(lines)])


def ask_when_full(nodes):
    client, sent = new_sender(numbered_names(nodes // 3, 6)), shapes(nodes)
    for release, stacks in sent.items():
        send_in_parts(client, release, stacks)
    assert all(int(row[2]) > 0.98 * nodes for row in client.rows("RELEASES"))
    fill_with_chains(client)

    before = client.rows("RELEASES")
    for release, stacks in [*sent.items()] * 3:
        rows = Client().rows(f"TREE {release} 1000 {HOT}")
        assert rows[0] == ["0", "0", str(10 * len(stacks)), HOT]
        assert sum(int(row[1]) for row in rows) == 10 * len(stacks)
    assert client.rows("RELEASES") == before


# Each reader's connection once held on to megabytes after its reply, and the later ones were reset.
def many_readers():
    client = new_sender(numbered_names(99_000, 6))
    send_in_parts(client, "flat", [[1 + i % 2, 0, i] for i in range(99_000)])
    fill_with_chains(client)

    readers, query = [Client() for _ in range(60)], f"TREE flat 1000 {HOT}"
    expected = [["0", "0", "990000", HOT], ["1", "990000", "990000", "<folded>"]]
    assert [reader.rows(query) for reader in readers[:30]] == [expected] * 30
    with ThreadPoolExecutor(30) as pool:
        assert list(pool.map(lambda reader: reader.rows(query), readers[30:])) == [expected] * 30


for nodes, memory in [(100_000, "160M"), (500_000, "512M")]:
    with running("--max-nodes", str(nodes), STET_MEMORY=memory):
        ask_when_full(nodes)

with running(STET_MEMORY="160M"):
    many_readers()
