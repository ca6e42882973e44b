#!/usr/bin/env python3
# Draws mixes of names, batches and reports from as many connections as fit, one request at a time.
# However full that leaves the built server, every request has to be answered.
import random

from collector import (
    Client,
    fill_to_the_brim,
    had_room,
    new_sender,
    numbered_names,
    running,
    store_long_names,
)

REPORTS = ["TOP long own 1000", "TREE long 1000", "DIFF idle long total 1000"]


# A batch of about this many frames, in stacks of many depths.
def batch(rng, frames):
    depth = rng.choice([4, 50, 50, 400])
    lines = ["1" + " 0" * rng.randint(1, depth) for _ in range(2 * frames // depth + 1)]
    return "\n".join([f"BATCH v 1 1000 {len(lines)}", *lines])


def names(rng):
    longest = rng.choice([40, 400, 400, 4_096])
    added = ["x" * rng.randint(1, longest) for _ in range(rng.choice([1, 5, 40]))]
    return [f"NAMES {len(added)}", *added]


# Returns the senders that are still connected.
def take_turns(rng, senders, batches):
    staying = []
    for sender in senders:
        had_room(sender.send(rng.choice(batches)))
        if rng.random() < 0.1:
            sender.rows(f"TOP long own {rng.randint(1, 300)}")
        if had_room(sender.send(*names(rng))):
            staying.append(sender)
    return staying


def mix(rng, places):
    store_long_names()
    batches = [batch(rng, frames) for frames in [100, 3_000, 20_000, 50_000, 100_000]]
    senders = [Client() for _ in range(rng.randint(places * 3 // 4, places - 8))]
    for sender in senders:
        assert sender.send("NAMES 1", "main") == ["OK", "1"]
    readers_to_come = places - len(senders) - 4
    filler = new_sender(numbered_names(8_000, 6))
    assert had_room(filler.batch("idle", []))
    expected = [filler.rows(report) for report in REPORTS]

    for _ in range(rng.randint(1, 8)):
        senders = take_turns(rng, senders, batches)
    fill_to_the_brim(filler)

    # More readers come and stay, and the senders go on sending.
    readers = [Client() for _ in range(readers_to_come)]
    for reader in readers:
        reader.rows(f"TOP long own {rng.randint(1, 1_000)}")
    for request in batches:
        for sender in senders:
            had_room(sender.send(request))
        client = rng.choice(rng.choice([readers, senders]))
        assert [client.rows(report) for report in REPORTS] == expected
    assert rng.choice(senders).send("DROP long") == ["OK"]


for seed, (megabytes, max_nodes) in enumerate([(128, 2), (128, 100_000), (256, 2), (256, 20_000)]):
    with running("--max-nodes", str(max_nodes), STET_MEMORY=f"{megabytes}M"):
        mix(random.Random(seed), places=megabytes // 2)
