#!/usr/bin/env python3
# However senders mix names, batches and reports, and however full that leaves the server, every
# request is answered as long as they come one at a time.
import random

from collector import (
    Client,
    fill_to_the_brim,
    fill_with_releases,
    had_room,
    new_sender,
    numbered_names,
    running,
    store_long_names,
)

# ## Drawn mixes, from as many connections as fit

REPORTS = ["TOP long own 1000", "TREE long 1000", "DIFF idle long total 1000"]


# A batch of about this many frames, in stacks of many depths.
def batch(rng, frames):
    depth = rng.choice([4, 50, 50, 400])
    lines = ["1" + " 0" * rng.randint(1, depth) for _ in range(2 * frames // depth + 1)]
    return "\n".join([f"BATCH v 1 1000 {len(lines)}", *lines])


def names(rng):
    longest = rng.choice([40, 400, 400, 4_096])
    added = ["x" * rng.randint(1, longest) for _ in range(rng.choice([1, 5, 40]))]
    return [f"NAMES {len(added)}", *added]


# Returns the senders that are still connected.
def take_turns(rng, senders, batches):
    staying = []
    for sender in senders:
        had_room(sender.send(rng.choice(batches)))
        if rng.random() < 0.1:
            sender.rows(f"TOP long own {rng.randint(1, 300)}")
        if had_room(sender.send(*names(rng))):
            staying.append(sender)
    return staying


def mix(rng, places):
    store_long_names()
    batches = [batch(rng, frames) for frames in [100, 3_000, 20_000, 50_000, 100_000]]
    senders = [Client() for _ in range(rng.randint(places * 3 // 4, places - 8))]
    for sender in senders:
        assert sender.send("NAMES 1", "main") == ["OK", "1"]
    readers_to_come = places - len(senders) - 4
    filler = new_sender(numbered_names(8_000, 6))
    assert had_room(filler.batch("idle", []))
    expected = [filler.rows(report) for report in REPORTS]

    for _ in range(rng.randint(1, 8)):
        senders = take_turns(rng, senders, batches)
    fill_to_the_brim(filler)

    # More readers come and stay, and the senders go on sending.
    readers = [Client() for _ in range(readers_to_come)]
    for reader in readers:
        reader.rows(f"TOP long own {rng.randint(1, 1_000)}")
    for request in batches:
        for sender in senders:
            had_room(sender.send(request))
        client = rng.choice(rng.choice([readers, senders]))
        assert [client.rows(report) for report in REPORTS] == expected
    assert rng.choice(senders).send("DROP long") == ["OK"]


for seed, (megabytes, max_nodes) in enumerate([(128, 2), (128, 100_000), (256, 2), (256, 20_000)]):
    with running("--max-nodes", str(max_nodes), STET_MEMORY=f"{megabytes}M"):
        mix(random.Random(seed), places=megabytes // 2)


# ## Names between batches


# Names that land among the freed pieces of a batch mustn't hold more memory than they're charged.
def names_between_batches(count):
    store_long_names(period=1)
    senders = [new_sender(["main"]) for _ in range(count)]
    filler = new_sender([f"f{i}" for i in range(400)])

    lines = "\n".join("1" + " 0" * (1 + i % 50) for i in range(2_000))
    for turn in range(50):
        added = [f"{turn:0{size}}" for size in range(20, 401, 20)]
        for sender in list(senders):
            had_room(sender.send("BATCH v 1 1000 2000", lines))
            if not had_room(sender.send("NAMES 20", *added)):
                senders.remove(sender)

    fill_with_releases(filler, "r", [[i] * 25 for i in range(400)], period=1)

    reader = Client()
    for report in ["TOP long own 1000", "TREE long 1000"]:
        assert reader.send(report) == ["OK", "1000", "1000", "1000"]
        assert all(len(reader.replies.readline()) > 4_096 for _ in range(1_000))


with running(STET_MEMORY="256M"):
    names_between_batches(120)
