#!/usr/bin/env python3
# A batch that only just fits, or only just doesn't, is either counted or shown as refused.
import random

from collector import (
    fill_to_the_brim,
    had_room,
    new_sender,
    numbered_names,
    running,
    store_long_names,
)

# ## Memory is freed a little at a time


def batch(functions, depth, ending):
    stacks = [functions[at : at + depth] for at in range(0, len(functions), depth)]
    lines = ["1 " + " ".join(map(str, stack)) for stack in stacks]
    return "\n".join([f"BATCH v 1 700 {len(lines)}{ending}", *lines])


# Offers a batch to a full server, and drops one release after another until it's taken. So it's
# tried with the least room that the server allows, however that's estimated. Reports have to work
# afterward.
def offer_until_taken(rng, known, added):
    store_long_names()
    client = new_sender(numbered_names(known + added, 6))
    ending = rng.choice(["", " 5", " 5", " 5"])
    for at in range(0, known, 4_096):
        assert had_room(client.send(batch(range(at, at + 4_096), 8, ending)))
    fill_to_the_brim(client)
    *fillers, _, (cpu, observed, _, _) = client.rows("RELEASES")

    depth = rng.choice([1, 1, 1, 8])
    request, refused = batch(range(known, known + added), depth, ending), 0
    while not had_room(reply := client.send(request)):
        refused += 700
        assert client.send("DIFF v v own 1")[-3:] == ["refused", str(refused), str(refused)]
        assert client.rows("RELEASES")[-1][:2] == [cpu, observed]
        if not fillers:
            return False
        assert client.send(f"DROP {fillers.pop()[3]}") == ["OK"]

    assert reply == ["OK", str(int(cpu) + len(range(0, added, depth))), str(int(observed) + 700)]
    assert client.send("DIFF v v own 1")[5:6] == ([str(refused)] if refused else [])
    assert len(client.rows("TOP long own 1000")) == 1_000
    assert len(client.rows("DIFF v long total 1000")) == 1_000
    return True


# How many functions the release has, and how many the batch adds. Tables cost the most as they pass
# a power of two.
sizes = [(131_072, 1), (131_072, 65_536), (65_536, 65_536), (4_096, 65_536), (4_096, 100_000)]
taken = 0
for seed, (known, added) in enumerate(sizes * 3):
    rng = random.Random(seed)
    max_nodes, megabytes = rng.choice(["2", "20000"]), rng.randint(145, 185)
    with running("--max-nodes", max_nodes, STET_MEMORY=f"{megabytes}M"):
        taken += offer_until_taken(rng, known, added)

# The lowest limits have no room for the largest of these, but most have to get in.
assert taken > len(sizes) * 3 // 2


# ## The limit is raised a little at a time


def singles(start, end):
    return [[i] for i in range(start, end)]


def add_functions_to_a_large_release():
    client = new_sender(numbered_names(196_608, 6))
    replies = [
        client.batch("v", singles(at, at + 4_096), period=1, requests=5)
        for at in range(0, 131_072, 4_096)
    ]
    assert all(map(had_room, replies))
    reply = client.batch("v", singles(131_072, 196_608), period=1, window=700, requests=5)
    if had_room(reply):
        assert reply == ["OK", "196608", "32700"]
    else:
        assert client.send("DIFF v v own 1") == "OK 0 4096 4096 refused 700 700".split()
        assert client.send("REGRESSIONS v v own 1")[-3:] == ["refused", "700", "700"]


for megabytes in range(128, 161, 2):
    with running("--max-nodes", "20000", STET_MEMORY=f"{megabytes}M"):
        add_functions_to_a_large_release()
