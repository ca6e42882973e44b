#!/usr/bin/env python3
# Offers a batch to a full server, and frees a little memory at a time until it's taken. So it's
# tried with the least room that the server allows, however that's estimated. Each try has to be
# counted or shown as refused, and has to leave room for reports.
import random

from collector import (
    fill_to_the_brim,
    had_room,
    new_sender,
    numbered_names,
    running,
    store_long_names,
)


def batch(functions, depth, ending):
    stacks = [functions[at : at + depth] for at in range(0, len(functions), depth)]
    lines = ["1 " + " ".join(map(str, stack)) for stack in stacks]
    return "\n".join([f"BATCH v 1 700 {len(lines)}{ending}", *lines])


def offer_until_taken(rng, known, added):
    store_long_names()
    client = new_sender(numbered_names(known + added, 6))
    ending = rng.choice(["", " 5", " 5", " 5"])
    for at in range(0, known, 4_096):
        assert had_room(client.send(batch(range(at, at + 4_096), 8, ending)))
    fill_to_the_brim(client)
    *fillers, _, (cpu, observed, _, _) = client.rows("RELEASES")

    depth = rng.choice([1, 1, 1, 8])
    request, refused = batch(range(known, known + added), depth, ending), 0
    while not had_room(reply := client.send(request)):
        refused += 700
        assert client.send("DIFF v v own 1")[-3:] == ["refused", str(refused), str(refused)]
        assert client.rows("RELEASES")[-1][:2] == [cpu, observed]
        if not fillers:
            return False
        assert client.send(f"DROP {fillers.pop()[3]}") == ["OK"]

    assert reply == ["OK", str(int(cpu) + len(range(0, added, depth))), str(int(observed) + 700)]
    assert client.send("DIFF v v own 1")[5:6] == ([str(refused)] if refused else [])
    assert len(client.rows("TOP long own 1000")) == 1_000
    assert len(client.rows("DIFF v long total 1000")) == 1_000
    return True


# How many functions the release has, and how many the batch adds. Tables cost the most as they pass
# a power of two.
sizes = [(131_072, 1), (131_072, 65_536), (65_536, 65_536), (4_096, 65_536), (4_096, 100_000)]
taken = 0
for seed, (known, added) in enumerate(sizes * 3):
    rng = random.Random(seed)
    max_nodes, megabytes = rng.choice(["2", "20000"]), rng.randint(145, 185)
    with running("--max-nodes", max_nodes, STET_MEMORY=f"{megabytes}M"):
        taken += offer_until_taken(rng, known, added)

# The lowest limits have no room for the largest of these, but most have to get in.
assert taken > len(sizes) * 3 // 2
