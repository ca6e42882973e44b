#!/usr/bin/env python3
# The largest metered batches fit in the memory that README.md gives. One that doesn't fit is
# refused with a reply, and adds only refused time to REGRESSIONS.
import random

from collector import Client, fill_with_releases, new_sender, numbered_names, running

rng = random.Random(1)


# Stacks of ten frames, which between them have each function this many times.
def stacks_of(functions, times):
    frames = list(range(functions)) * times
    rng.shuffle(frames)
    return [frames[at : at + 10] for at in range(0, len(frames), 10)]


def largest_metered_batch_fits(functions, name_size, cost, margin):
    client = new_sender(numbered_names(functions, name_size))
    assert client.batch("v1", [[0]], requests=1_000)[0] == "OK"
    stacks = stacks_of(functions, 1_000_000 // functions)
    assert client.batch("v2", stacks, count=100, requests=1_000) == ["OK", "100000000", "1000"]
    rows = client.rows("REGRESSIONS v1 v2 total 1000")
    assert [row[:4] for row in rows] == [[cost, margin, "0", cost]] * 1_000


def batches_are_refused_when_full():
    # The longest names make the largest reply.
    reader = new_sender(numbered_names(2_500, 4_096))
    assert reader.batch("base", [[0]], requests=1)[0] == "OK"
    assert reader.batch("long", stacks_of(2_500, 1), count=100, requests=1)[0] == "OK"
    expected = reader.rows("REGRESSIONS base long total 1000")
    assert len(expected) == 1_000

    # One of the smallest batches goes first, since the larger ones may leave no room for it.
    sender = new_sender(numbered_names(132_000, 6))
    assert sender.batch("4100-0", stacks_of(4_100, 1), requests=1) == ["OK", "4100", "1000"]

    # Tables waste the most just past a power of two. Each batch has to be told yes or no.
    for functions in [132_000, 66_000, 33_000]:
        taken = fill_with_releases(sender, f"{functions}-", stacks_of(functions, 1), requests=1)
        assert taken, functions
    stacks = stacks_of(4_100, 1)
    fill_with_releases(sender, "4100-", stacks, first=1, requests=1)

    # Free memory drifts by a megabyte or two, so this needs 8 MB more than the batch just refused.
    assert sender.batch("long", stacks * 11, window=7, requests=9)[:2] == ["ERR", "out_of_memory"]
    assert Client().rows("REGRESSIONS base long total 1000") == expected
    reply = reader.send("REGRESSIONS long base own 1")
    assert reply == "OK 0 250000000 10000 1 1 refused 7 0".split()


# These are the limits that README.md gives.
with running(STET_MEMORY="400M"):
    largest_metered_batch_fits(100_000, 6, cost="10000", margin="1113")

with running(STET_MEMORY="1300M"):
    largest_metered_batch_fits(200_000, 335, cost="5000", margin="840")

for max_nodes in ["2", "100000"]:
    with running("--max-nodes", max_nodes, STET_MEMORY="384M"):
        batches_are_refused_when_full()
