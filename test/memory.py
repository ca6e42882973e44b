#!/usr/bin/env python3
# Fills the built server's memory. Batches have to be refused with a reply, and everything else has
# to go on working.
import random

from collector import Client, fill_with_releases, new_sender, running

rng = random.Random(1)


def random_stacks(count, names):
    return [rng.sample(range(len(names)), 10) for _ in range(count)]


def run_out_of_memory(names, lines):
    stacks = random_stacks(lines, names)
    large = fill_with_releases(new_sender(names), "large", stacks)
    assert large

    reader = Client()
    reports = ["TOP large0 total 1000", "TREE large0 1000", f"CALLERS large0 1000 {names[0]}"]
    reports.append(f"TREE large0 1000 {names[0]}")
    before = [reader.rows(report) for report in reports]

    # Smaller batches use up what's left.
    few_names = [f"small{i}" for i in range(100)]
    small_stacks = random_stacks(2_000, few_names)
    sender = new_sender(few_names)
    small = fill_with_releases(sender, "small", small_stacks)

    # A release that exists is refused too, and the refused batches leave nothing behind. Free
    # memory drifts by a megabyte or two, so this batch needs 8 MB more than the one just refused.
    assert sender.batch("large0", small_stacks * 3)[:2] == ["ERR", "out_of_memory"]
    assert reader.send("CALLERS large0 9 small0")[:2] == ["ERR", "no_function"]
    assert [row[3] for row in reader.rows("RELEASES")] == sorted(large + small)
    assert [reader.rows(report) for report in reports] == before
    assert len(reader.rows(f"DIFF {small[0]} large0 total 1000")) == 1000

    # DROP makes room, and the sender still has its connection and its names.
    for release in large:
        assert reader.send(f"DROP {release}") == ["OK"]
    assert sender.batch("again", small_stacks) == ["OK", "20000", "1000"]


def refused_time_is_counted_when_full():
    names = [f"f{i}" for i in range(1_000)]
    client = new_sender(names)
    fill_with_releases(client, "r", random_stacks(5_000, names))
    before = client.rows("TOP r0 own 10")
    reply = client.batch("r0", random_stacks(10_000, names), window=700)
    assert reply[:2] == ["ERR", "out_of_memory"]
    assert client.send("DIFF r0 r0 own 10") == "OK 0 50000 50000 refused 700 700".split()
    assert client.rows("TOP r0 own 10") == before


# With trees just short of being pruned, TREE once had too little memory left, and was cut off.
with running(STET_MEMORY="110M"):
    run_out_of_memory([f"f{i}" for i in range(1_000)], 9_900)

# The longest names make the largest replies.
with running(STET_MEMORY="250M"):
    run_out_of_memory([f"{i:x>4096}" for i in range(2_500)], 9_900)

# The largest batch once ran out of memory partway, and got no reply.
with running(STET_MEMORY="420M"):
    run_out_of_memory([f"f{i}" for i in range(100_000)], 100_000)

with running(STET_MEMORY="128M"):
    refused_time_is_counted_when_full()
