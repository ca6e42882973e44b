#!/usr/bin/env python3
# The largest unmetered batches fit in the memory that README.md gives. Such a batch needs room for
# the names that it adds to its release, and is refused with a reply if there's none.
from collector import new_sender, numbered_names, padded_names, running


def pairs(start, end):
    return [[i, i + 1] for i in range(start, end, 2)]


def new_names_are_refused(count):
    client = new_sender(numbered_names(count, 6))
    assert client.batch("v1", []) == ["OK", "0", "1000"]
    assert client.batch("v1", pairs(0, count), period=1, window=700)[:2] == ["ERR", "out_of_memory"]
    assert client.send("DIFF v1 v1 own 1") == "OK 0 0 0 refused 700 700".split()
    assert client.send("CALLERS v1 9 000000")[:2] == ["ERR", "no_function"]


def known_names_are_taken():
    client = new_sender(numbered_names(132_000, 6))
    for start in range(0, 132_000, 12_000):
        assert client.batch("v1", pairs(start, start + 12_000))[0] == "OK"
    assert client.batch("v1", pairs(0, 132_000)) == ["OK", "1320000", "12000"]


def small_batches_from_a_large_table():
    sender = new_sender(padded_names(0, 50_000, 120))
    assert sender.send("BATCH v1 10000 10000 1", "1 0 1") == ["OK", "10000", "10000"]
    assert sender.send("BATCH v1 10000 10000 0") == ["OK", "10000", "20000"]


def largest_unmetered_batch_fits(functions, name_size):
    stacks = [[i % functions for i in range(at, at + 10)] for at in range(0, 1_000_000, 10)]
    client = new_sender(numbered_names(functions, name_size))
    assert client.batch("v1", stacks) == ["OK", "1000000", "1000"]


# At each of these limits there's room to build the tree, but not to commit the new names.
for count, max_nodes, memory in [
    (132_000, "100000", "128M"),
    (200_000, "100000", "156M"),
    (132_000, "2", "110M"),
    (66_000, "2", "66M"),
]:
    with running("--max-nodes", max_nodes, STET_MEMORY=memory):
        new_names_are_refused(count)

with running(STET_MEMORY="200M"):
    known_names_are_taken()

with running(STET_MEMORY="128M"):
    small_batches_from_a_large_table()

# These are the limits that README.md gives.
for functions, size, memory in [
    (131_072, 6, "400M"),
    (200_000, 6, "440M"),
    (200_000, 335, "1300M"),
]:
    with running(STET_MEMORY=memory):
        largest_unmetered_batch_fits(functions, size)
