#!/usr/bin/env python3
# Sends large tables of names to a built server that has little memory.
from collector import Client, running


def table(sender, count, size):
    return [f"NAMES {count}", *(f"{sender}-{i}".rjust(size, "x") for i in range(count))]


def small_batches_from_a_large_table():
    sender = Client()
    assert sender.send(*table(0, 50_000, 120)) == ["OK", "50000"]
    assert sender.send("BATCH v1 10000 10000 1", "1 0 1") == ["OK", "10000", "10000"]
    assert sender.send("BATCH v1 10000 10000 0") == ["OK", "10000", "20000"]


with running(STET_MEMORY="128M"):
    small_batches_from_a_large_table()
