#!/usr/bin/env python3
# Sends large tables of names to a built server that has little memory.
import time
from concurrent.futures import ThreadPoolExecutor

from collector import Client, new_sender, offer_names, padded_names, running, store_long_names


def close_all(clients):
    for client in clients:
        client.close()
    time.sleep(1)


def small_batches_from_a_large_table():
    sender = new_sender(padded_names(0, 50_000, 120))
    assert sender.send("BATCH v1 10000 10000 1", "1 0 1") == ["OK", "10000", "10000"]
    assert sender.send("BATCH v1 10000 10000 0") == ["OK", "10000", "20000"]


def sixty_senders():
    store_long_names()
    tables = [padded_names(sender, 50_000, 100) for sender in range(60)]
    senders, accepted = [], []
    for names in tables:
        senders.append(Client())
        accepted.append(offer_names(senders[-1], names))

    assert all(accepted[:10]) and not all(accepted)
    assert len(Client().rows("TOP long own 1000")) == 1000
    assert senders[0].send("BATCH v1 10000 10000 1", "1 0 1") == ["OK", "10000", "10000"]

    close_all(senders)
    senders = [Client() for _ in range(10)]
    assert all(map(offer_names, senders, tables))

    close_all(senders)
    senders = [Client() for _ in range(60)]
    with ThreadPoolExecutor(60) as pool:
        assert sum(pool.map(offer_names, senders, tables)) >= 10
    assert len(Client().rows("TOP long own 1000")) == 1000


with running(STET_MEMORY="128M"):
    small_batches_from_a_large_table()

with running(STET_MEMORY="256M"):
    sixty_senders()
