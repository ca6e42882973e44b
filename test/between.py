#!/usr/bin/env python3
# Fills the built server while its senders add names between their batches.
from collector import Client, fill_with_releases, had_room, new_sender, running, store_long_names


def names_between_batches(count):
    store_long_names(period=1)
    senders = [new_sender(["main"]) for _ in range(count)]
    filler = new_sender([f"f{i}" for i in range(400)])

    lines = "\n".join("1" + " 0" * (1 + i % 50) for i in range(2_000))
    for turn in range(50):
        names = [f"{turn:0{size}}" for size in range(20, 401, 20)]
        for sender in list(senders):
            had_room(sender.send("BATCH v 1 1000 2000", lines))
            if not had_room(sender.send("NAMES 20", *names)):
                senders.remove(sender)

    fill_with_releases(filler, "r", [[i] * 25 for i in range(400)], period=1)

    reader = Client()
    for report in ["TOP long own 1000", "TREE long 1000"]:
        assert reader.send(report) == ["OK", "1000", "1000", "1000"]
        assert all(len(reader.replies.readline()) > 4_096 for _ in range(1_000))


with running(STET_MEMORY="256M"):
    names_between_batches(120)
