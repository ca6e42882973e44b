#!/usr/bin/env python3
# Adds functions to a large release on the built server, with little memory to spare.
from collector import had_room, new_sender, numbered_names, running


def singles(start, end):
    return [[i] for i in range(start, end)]


def many_more_functions():
    client = new_sender(numbered_names(196_608, 6))
    replies = [
        client.batch("v", singles(at, at + 4_096), period=1, requests=5)
        for at in range(0, 131_072, 4_096)
    ]
    assert all(map(had_room, replies))
    reply = client.batch("v", singles(131_072, 196_608), period=1, window=700, requests=5)
    if had_room(reply):
        assert reply == ["OK", "196608", "32700"]
    else:
        assert client.send("DIFF v v own 1") == "OK 0 4096 4096 refused 700 700".split()
        assert client.send("REGRESSIONS v v own 1")[-3:] == ["refused", "700", "700"]


for megabytes in range(128, 161, 2):
    with running("--max-nodes", "20000", STET_MEMORY=f"{megabytes}M"):
        many_more_functions()
