#!/usr/bin/env python3
# A connection that the server has no room for is told `busy`, and costs the others nothing.
import time

from collector import Client, running

# Half of the memory is for connections, at 1 MB each.
with running(STET_MEMORY="128M"):
    senders = []
    for _ in range(64):
        senders.append(Client())
        assert senders[-1].send("NAMES 1", "main") == ["OK", "1"]

    # One more is told so and closed, and its batch doesn't count.
    extra = Client()
    assert extra.batch("v2", [])[:2] == ["ERR", "busy"]
    assert extra.replies.readline() == ""

    # Nobody lost their place to it, or their names.
    for count, sender in enumerate(senders, 1):
        assert sender.batch("v1", [[0]]) == ["OK", str(10 * count), str(1000 * count)]
    assert senders[0].rows("RELEASES") == [["640", "64000", "1", "v1"]]

    # A place is free as soon as the server has seen its client leave.
    senders.pop().close()
    deadline = time.monotonic() + 30
    while (reply := Client().send("TOP v1 own 1"))[:2] == ["ERR", "busy"]:
        assert time.monotonic() < deadline
        time.sleep(0.05)
    assert reply == ["OK", "1", "640", "64000"]
