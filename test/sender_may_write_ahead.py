#!/usr/bin/env python3
# A sender that's as far ahead of its reading as README.md allows gets every reply.
import socket

from collector import PORT, Client, new_sender, numbered_names, running

AHEAD = 1_000


def long_backlog():
    client = Client()
    assert client.send("NAMES 2", "main", "work") == ["OK", "2"]
    batch = b"BATCH v 10000 10000 100\n" + b"1 0 1\n" * 100
    for done in range(0, 30_000, AHEAD):
        client.socket.sendall(batch * AHEAD)
        for sent in range(done + 1, done + AHEAD + 1):
            assert client.replies.readline() == f"OK {sent * 1_000_000} {sent * 10_000}\n"


# These are a sender's longest replies, and it has the least room for them that the system allows.
def longest_replies():
    every_name = [range(i, i + 10) for i in range(0, 200_000, 10)]
    client = new_sender(numbered_names(200_000, 6))
    assert client.batch("full", every_name) == ["OK", "200000", "1000"]
    with socket.socket() as sender:
        for buffer in [socket.SO_RCVBUF, socket.SO_SNDBUF]:
            sender.setsockopt(socket.SOL_SOCKET, buffer, 1)
        sender.settimeout(30)
        sender.connect(("127.0.0.1", PORT))
        sender.sendall(b"NAMES 1\nnew\n")

        # Batches this large can't all wait in the server's buffers while it's stuck on a reply.
        for _ in range(AHEAD - 1):
            sender.sendall(b"BATCH full 1 1 1000\n" + b"1 0 0 0 0 0 0 0\n" * 1_000)
        replies = sender.makefile("r")
        assert replies.readline() == "OK 1\n"
        for _ in range(AHEAD - 1):
            assert replies.readline().startswith("ERR too_many_functions ")

    assert Client().send("DIFF full full own 1")[-3:] == ["refused", "999", "999"]


def closed_after_writing():
    client = Client()
    client.socket.sendall(b"NAMES 1\nmain\n" + b"BATCH h 1 1 1\n1 0\n" * (AHEAD - 1))
    client.socket.shutdown(socket.SHUT_WR)
    assert list(client.replies) == ["OK 1\n", *(f"OK {n} {n}\n" for n in range(1, AHEAD))]


with running():
    long_backlog()
    longest_replies()
    closed_after_writing()
