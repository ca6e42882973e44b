#!/usr/bin/env python3
# Gives the built server the least memory that README.md says it needs.
import pathlib
import re

from collector import connect, running

readme = (pathlib.Path(__file__).parent.parent / "README.md").read_text()
figures = re.search(r"at least (\d+) MB, or (\d+) MB at the highest `--max-nodes`", readme)
default, highest = map(int, figures.groups())


def new_stacks():
    client = connect(1_000, 6)
    for b in range(1_000):
        reply = client.batch("v", [[b, i, *[0] * 23] for i in range(100)], period=1)
        assert reply == ["OK", str(100 * (b + 1)), str(1_000 * (b + 1))], (b, reply)


for max_nodes, megabytes in [(100_000, default), (500_000, highest)]:
    with running("--max-nodes", str(max_nodes), STET_MEMORY=f"{megabytes}M"):
        new_stacks()
