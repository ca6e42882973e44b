#!/usr/bin/env python3
# With the least memory that README.md gives, one release takes small batches through any number of
# prunings. The figures are read from its text.
import pathlib
import random
import re

from collector import new_sender, numbered_names, running

readme = (pathlib.Path(__file__).parent.parent / "README.md").read_text()
figures = re.search(r"at least (\d+) MB, or (\d+) MB at the highest `--max-nodes`", readme)
default, highest = map(int, figures.groups())


def new_stacks():
    client = new_sender(numbered_names(1_000, 6))
    for b in range(1_000):
        reply = client.batch("v", [[b, i, *[0] * 23] for i in range(100)], period=1)
        assert reply == ["OK", str(100 * (b + 1)), str(1_000 * (b + 1))], (b, reply)


# Weights that don't tie make each pruning keep all that it may. The names are as long as any.
def drawn_stacks(rng, max_nodes):
    client, prunings, nodes = new_sender(numbered_names(1_000, 4_096)), 0, 0
    while prunings < 4:
        fanout, lines = rng.choice([3, 30, 1_000]), []
        for _ in range(100):
            stack = [rng.randrange(1_000), *[rng.randrange(fanout)] * 24]
            lines.append(f"{rng.randint(1, 100_000)} " + " ".join(map(str, stack)))
        assert client.send("BATCH v 1 1000 100", *lines)[0] == "OK", (max_nodes, nodes)
        before, nodes = nodes, int(client.rows("RELEASES")[0][2])
        prunings += nodes < before
    assert len(client.rows("TOP v total 1000")) == 1_000


for max_nodes, megabytes in [(100_000, default), (500_000, highest)]:
    with running("--max-nodes", str(max_nodes), STET_MEMORY=f"{megabytes}M"):
        new_stacks()

for max_nodes in range(100_000, 500_001, 200_000):
    megabytes = default + (highest - default) * (max_nodes - 100_000) // 400_000
    with running("--max-nodes", str(max_nodes), STET_MEMORY=f"{megabytes}M"):
        drawn_stacks(random.Random(max_nodes), max_nodes)
